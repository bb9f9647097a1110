// The reporting periods that a grant is divided into.
import time
import ./spans { Span }
import ./units { Euros, portion }

// In the code, a period is always a reporting period, and what the page calls the grant period is
// the `grant`. `place` counts the periods before this one.
pub data Period { place: Size, days: Span, grant: Span }
  where grant.first.day_number() <= days.first.day_number()
    and days.last.day_number() <= grant.last.day_number()

pub fn Period.is_whole_grant(self) -> Bool { @days == @grant }

// Counts the days that are in the grant's earlier periods.
pub fn Period.days_before(self, span: Span) -> Int {
  spec start = max(span.first.day_number(), @grant.first.day_number())
  claim every day: Int {
    (span.has(day) and @grant.has(day) and day < @days.first.day_number())
      == (start <= day < start + result)
  }

  claim result >= 0 and result + span.days_within(@days) <= span.days_within(@grant)

  span.days_within(Span { first: @grant.first, last: @days.last }) - span.days_within(@days)
}

// Spreads an amount evenly over a span, and returns this period's part. It's rounded down from the
// grant's start, so that no cent is lost between two periods.
pub fn Period.part_of(self, amount: Euros, span: Span) -> Euros {
  require amount >= 0
  spec earlier = @days_before(span)
  spec inside = span.days_within(@days)
  claim result.units
    == amount.units * (earlier + inside) / span.days() - amount.units * earlier / span.days()
  claim 0 <= result <= span.part_within(@grant, amount)
  claim if inside == span.days() { result == amount }

  // It's less than a cent over its exact figure, and only by what earlier periods rounded off.
  claim (result.units - 1) * span.days() < amount.units * inside
  claim if earlier == 0 { result.units * span.days() <= amount.units * inside }

  before = @days_before(span)
  portion(amount, before + span.days_within(@days), span.days())
    - portion(amount, before, span.days())
}

pub fn end_of(month: time.YearMonth) -> Int { month.last_day().day_number() }

// A division is the month after which the next period begins. These are in order, and leave no
// period empty.
pub fn can_divide(grant: Span, divisions: [time.YearMonth]) -> Bool {
  every i, month in divisions {
    grant.first.day_number() <= end_of(month) < grant.last.day_number()
      and (i == 0 or end_of(divisions[i - 1]) < end_of(month))
  }
}

pub fn at(place: Size, grant: Span, divisions: [time.YearMonth]) -> Period {
  require place <= divisions.size

  first = if place == 0 {
    grant.first
  } else {
    time.Date.from_day_number(end_of(divisions[place - 1]) + 1)
  }

  last = if place == divisions.size { grant.last } else { divisions[place].last_day() }
  Period { place, days: Span { first, last }, grant }
}

// With these divisions, the period at that place has this one's days.
pub fn Period.is_at(self, place: Size, grant: Span, divisions: [time.YearMonth]) -> Bool {
  if @place != place or place > divisions.size { return false }
  first = if place == 0 { Int(grant.first.day_number()) } else { end_of(divisions[place - 1]) + 1 }
  last = if place == divisions.size {
    Int(grant.last.day_number())
  } else {
    end_of(divisions[place])
  }

  @days.first.day_number() == first and @days.last.day_number() == last
}
