// The reporting periods that a grant is divided into.
import time
import ./spans { Span }

// `place` counts the periods before this one.
pub data Period { place: Size, days: Span, grant: Span }
  where grant.first.day_number() <= days.first.day_number()
    and days.last.day_number() <= grant.last.day_number()

pub fn Period.is_whole_grant(self) -> Bool { @days == @grant }

pub fn end_of(month: time.YearMonth) -> Int { month.last_day().day_number() }

// A division is the month after which the next period begins. These are in order, and leave no
// period empty.
pub fn can_divide(grant: Span, divisions: [time.YearMonth]) -> Bool {
  every i, month in divisions {
    grant.first.day_number() <= end_of(month) < grant.last.day_number()
      and (i == 0 or end_of(divisions[i - 1]) < end_of(month))
  }
}

pub fn at(place: Size, grant: Span, divisions: [time.YearMonth]) -> Period {
  require place <= divisions.size

  first = if place == 0 {
    grant.first
  } else {
    time.Date.from_day_number(end_of(divisions[place - 1]) + 1)
  }

  last = if place == divisions.size { grant.last } else { divisions[place].last_day() }
  Period { place, days: Span { first, last }, grant }
}
