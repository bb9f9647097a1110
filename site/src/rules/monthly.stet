// The rule for one month of a member's: its pay and hours in a period, and which can be claimed.
import ./members { Timesheet }
import ./sharing { Split }
import ./spans { Span }
import ./units { Euros, Hours }

// The part of one month that falls within the period.
pub type MonthWorking {
  pub readonly sheet: Timesheet,
  pub readonly days: Int,
  pub readonly part: Span?,            // Those days, if they're some of the month but not all.
  pub readonly entered_hours: Hours?,  // This project's hours on those days, if an entry counts.
  pub readonly cost: Euros,
  pub readonly hours: Split<Hours>,
  pub readonly left_out: Hours,  // This project's hours that didn't fit.
}
  // The hours on this claim and on every other grant never exceed the hours worked that month.
  // This names only what was entered, so it doesn't rest on how a timesheet is read.
  claim @hours.claimable.units + @sheet.bookings.sum(booking => booking.hours.units)
    <= @sheet.scheduled.units - @sheet.absent.units
  claim @hours.claimable <= @sheet.project
  claim @sheet.is_possible()
  claim @hours.is_sound() and 0 <= @cost <= @sheet.cost()

pub fn work_out_month(sheet: Timesheet, period_days: Span) -> MonthWorking {
  require sheet.is_possible()
  spec span = spans.month(sheet.month)
  spec inside = span.days_within(period_days)
  claim result.sheet == sheet and result.days == inside
  claim result.cost.units == sheet.cost().units * inside / span.days()
  claim result.hours.total().units == sheet.worked().units * inside / span.days()

  // An entry counts for its own days alone, and for no more than the month's hours on this project.
  claim (result.part is not none) == (0 < inside < span.days())
  claim if result.part is some(days) { is_part_in_period(days, span, period_days) }
  claim if sheet.within is some(entry) and is_part_in_period(entry.days, span, period_days) {
    result.entered_hours == min(Hours(entry.hours), Hours(sheet.project))
  } else {
    result.entered_hours is none
  }

  // Other grants come first, and this project has as many of its hours as fit in what's left.
  spec worked = sheet.worked().units * inside / span.days()
  spec elsewhere = sheet.elsewhere().units * inside / span.days()
  spec recorded = result.entered_hours?.units else (sheet.project.units * inside / span.days())
  spec taken = result.hours.twice.units + result.hours.other_grants.units
  claim result.hours.claimable.units + result.left_out.units == recorded
  claim result.hours.twice.units == max(min(recorded, worked) + taken - worked, 0)
  claim if result.entered_hours is none {
    result.hours.claimable.units == min(recorded, worked - elsewhere)
      and result.hours.claimable.units * span.days() <= sheet.project.units * inside
      and taken == elsewhere
  }

  // Other grants' hours give way to an entry, as far as the rest of the month has room for them.
  spec spare = sheet.worked().units - worked - (sheet.elsewhere().units - elsewhere)
  spec overlap = max(min(recorded, worked) + elsewhere - worked, 0)
  claim if result.entered_hours is not none {
    result.hours.claimable.units
        == min(min(recorded, worked), sheet.worked().units - sheet.elsewhere().units)
      and taken == elsewhere - min(overlap, spare)
  }

  // In a whole month, hours are only struck off where they don't fit.
  claim if inside == span.days() {
    result.hours.claimable == min(Hours(sheet.project), sheet.worked() - sheet.elsewhere())
  }

  // Whatever the rule, no more is claimed for a part month than the hours entered for it.
  claim if sheet.within is some(entry) and is_part_in_period(entry.days, span, period_days) {
    result.hours.claimable <= entry.hours
  }

  month = spans.month(sheet.month)
  part = month.part_covered_by(period_days)
  entered_hours = hours_entered_for(sheet, part)
  wanted = entered_hours else month.part_within<Hours>(period_days, sheet.project)
  available = month.part_within(period_days, sheet.worked())
  var others = month.part_within(period_days, sheet.elsewhere())
  proof units.portions_are_no_further_apart(
    sheet.elsewhere().units,
    sheet.worked().units,
    inside,
    span.days(),
  )

  // Other grants' hours make way for an entry, but what the rest of the month can't hold stays.
  if entered_hours is not none {
    rest_of_month = sheet.worked() - available
    others = max(min(others, max(available - wanted, 0)), sheet.elsewhere() - rest_of_month)
  }

  hours = sharing.split(available, others, wanted)
  MonthWorking {
    sheet,
    days: month.days_within(period_days),
    part,
    entered_hours,
    cost: month.part_within(period_days, sheet.cost()),
    hours,
    left_out: wanted - hours.claimable,
  }
}

fn hours_entered_for(sheet: Timesheet, part: Span?) -> Hours? {
  entry = try sheet.within
  if entry.days == part { min(Hours(entry.hours), Hours(sheet.project)) } else { none }
}

// These are just the days that the month shares with the period, and aren't the whole month.
spec fn is_part_in_period(days: Span, month: Span, period_days: Span) -> Bool {
  days.first.day_number() == max(month.first.day_number(), period_days.first.day_number())
    and days.last.day_number() == min(month.last.day_number(), period_days.last.day_number())
    and days.days() < month.days()
}

// The hours on this project that were never worked. No pay stands behind them. This is of the whole
// month, since it points to an entry that needs correcting.
pub fn MonthWorking.unworked(self) -> Hours {
  if @days == 0 { 0 } else { max(@sheet.project - @sheet.worked(), 0) }
}

// This project's hours were counted by the month's days, for want of an entry.
pub fn MonthWorking.is_estimate(self) -> Bool {
  @part is not none and @entered_hours is none and @sheet.project > 0
}

// The cost in the period that no timesheet supports. A month of absence has its hours scheduled.
pub fn MonthWorking.cost_without_hours(self) -> Euros {
  if @sheet.scheduled == 0 { @cost } else { 0 }
}
