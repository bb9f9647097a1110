import ./members { Booking, member_with, month_of }
import ./spans { span }

fn full_month(month: Str, project: units.MonthHours, elsewhere: units.MonthHours = 0) -> Timesheet {
  Timesheet {
    month: month_of(month),
    pay: 3200,
    contributions: 1000,
    scheduled: 140,
    project,
    bookings: [Booking { grant: 7, hours: elsewhere }],
  }
}

fn in_2026(sheets: [Timesheet], ceiling: Amount? = none) -> MemberWorking {
  work_out(member_with(sheets), span("2026-01-01", "2026-12-31"), ceiling)
}

test "hours that another grant has had aren't claimed again" {
  working = in_2026([full_month("2026-03", 100, elsewhere: 60)])
  expect (working.hourly_cost, working.hours.claimable) == (30, 80)
  expect working.outcome
    == Outcome(entered: 4200, claimed: 2400, claimed_twice: 600, other_grants: 1200)
}

test "spare hours in one month don't make room in another" {
  working = in_2026([full_month("2026-03", 100, elsewhere: 60), full_month("2026-04", 10)])
  expect working.hours.claimable == 90
}

test "an absence raises the hourly cost and takes away hours to claim" {
  working =
    in_2026([full_month("2026-07", 0), Timesheet { ..full_month("2026-08", 90), absent: 70 }])
  expect (working.hourly_cost, working.hours.claimable) == (40, 70)
  expect working.months.map(month => month.unworked()) == [0, 20]
  expect working.outcome == Outcome(entered: 8400, claimed: 2800, other_work: 5600)
}

test "a bonus paid before the period doesn't raise the hourly cost" {
  working =
    in_2026([Timesheet { ..full_month("2025-12", 140), pay: 9000 }, full_month("2026-01", 140)])
  expect working.outcome == Outcome(entered: 14_200, claimed: 4200, outside_period: 10_000)
}

test "a month that the period only partly covers counts by its days" {
  member = member_with([full_month("2026-04", 90)])
  working = work_out(member, span("2026-04-21", "2026-12-31"), none)
  expect (working.cost_with_hours, working.hours.total(), working.hours.claimable)
    == (1400, 46.66, 30)
  expect working.outcome == Outcome(
    entered: 4200,
    claimed: 900,
    other_work: 499.80,
    outside_period: 2800,
    rounding: 0.20,
  )
}

test "the ceiling cuts the rate and not the hours" {
  working = in_2026([full_month("2026-03", 140)], ceiling: 25)
  expect (working.hourly_cost, working.rate, working.hours.claimable) == (30, 25, 140)
  expect working.outcome == Outcome(entered: 4200, claimed: 3500, over_ceiling: 700)
}

test "pay for a member who worked no hours can't be claimed" {
  working = in_2026([Timesheet { ..full_month("2026-03", 50), absent: 140 }])
  expect working.outcome == Outcome(entered: 4200, other_work: 4200)
  expect in_2026([]).outcome == Outcome()
}

// Ane is paid 3,000.00 in each month of 2026. January has 150 hours, all on this project.
pub fn year_with_one_timesheet() -> List<Timesheet> {
  var sheets =
    List.filled_by(12, i => Timesheet { month: month_of("2026-{(i + 1).zero_pad(2)}"), pay: 3000 })
  sheets[0] = Timesheet { ..sheets[0], scheduled: 150, project: 150 }
  sheets
}

test "pay in a month with no hours scheduled is left out of the hourly cost" {
  working = in_2026(year_with_one_timesheet())
  expect (working.hourly_cost, working.outcome.claimed) == (20, 3000)
  expect working.outcome == Outcome(entered: 36_000, claimed: 3000, no_hours: 33_000)
}

test "a month that's scheduled but wholly absent still raises the hourly cost" {
  var sheets = year_with_one_timesheet()
  sheets[1] = Timesheet { ..sheets[1], scheduled: 150, absent: 150 }
  working = in_2026(sheets)
  expect working.hourly_cost == 40
  expect working.outcome == Outcome(entered: 36_000, claimed: 6000, no_hours: 30_000)
}

fn to_mid_june(sheet: Timesheet) -> MemberWorking {
  work_out(member_with([sheet]), span("2026-01-01", "2026-06-15"), none)
}

test "only the pay within the period is put down to having no hours" {
  expect to_mid_june(Timesheet { month: month_of("2026-06"), pay: 3000 }).outcome
    == Outcome(entered: 3000, no_hours: 1500, outside_period: 1500)
}

// An hour costs 20.00.
pub fn june(project: units.MonthHours, elsewhere: units.MonthHours = 0) -> Timesheet {
  bookings: List<Booking> = if elsewhere > 0 {
    [Booking { grant: 1, hours: elsewhere }]
  } else {
    []
  }

  Timesheet { month: month_of("2026-06"), pay: 3000, scheduled: 150, project, bookings }
}
