import ../testing/dates { month_of, span, undivided, year }
import ../testing/example_books { june, member_with, months_of_two_years, year_with_one_timesheet }
import ./members { Booking, HoursWithin }

fn full_month(month: Str, project: units.MonthHours, elsewhere: units.MonthHours = 0) -> Timesheet {
  Timesheet {
    month: month_of(month),
    pay: 3200,
    contributions: 1000,
    scheduled: 140,
    project,
    bookings: [Booking { grant: 7, hours: elsewhere }],
  }
}

fn in_2026(sheets: [Timesheet], ceiling: Amount? = none) -> MemberWorking {
  work_out(member_with(sheets), undivided("2026-01-01", "2026-12-31"), ceiling)
}

test "hours that another grant has had aren't claimed again" {
  working = in_2026([full_month("2026-03", 100, elsewhere: 60)])
  expect (working.hourly_cost, working.hours.claimable) == (30, 80)
  expect working.outcome
    == Outcome(entered: 4200, claimed: 2400, claimed_twice: 600, other_grants: 1200)
}

test "spare hours in one month don't make room in another" {
  working = in_2026([full_month("2026-03", 100, elsewhere: 60), full_month("2026-04", 10)])
  expect working.hours.claimable == 90
}

test "an absence raises the hourly cost and takes away hours to claim" {
  working =
    in_2026([full_month("2026-07", 0), Timesheet { ..full_month("2026-08", 90), absent: 70 }])
  expect (working.hourly_cost, working.hours.claimable) == (40, 70)
  expect working.months.map(month => month.unworked()) == [0, 20]
  expect working.outcome == Outcome(entered: 8400, claimed: 2800, other_work: 5600)
}

test "a bonus paid before the period doesn't raise the hourly cost" {
  working =
    in_2026([Timesheet { ..full_month("2025-12", 140), pay: 9000 }, full_month("2026-01", 140)])
  expect working.outcome == Outcome(entered: 14_200, claimed: 4200, outside_period: 10_000)
}

test "a month that the period only partly covers counts by its days" {
  member = member_with([full_month("2026-04", 90)])
  working = work_out(member, undivided("2026-04-21", "2026-12-31"), none)
  expect (working.cost_with_hours, working.hours.total(), working.hours.claimable)
    == (1400, 46.66, 30)
  expect working.outcome == Outcome(
    entered: 4200,
    claimed: 900,
    other_work: 499.80,
    outside_period: 2800,
    rounding: 0.20,
  )
}

test "the ceiling cuts the rate and not the hours" {
  working = in_2026([full_month("2026-03", 140)], ceiling: 25)
  expect (working.hourly_cost, working.rate, working.hours.claimable) == (30, 25, 140)
  expect working.outcome == Outcome(entered: 4200, claimed: 3500, over_ceiling: 700)
}

test "pay for a member who worked no hours can't be claimed" {
  working = in_2026([Timesheet { ..full_month("2026-03", 50), absent: 140 }])
  expect working.outcome == Outcome(entered: 4200, other_work: 4200)
  expect in_2026([]).outcome == Outcome()
}

test "pay in a month with no hours scheduled is left out of the hourly cost" {
  working = in_2026(year_with_one_timesheet())
  expect (working.hourly_cost, working.outcome.claimed) == (20, 3000)
  expect working.outcome == Outcome(entered: 36_000, claimed: 3000, no_hours: 33_000)
}

test "a month that's scheduled but wholly absent still raises the hourly cost" {
  var sheets = year_with_one_timesheet()
  sheets[1] = Timesheet { ..sheets[1], scheduled: 150, absent: 150 }
  working = in_2026(sheets)
  expect working.hourly_cost == 40
  expect working.outcome == Outcome(entered: 36_000, claimed: 6000, no_hours: 30_000)
}

fn to_mid_june(sheet: Timesheet) -> MemberWorking {
  work_out(member_with([sheet]), undivided("2026-01-01", "2026-06-15"), none)
}

test "only the pay within the period is put down to having no hours" {
  expect to_mid_june(Timesheet { month: month_of("2026-06"), pay: 3000 }).outcome
    == Outcome(entered: 3000, no_hours: 1500, outside_period: 1500)
}

fn with_entry(sheet: Timesheet, hours: units.MonthHours) -> Timesheet {
  Timesheet { ..sheet, within: HoursWithin { days: span("2026-06-01", "2026-06-15"), hours } }
}

fn half_of_june(
  claimed: Euros = 0,
  twice: Euros = 0,
  other_grants: Euros = 0,
  other_work: Euros = 0,
) -> Outcome {
  Outcome(
    entered: 3000,
    claimed: claimed,
    claimed_twice: twice,
    other_grants: other_grants,
    other_work: other_work,
    outside_period: 1500,
  )
}

test "the hours entered for a part month are claimed in place of its days' share" {
  expect to_mid_june(june(60)).outcome == half_of_june(claimed: 600, other_work: 900)
  expect to_mid_june(with_entry(june(60), 0)).outcome == half_of_june(other_work: 1500)
  expect to_mid_june(with_entry(june(60), 60)).outcome
    == half_of_june(claimed: 1200, other_work: 300)
}

test "other grants give way to an entry, as far as the rest of the month has room" {
  expect to_mid_june(with_entry(june(60, elsewhere: 80), 60)).outcome
    == half_of_june(claimed: 1200, other_grants: 300)
  crowded = to_mid_june(with_entry(june(60, elsewhere: 100), 60))
  expect crowded.hours.claimable == 50
  expect crowded.outcome == half_of_june(claimed: 1000, twice: 200, other_grants: 300)

  // They give way no further than they have to.
  expect to_mid_june(with_entry(june(60, elsewhere: 80), 10)).outcome
    == half_of_june(claimed: 200, other_grants: 800, other_work: 500)
}

test "an entry is held to the hours worked in its days, and to the month's project hours" {
  working = to_mid_june(with_entry(june(100), 90))
  expect (working.hours.claimable, working.left_out(), working.outcome.claimed) == (75, 15, 1500)
  expect to_mid_june(with_entry(june(50), 90)).outcome.claimed == 1000
}

fn hours_claimed_between(first: Str, last: Str) -> Hours {
  work_out(member_with([with_entry(june(60), 60)]), undivided(first, last), none).hours.claimable
}

test hours_claimed_between {
  "2026-01-01", "2026-06-15" => 60
  "2026-06-01", "2026-06-15" => 60
  "2026-01-01", "2026-06-20" => 40
  "2026-06-02", "2026-06-16" => 30
  "2026-06-16", "2026-12-31" => 30
  "2026-01-01", "2026-06-30" => 60
  "2026-01-01", "2026-05-31" => 0
}

test "each period has its own hourly cost, and other periods' pay has its own cause" {
  member = member_with(months_of_two_years() + [full_month("2028-01", 140)])
  (first, second) = (work_out(member, year(2026), none), work_out(member, year(2027), none))
  expect (first.hourly_cost, second.hourly_cost) == (20, 30)
  expect first.outcome == Outcome(
    entered: 94_200,
    claimed: 24_000,
    other_work: 12_000,
    other_period: 54_000,
    outside_period: 4200,
  )
  expect second.outcome == Outcome(
    entered: 94_200,
    claimed: 18_000,
    other_work: 36_000,
    other_period: 36_000,
    outside_period: 4200,
  )
}
