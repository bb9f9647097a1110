import json
import ../testing/dates { month_of, span }
import ../testing/example_books { ane_for_a_year, ane_on_contract, crowded_march, late_start }
import ./books { Books, read }
import ./outcome { Outcome }
import ./personnel { MemberWorking }

fn be_absent(edit books: Books, first: Str, last: Str) {
  for month in month_of(first).through(month_of(last)) {
    books.enter_sheets(2, [Timesheet { month, pay: 3000, scheduled: 150, absent: 150 }])
  }
}

fn workings(books: Books) -> List<MemberWorking> {
  books.periods()
    .map(period => personnel.work_out(books.members[0], period, books.terms.hourly_ceiling))
}

test "pay is divided by the contract hours, and those that no grant has aren't used" {
  working = workings(ane_on_contract())[0]
  expect (working.contract_hours, working.hourly_cost, working.hours.total()) == (1720, 20.93, 1800)
  expect working.outcome
    == Outcome(entered: 36_000, claimed: 25_116, other_work: 10_883.60, rounding: 0.40)
}

test "an absence doesn't raise an hourly cost that's from contract hours" {
  var books = ane_on_contract(), blank = ane_for_a_year()
  be_absent(edit books, "2026-07", "2026-12")
  be_absent(edit blank, "2026-07", "2026-12")
  expect workings(books)[0].hourly_cost == 20.93
  expect workings(books)[0].outcome
    == Outcome(entered: 36_000, claimed: 12_558, other_work: 23_441.60, rounding: 0.40)
  expect (workings(blank)[0].hourly_cost, workings(blank)[0].outcome.claimed) == (40, 24_000)

  be_absent(edit books, "2026-01", "2026-06")
  expect workings(books)[0].outcome
    == Outcome(entered: 36_000, other_work: 35_999.60, rounding: 0.40)
}

test "other grants' hours and the ceiling are priced at the hourly cost from contract hours" {
  working = workings(crowded_march())[0]
  expect working.hours.claimable == 1170
  expect working.outcome == Outcome(
    entered: 36_000,
    claimed: 23_985,
    claimed_twice: 627.90,
    over_ceiling: 503.10,
    other_grants: 1046.50,
    other_work: 9837.10,
    rounding: 0.40,
  )
}

test "a part month's contract hours count by its days, and a month with no hours has none" {
  working = workings(late_start())[0]
  expect (working.contract_hours, working.cost_with_hours) == (1075, 22_500)
  expect (working.hourly_cost, working.hours.claimable) == (20.93, 750)
  expect working.outcome == Outcome(
    entered: 36_000,
    claimed: 15_697.50,
    no_hours: 3000,
    other_work: 6802.25,
    outside_period: 10_500,
    rounding: 0.25,
  )
}

fn divided_after_may(take books: Books) -> List<MemberWorking> {
  books.divide_after(month_of("2026-05"))
  be_absent(edit books, "2026-08", "2026-08")
  workings(books)
}

test "a holiday in one period leaves both with the same hourly cost" {
  expect divided_after_may(ane_on_contract())
      .map(it => (it.contract_hours, it.hourly_cost, it.outcome.claimed))
    == [(716.66, 20.93, 10_465), (1003.33, 20.93, 12_558)]
  expect divided_after_may(ane_for_a_year()).map(it => it.hourly_cost) == [20, 23.33]
}

fn hours_between(yearly: ContractHours, first: Str, last: Str) -> Hours {
  hours_within(yearly, ane_on_contract().members[0].sheets, span(first, last))
}

// Rounded month by month, the first three would come to 1,719.96, 214.99 and 47.71.
test hours_between {
  1720, "2025-01-01", "2027-12-31" => 1720
  1720, "2026-04-16", "2026-05-31" => 215
  1720, "2026-01-25", "2026-02-03" => 47.72
  12, "2026-01-31", "2026-01-31"   => 0.03
  8784, "2027-01-01", "2027-12-31" => 0
}

test "hours beyond the contract's are claimed only as far as the pay goes" {
  working = workings(ane_on_contract(project: 150))[0]
  expect (working.hours.claimable, working.hourly_cost) == (1800, 20.93)
  expect working.outcome == Outcome(entered: 36_000, claimed: 36_000)
  expect workings(ane_on_contract(project: 150, ceiling: 19))[0].outcome
    == Outcome(entered: 36_000, claimed: 34_200, over_ceiling: 1800)
}

test "hours just beyond the contract's are claimed in full while the pay covers them" {
  expect workings(ane_on_contract(contract_hours: 1199.99))[0].outcome
    == Outcome(entered: 36_000, claimed: 36_000)
  expect workings(ane_on_contract(contract_hours: 1719.9, project: 143.33))[0].outcome
    == Outcome(entered: 36_000, claimed: 35_998.76, rounding: 1.24)
}

test "other grants come first when the pay doesn't cover every hour" {
  expect workings(ane_on_contract(elsewhere: 60))[0].outcome
    == Outcome(entered: 36_000, claimed: 20_930.40, claimed_twice: 2511.60, other_grants: 12_558)
  expect workings(ane_on_contract(contract_hours: 12, elsewhere: 60))[0].outcome
    == Outcome(entered: 36_000, other_grants: 36_000)
}

test "saved books aren't read if their contract hours are out of range" {
  text = json.encode(ane_on_contract())
  expect read(text) == ane_on_contract()
  expect read(text.replace("1720.00", each("0", "11.99", "8784.01", "1720.001"))) is none
}
