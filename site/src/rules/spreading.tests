import ../testing/dates { day, undivided, year }
import ./purchases { Charge, Expense, Machine, Overcharged }
import ./units { Amount, Percent }

// It costs 10.00 a day, for the 1,095 days of 2025, 2026 and 2027.
fn lathe(share: Percent, charges: List<Charge> = []) -> Purchase {
  machine = Machine { name: "Lathe", price: 10_950, in_service: day("2025-01-01"), life: 36, share }
  Purchase(1, :machine(machine), charges)
}

fn charge(amount: Amount, first: Str, last: Str) -> Charge {
  Charge { grant: 7, amount, first_day: day(first), last_day: day(last) }
}

fn in_2026(purchase: Purchase) -> Outcome {
  work_out(purchase, undivided("2026-01-01", "2026-12-31"), 0).outcome
}

test "only the project's share of the period's depreciation is claimed" {
  expect in_2026(lathe(40))
    == Outcome(entered: 10_950, claimed: 1460, other_work: 2190, outside_period: 7300)
}

test "another grant's charge for the same days comes first" {
  // This is 7.00 a day for two years, so 2,555.00 of it is for 2026.
  outcome = in_2026(lathe(40, [charge(5110, "2025-01-01", "2026-12-31")]))
  expect outcome == Outcome(
    entered: 10_950,
    claimed: 1095,
    claimed_twice: 365,
    other_grants: 2190,
    outside_period: 7300,
  )
}

test "a charge for earlier days leaves the period's cost alone" {
  expect in_2026(lathe(100, [charge(3650, "2025-01-01", "2025-12-31")])).claimed == 3650
}

test "a charge that's dated from before a machine was in service is all for its days in service" {
  // It costs 10.00 a day, and the other grant has had all 184 of its days in 2026.
  press = Machine { name: "Press", price: 3650, in_service: day("2026-07-01"), life: 12 }
  outcome = in_2026(Purchase(1, :machine(press), [charge(1840, "2025-01-01", "2026-12-31")]))
  expect outcome == Outcome(entered: 3650, claimed_twice: 1840, outside_period: 1810)
}

test "a charge that's dated past the end of a machine's life is all for its days in service" {
  // It costs 10.00 a day for 546 days, and the other grant has had half. 181 of them are in 2026.
  press = Machine { name: "Press", price: 5460, in_service: day("2025-01-01"), life: 18, share: 50 }
  outcome = in_2026(Purchase(1, :machine(press), [charge(2730, "2025-01-01", "2026-12-31")]))
  expect outcome == Outcome(entered: 5460, claimed: 905, other_grants: 905, outside_period: 3650)
}

test "a machine that another grant has paid off isn't claimed again" {
  expect in_2026(lathe(100, [charge(10_950, "2025-01-01", "2025-01-01")])).claimed_twice == 3650
  expect in_2026(lathe(100, [charge(10_000, "2025-01-01", "2025-01-01")])).claimed == 950
}

test "a machine whose life is over, or hasn't begun, can't be claimed" {
  for period in [undivided("2028-01-01", "2028-12-31"), undivided("2024-01-01", "2024-12-31")] {
    expect work_out(lathe(100), period, 0).outcome
      == Outcome(entered: 10_950, outside_period: 10_950)
  }
}

test "an expense is claimed for its days in the period" {
  trip = Expense { name: "Trip", kind: :travel, price: 100, first_day: day("2026-12-31") }
  expect in_2026(Purchase(1, :expense(trip))).claimed == 100
  expect in_2026(Purchase(1, :expense(Expense { ..trip, last_day: day("2027-01-02") }))).claimed
    == 33.33
  expect in_2026(Purchase(1, :expense(Expense { ..trip, first_day: day("2027-01-01") }))).claimed
    == 0
}

test "other grants can't be charged more than the price" {
  charges: List<Charge> = [
    charge(10_950, "2025-01-01", "2025-01-01"),
    charge(0.01, "2027-01-01", "2027-01-01"),
  ]
  expect lathe(100, charges) fails Overcharged { price: 10_950, charged: 10_950.01 }
}

test "a claim is cut to what other grants and earlier periods leave of the price" {
  machine = lathe(50, [charge(8000, "2025-01-01", "2025-12-31")])
  expect work_out(machine, year(2027), 1825).outcome == Outcome(
    entered: 10_950,
    claimed: 1125,
    claimed_twice: 700,
    other_grants: 700,
    other_work: 1125,
    other_period: 3650,
    outside_period: 3650,
  )
}

test "a charge is rounded as the price is, so no odd cent is claimed twice" {
  trip = Expense {
    name: "Trip",
    kind: :travel,
    price: 1000,
    first_day: day("2026-12-31"),
    last_day: day("2027-01-02"),
  }

  shared = Purchase(1, :expense(trip), [charge(100, "2026-12-31", "2027-01-02")])
  expect [2026, 2027].map(number => work_out(shared, year(number), 0).taken) == [33.33, 66.67]
}
