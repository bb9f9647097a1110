import json
import ../testing/dates { day, month_of, span }
import ../testing/example_books {
  ane_for_two_years, book_march, first_year_corrected, first_year_submitted, plain_terms,
  reports_of, small_books, submit_next, two_years,
}
import ./books { PeriodRefusal, read }
import ./members { Person }
import ./purchases { Expense }

fn claims(books: Books) -> List<Euros> {
  reports_of(books).map(report => report.statement.total.claimed)
}

fn requests(books: Books) -> List<Euros> { reports_of(books).map(report => report.requested) }

expect requests(small_books()) == [1747.50]
expect requests(Books(plain_terms())) == [0]

test "each period claims at its own hourly cost, until the division is removed" {
  var books = ane_for_two_years()
  expect claims(books) == [24_000, 18_000] and requests(books) == [14_400, 10_800]
  books.remove_division(month_of("2026-12"))
  expect claims(books) == [45_000] and requests(books) == [27_000]
}

test "no cent is lost between two periods' claims, or their requests" {
  var books = two_years()
  _ = books.save_purchase(none, :expense(Expense {
    name: "Resin",
    kind: :materials,
    price: 1000,
    first_day: day("2026-12-31"),
    last_day: day("2027-01-02"),
  }))

  expect claims(books) == [333.33, 666.67] and requests(books) == [199.99, 400.01]
}

fn listed(entries: [Entry]) -> List<Text> {
  entries.map(it => "{it.name}, {it.category.name}: {it.hours} h, {it.amount}")
}

fn adjustments(books: Books) -> List<List<Text>> {
  reports_of(books).map(report => listed(report.adjustments))
}

test "a late correction is an adjustment, until its period is reopened" {
  var books = first_year_corrected()
  expect books.submitted == first_year_submitted().submitted
  expect claims(books) == [24_000, 18_000] and requests(books) == [14_400, 10_440]
  expect adjustments(books) == [[], ["Ane, personnel: -30.00 h, -600.00"]]
  books.reopen(copy books.submitted[0])
  expect claims(books) == [23_400, 18_000] and requests(books) == [14_040, 10_800]
  expect adjustments(books) == [[], []]
}

test "a removed member's claim is to be repaid" {
  var books = first_year_submitted()
  books.remove(2)
  expect adjustments(books) == [[], ["Ane, personnel: -1200.00 h, -24000.00"]]
  expect requests(books) == [14_400, -14_400]
}

test "a new name adjusts nothing, and a new rate applies to all that has been claimed" {
  var books = first_year_submitted()
  _ = books.save_member(2, Person { name: "Ane Arana" })
  books.set_terms(Terms { ..books.terms, funding_rate: 50 })
  expect adjustments(books) == [[], []] and requests(books) == [14_400, 6600]
}

test "a new rate leaves nothing unsettled once every period is submitted" {
  var books = first_year_submitted()
  submit_next(edit books)
  books.set_terms(Terms { ..books.terms, funding_rate: 50 })
  expect outstanding(books, draw_up(books)) == [] and requests(books) == [14_400, 10_800]
}

test "an adjustment is carried once, and is unsettled when no period is open" {
  var books = first_year_corrected()
  books.divide_after(month_of("2027-06"))
  carried: List<List<Text>> = [[], ["Ane, personnel: -30.00 h, -600.00"], []]
  expect claims(books) == [24_000, 9000, 9000]
  expect adjustments(books) == carried and requests(books) == [14_400, 5040, 5400]
  submit_next(edit books)
  expect adjustments(books) == carried and requests(books) == [14_400, 5040, 5400]

  trip = Expense { name: "Trip", kind: :travel, price: 500, first_day: day("2026-05-01") }
  id = books.save_purchase(none, :expense(trip))
  expect adjustments(books)[2] == ["Trip, travel: 0.00 h, 500.00"] and requests(books)[2] == 5700
  submit_next(edit books)
  _ = books.save_purchase(id, :expense(Expense { ..trip, kind: :materials }))
  expect listed(outstanding(books, draw_up(books)))
    == ["Trip, travel: 0.00 h, -500.00", "Trip, materials: 0.00 h, 500.00"]
}

test "a change in hours is an adjustment, even if a limit leaves the amount as it was" {
  var books = ane_for_two_years()
  books.set_terms(Terms { ..books.terms, personnel_budget: 1000 })
  submit_next(edit books)
  book_march(edit books)
  expect adjustments(books)[1] == ["Ane, personnel: -30.00 h, 0.00"]
}

test "periods are submitted once and in order, and only the latest is reopened" {
  var books = ane_for_two_years()
  expect books.submit(span("2027-01-01", "2027-12-31")) fails PeriodRefusal.out_of_order
  expect books.submit(span("2026-01-01", "2026-06-30")) fails PeriodRefusal.changed
  for _ in 0..2 { submit_next(edit books) }
  expect books.submit(span("2027-01-01", "2027-12-31")) fails PeriodRefusal.changed
  expect books.reopen(copy books.submitted[0]) fails PeriodRefusal.changed
}

test "a submitted period's dates are fixed" {
  var books = first_year_submitted()
  terms = copy books.terms
  expect books.set_terms(Terms {
    ..terms,
    first_day: day("2025-12-31"),
  }) fails PeriodRefusal.dates_fixed

  expect books.remove_division(month_of("2026-12")) fails PeriodRefusal.dates_fixed
  expect books.divide_after(month_of("2026-06")) fails PeriodRefusal.dates_fixed
  expect books == first_year_submitted()
  books.set_terms(Terms { ..terms, last_day: day("2028-03-15") })
  submit_next(edit books)
  expect books.set_terms(terms) fails PeriodRefusal.dates_fixed
}

test "saved books aren't read if what was submitted has other dates, or doesn't add up" {
  text = json.encode(first_year_submitted())
  expect read(text) == first_year_submitted()
  for (good, bad) in [
    (`"divisions":["2026-12"]`, `"divisions":["2026-11"]`),
    (`"divisions":["2026-12"]`, `"divisions":[]`),
    (`"place":0`, `"place":1`),
    (`"claimed":24000.00`, `"claimed":24000.01`),
    (`"claimed":24000.00`, `"claimed":92233720368547758.07`),
    (`"claimed_twice":0.00,"over_ceiling":0.00`, `"claimed_twice":1.00,"over_ceiling":-1.00`),
    (`"category":"travel"`, `"category":"materials"`),
  ] {
    expect read(text.replace(good, bad)) is none
  }
}
