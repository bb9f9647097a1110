import ./members { Booking, ImpossibleMonth, month_of }
import ./purchases { Machine, Overcharged }
import ./spans { day }

pub fn plain_terms() -> Terms {
  Terms {
    cooperative: "Koop",
    project: "Trial",
    first_day: day("2026-01-01"),
    last_day: day("2026-12-31"),
    funding_rate: 50,
  }
}

// The other grant has the id 1, Ane has 2, and the lathe has 3.
//
// Ane costs 30.00 an hour. In March she worked 140 hours, of which this project has recorded 100
// and the other grant has had 60. The lathe costs 3,650.00 in 2026. This project uses 40% of it,
// and the other grant has had 2,555.00.
pub fn small_books() -> Books {
  var books = Books(plain_terms())
  grant = books.save_grant(none, "Itsas")
  ane = books.save_member(none, Person { name: "Ane", role: "Engineer" })
  bookings: List<Booking> = [Booking { grant, hours: 60 }]
  books.enter_sheets(ane, [
    Timesheet {
      month: month_of("2026-03"),
      pay: 3200,
      contributions: 1000,
      scheduled: 140,
      project: 100,
      bookings,
    },
  ])
  books.set_charges(books.save_purchase(none, :machine(lathe())), [
    Charge { grant, amount: 5110, first_day: day("2025-01-01"), last_day: day("2026-12-31") },
  ])
  books
}

fn lathe() -> Machine {
  Machine { name: "Lathe", price: 10_950, in_service: day("2025-01-01"), life: 36, share: 40 }
}

test "nobody and nothing can be entered twice" {
  var books = small_books()
  expect books.save_member(none, Person { name: " ANE" }) fails Refusal.name_taken
  expect books.save_purchase(none, :machine(lathe())) fails Refusal.name_taken
  expect books.save_grant(none, "itsas") fails Refusal.name_taken
  expect books == small_books()
}

test "a record keeps its name, months and charges when it's saved again" {
  var books = small_books()
  expect books.save_member(2, Person { name: "Ane", role: "Engineer" }) == 2
  expect books.save_purchase(3, :machine(lathe())) == 3
  expect books.save_grant(1, "Itsas") == 1
  expect books == small_books()
}

test "a price can't drop below what other grants have been charged" {
  var books = small_books()
  expect books.save_purchase(3, :machine(Machine { ..lathe(), price: 5000 })) fails Overcharged {
    ..,
  }
}

test "one impossible month stops the months that came with it" {
  var books = small_books()
  sheets = [
    Timesheet { month: month_of("2026-04"), pay: 1 },
    Timesheet { month: month_of("2026-05"), absent: 1 },
  ]
  expect books.enter_sheets(2, sheets) fails ImpossibleMonth { .. }
  expect books == small_books()
}

test "a removed grant takes its hours and charges with it, and can't be charged again" {
  var books = small_books()
  books.remove(1)
  expect (books.members[0].hours_on(1), books.purchases[0].charged()) == (0, 0)
  expect books.set_charges(3, small_books().purchases[0].charges) fails Refusal.gone
  expect books.enter_sheets(2, small_books().members[0].sheets) fails Refusal.gone
}

test "saved books read back, unless they've been altered to break a rule" {
  text = json.encode(small_books())
  expect read(text) == small_books()
  for (good, bad) in [
    (`"hours":60.00`, `"hours":140.01`),
    (`"amount":5110.00`, `"amount":10950.01`),
    (`"pay":3200.00`, `"pay":-1`),
    (`"grant":1`, `"grant":9`),
    (`"id":3`, `"id":2`),
    (`"next_id":4`, `"next_id":3`),
    (`"sheets":[`, `"sheets":[{"month":"2026-03"},`),
  ] {
    expect read(text.replace(good, bad)) is none
  }
}

test "saved books with one member in them twice aren't read" {
  var books = small_books()
  _ = books.save_member(none, Person { name: "Jon" })
  expect read(json.encode(books).replace("Jon", "ANE")) is none
}

// The page wrote this before `Books` had any claims.
const first_layout = `{"terms":{"cooperative":"Koop","project":"Trial","funder":"","reference":"","first_day":"2026-01-01","last_day":"2026-12-31","funding_rate":50.00,"equipment":{},"materials":{},"travel":{},"subcontracting":{}},"members":[{"id":2,"person":{"name":"Ane","role":"Engineer"},"sheets":[{"month":"2026-03","pay":3200.00,"contributions":1000.00,"scheduled":140.00,"absent":0.00,"project":100.00,"bookings":[{"grant":1,"hours":60.00}]}]}],"purchases":[{"id":3,"item":{"machine":{"name":"Lathe","price":10950.00,"in_service":"2025-01-01","life":36,"share":40.00}},"charges":[{"grant":1,"amount":5110.00,"first_day":"2025-01-01","last_day":"2026-12-31"}]}],"other_grants":[{"id":1,"name":"Itsas"}],"next_id":4}`

test "books that were saved earlier still open, and are written as they were" {
  expect read(first_layout) == small_books()
  expect json.encode(small_books()) == first_layout
}

test "each way of breaking the rules on ids, names and grants is refused by itself" {
  var books = small_books()
  _ = books.save_grant(none, "Olatu")
  _ = books.save_member(none, Person { name: "Jon" })
  _ = books.save_purchase(none, :machine(Machine { ..lathe(), name: "Press" }))
  text = json.encode(books)
  expect read(text) == books
  for (good, bad) in [
    ("Olatu", "ITSAS"),
    ("Press", " lathé"),
    (`"grant":1,"hours"`, `"grant":2,"hours"`),
    (`"grant":1,"amount"`, `"grant":2,"amount"`),
  ] {
    expect read(text.replace(good, bad)) is none
  }

  // The three new records have the ids 4 to 6, and the next is 7.
  for id in 4..=6 {
    for other in 1..=7 {
      expect (read(text.replace(`"id":` + "{id}", `"id":` + "{other}")) is none) == (other != id)
    }
  }
}
