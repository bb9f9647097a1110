import unicode
import ../testing/dates { day, month_of, span }
import ../testing/example_books { lathe, plain_terms, small_books, two_years }
import ./members { Booking, ImpossibleMonth }
import ./purchases { Machine, Overcharged }
import ./units { Euros, Hours }

test "nobody and nothing can be entered twice" {
  var books = small_books()
  expect books.save_member(none, Person { name: " ANE" }) fails Refusal.name_taken
  expect books.save_purchase(none, :machine(lathe())) fails Refusal.name_taken
  expect books.save_grant(none, "itsas") fails Refusal.name_taken
  expect books == small_books()
}

test "a name that's pasted with a mark that can't be seen is still the same name" {
  var books = small_books()
  expect books.save_member(none, Person { name: "\u{feff}Ane" }) fails Refusal.name_taken
}

test "a space doesn't make a new name, but punctuation does" {
  expect_one_name("FRA 2026/114", ["FRA2026/114"])
  expect_one_name("J. M. Agirre", ["J.M. Agirre"])
  expect_one_name("Itsas", ["It sas"])
  expect_one_name("F-001", ["F - 001"])

  var books = Books(plain_terms())
  for name in ["F-001", "F001"] {
    expect books.save_purchase(none, :machine(Machine { ..lathe(), name })) succeeds
  }
}

fn characters_that_are(property: Str) -> List<Char> {
  var all = List<Char>()
  for range in (unicode.property_ranges(property) else panic("there's no such property")).chunks(
    2
  ) {
    for code in range[0]..=range[1] { all.push(Char.of(code) else continue) }
  }

  all
}

// Each of the spellings is refused once the first has been entered.
fn expect_one_name(first: Str, spellings: [Text]) {
  var books = Books(plain_terms())
  _ = books.save_member(none, Person { name: first })
  _ = books.save_purchase(none, :machine(Machine { ..lathe(), name: first }))
  _ = books.save_grant(none, first)
  for name in spellings {
    expect books.save_member(none, Person { name }) fails Refusal.name_taken
    expect books.save_purchase(none, :machine(Machine { ..lathe(), name })) fails Refusal.name_taken
    expect books.save_grant(none, name) fails Refusal.name_taken
  }
}

test "no kind of space, and no character that can't be seen, makes a new name" {
  set_time_limit(120s)
  spaced = characters_that_are("White_Space").map(c => "{c}Ane{c}{c}Agirre{c}")
  marked = characters_that_are("Default_Ignorable_Code_Point").map(c => "{c}Ane Agi{c}rre{c}")
  expect spaced.has("\u{2009}Ane\u{2009}\u{2009}Agirre\u{2009}") and marked.size > 4000
  expect_one_name("Ane Agirre", spaced + marked)
  expect_one_name("\u{feff}Ane\u{2009}Agirre", ["Ane Agirre"])
}

test "a record keeps its name, months and charges when it's saved again" {
  var books = small_books()
  expect books.save_member(2, Person { name: "Ane", role: "Engineer" }) == 2
  expect books.save_purchase(3, :machine(lathe())) == 3
  expect books.save_grant(1, "Itsas") == 1
  expect books == small_books()
}

test "a price can't drop below what other grants have been charged" {
  var books = small_books()
  expect books.save_purchase(3, :machine(Machine { ..lathe(), price: 5000 })) fails Overcharged {
    ..,
  }
}

test "one impossible month stops the months that came with it" {
  var books = small_books()
  sheets = [
    Timesheet { month: month_of("2026-04"), pay: 1 },
    Timesheet { month: month_of("2026-05"), absent: 1 },
  ]
  expect books.enter_sheets(2, sheets) fails ImpossibleMonth { .. }
  expect books == small_books()
}

test "a removed grant takes its hours and charges with it, and can't be charged again" {
  var books = small_books()
  books.remove(1)
  expect (books.members[0].hours_on(1), books.purchases[0].charged()) == (0, 0)
  expect books.set_charges(3, small_books().purchases[0].charges) fails Refusal.gone
  expect books.enter_sheets(2, small_books().members[0].sheets) fails Refusal.gone
}

test "saved books read back, unless they've been altered to break a rule" {
  text = json.encode(small_books())
  expect read(text) == small_books()
  for (good, bad) in [
    (`"hours":60.00`, `"hours":140.01`),
    (`"amount":5110.00`, `"amount":10950.01`),
    (`"pay":3200.00`, `"pay":-1`),
    (`"grant":1`, `"grant":9`),
    (`"id":3`, `"id":2`),
    (`"next_id":4`, `"next_id":3`),
    (`"sheets":[`, `"sheets":[{"month":"2026-03"},`),
  ] {
    expect read(text.replace(good, bad)) is none
  }
}

test "saved books with one member in them twice aren't read" {
  var books = small_books()
  _ = books.save_member(none, Person { name: "Jon" })
  expect read(json.encode(books).replace("Jon", "ANE")) is none
}

test "saved books with two names that only look alike still open, and one can be renamed" {
  var books = small_books()
  twin = books.save_member(none, Person { name: "Jon" })
  var opened = read(json.encode(books).replace("Jon", "\u{feff}Ane")) else panic("they're refused")
  expect opened.save_member(twin, Person { name: "Jon" }) == twin and opened == books
}

// The page wrote this before `Books` had any claims.
const first_layout = `{"terms":{"cooperative":"Koop","project":"Trial","funder":"","reference":"","first_day":"2026-01-01","last_day":"2026-12-31","funding_rate":50.00,"equipment":{},"materials":{},"travel":{},"subcontracting":{}},"members":[{"id":2,"person":{"name":"Ane","role":"Engineer"},"sheets":[{"month":"2026-03","pay":3200.00,"contributions":1000.00,"scheduled":140.00,"absent":0.00,"project":100.00,"bookings":[{"grant":1,"hours":60.00}]}]}],"purchases":[{"id":3,"item":{"machine":{"name":"Lathe","price":10950.00,"in_service":"2025-01-01","life":36,"share":40.00}},"charges":[{"grant":1,"amount":5110.00,"first_day":"2025-01-01","last_day":"2026-12-31"}]}],"other_grants":[{"id":1,"name":"Itsas"}],"next_id":4}`

test "books that were saved earlier still open, and are written as they were" {
  expect read(first_layout) == small_books()
  expect json.encode(small_books()) == first_layout
}

test "each way of breaking the rules on ids, names and grants is refused by itself" {
  var books = small_books()
  _ = books.save_grant(none, "Olatu")
  _ = books.save_member(none, Person { name: "Jon" })
  _ = books.save_purchase(none, :machine(Machine { ..lathe(), name: "Press" }))
  text = json.encode(books)
  expect read(text) == books
  for (good, bad) in [
    ("Olatu", "ITSAS"),
    ("Press", " lathé"),
    (`"grant":1,"hours"`, `"grant":2,"hours"`),
    (`"grant":1,"amount"`, `"grant":2,"amount"`),
  ] {
    expect read(text.replace(good, bad)) is none
  }

  // The three new records have the ids 4 to 6, and the next is 7.
  for id in 4..=6 {
    for other in 1..=7 {
      expect (read(text.replace(`"id":` + "{id}", `"id":` + "{other}")) is none) == (other != id)
    }
  }
}

// With so few names and ids, steps often meet the same record, or one that has gone.
table Spelling | text: Str | key: Int {
  inaki        | "Iñaki"   | 1
  shouted      | " INAKI"  | 1
  ane          | "Ane"     | 2
  jon          | "Jon"     | 3
}

type Known = Int where 1 <= it <= 5
type Few = Int where 1 <= it <= 3
type Record = member | purchase | grant

type Step =
  | save(Record, Known?, Spelling)
  | book(member: Known, month: Few, grant: Known, hours: Few)
  | charge(purchase: Known, grant: Known, euros: Few)
  | uncharge(purchase: Known, grant: Known, euros: Few)
  | remove(Known)

// A booking has a month, and a charge has none.
data Charged { to: Int, grant: Int, amount: Int, month: Int? = none }

// In these books a purchase costs 4.00, and a member works 2 hours a month.
data PlainBooks {
  records: List<(Int, Record, Spelling)> = [],
  charged: List<Charged> = [],
  next_id: Int = 1,
}

fn PlainBooks.has(self, id: Int, record: Record) -> Bool {
  @records.any(it => it.0 == id and it.1 == record)
}

// Returns whether the step is accepted.
fn PlainBooks.apply(edit self, step: Step) -> Bool {
  match step {
    :save(record, id, name) => {
      if @records.any(it => it.1 == record and it.0 != id and it.2.key == name.key) { return false }
      if id is some(known) {
        at = @records.find_where(it => it.0 == known and it.1 == record) else return false
        @records[at].2 = name
      } else {
        @records.push((@next_id, record, name))
        @next_id += 1
      }
    }
    :book(to, month, grant, amount) => {
      if not (@has(to, :member) and @has(grant, :grant) and amount <= 2) { return false }
      @charged.retain(it => it.to != to or it.month != month)
      @charged.push(Charged { to, grant, amount, month })
    }
    :charge(to, grant, amount) => {
      total = @charged.filter(it => it.to == to).sum(it => it.amount) + amount
      if not (@has(to, :purchase) and @has(grant, :grant) and total <= 4) { return false }
      @charged.push(Charged { to, grant, amount })
    }
    :uncharge(to, grant, amount) => {
      _ = @charged.remove(@charged.find(Charged { to, grant, amount }) else return false)
    }
    :remove(id) => {
      @records.retain(it => it.0 != id)
      @charged.retain(it => it.to != id and it.grant != id)
    }
  }

  true
}

fn apply(edit books: Books, step: Step) {
  match step {
    :save(:member, id, name) => _ = books.save_member(id, Person { name: name.text })
    :save(:grant, id, name) => _ = books.save_grant(id, name.text)
    :save(:purchase, id, name) =>
      _ = books.save_purchase(id, :machine(Machine { ..lathe(), name: name.text, price: 4 }))
    :book(id, month, grant, hours) => {
      bookings: List<Booking> = [Booking { grant, hours: Hours(hours) }]
      books.enter_sheets(id, [
        Timesheet { month: month_of("2026-0{month}"), scheduled: 2, bookings },
      ])
    }
    :charge(id, grant, euros) => books.replace_charge(id, none, one_day(grant, euros))
    :uncharge(id, grant, euros) => books.replace_charge(id, one_day(grant, euros), none)
    :remove(id) => books.remove(id)
  }
}

fn one_day(grant: Id, euros: Few) -> Charge {
  Charge { grant, amount: Euros(euros), first_day: day("2026-03-01"), last_day: day("2026-03-01") }
}

fn records_in(books: Books) -> List<Text> {
  books.members.map(it => "{it.id} member {it.person.name}")
    + books.purchases.map(it => "{it.id} purchase {it.item.name()}")
    + books.other_grants.map(it => "{it.id} grant {it.name}")
}

fn charged_in(books: Books) -> List<Charged> {
  var all = List<Charged>()
  for member in books.members {
    for sheet in member.sheets {
      for booking in sheet.bookings {
        amount = booking.hours.units / 100
        all.push(Charged { to: member.id, grant: booking.grant, amount, month: sheet.month.month })
      }
    }
  }

  for purchase in books.purchases {
    for charge in purchase.charges {
      all.push(Charged { to: purchase.id, grant: charge.grant, amount: charge.amount.units / 100 })
    }
  }

  all
}

fn sorted(charged: [Charged]) -> List<Charged> {
  charged.sorted_by(it => (it.to, it.grant, it.amount, it.month else 0))
}

test "any run of changes agrees with plain lists, and is saved so that it opens again" (
  steps: List<Step>,
) {
  set_time_limit(120s)
  start: List<Step> = [
    :save(:grant, none, :ane),
    :save(:grant, none, :inaki),
    :save(:member, none, :inaki),
    :save(:purchase, none, :inaki),
    :book(3, 1, 1, 1),
    :book(3, 2, 2, 2),
    :charge(4, 1, 1),
    :charge(4, 2, 2),
  ]
  var books = Books(plain_terms()), plain = PlainBooks {}
  for step in start + steps {
    if plain.apply(step) {
      expect apply(edit books, step) succeeds
    } else {
      expect apply(edit books, step) fails _
    }

    expect records_in(books).sorted()
      == plain.records.map(((id, record, name)) => "{id} {record.name} {name.text}").sorted()
    expect sorted(charged_in(books)) == sorted(plain.charged)
  }

  expect read(json.encode(books)) == books
}

test "changing a charge replaces it, and one that's gone can't be changed" {
  var books = small_books()
  before = copy books.purchases[0].charges[0]
  books.replace_charge(3, before, Charge { ..before, amount: 10_950 })
  expect books.purchases[0].charges == [Charge { ..before, amount: 10_950 }]
  expect books.replace_charge(3, before, before) fails Refusal.gone
}

test "a charge that's changed keeps its place among the others" {
  var books = small_books()
  books.set_charges(3, [one_day(1, 1), one_day(1, 2), one_day(1, 2), one_day(1, 3)])
  books.replace_charge(3, one_day(1, 2), one_day(1, 3))
  expect books.purchases[0].charges.map(charge => charge.amount) == [1, 3, 2, 3]
}

test "divisions can be made in any order, and a period can be a single day" {
  var books = two_years()
  books.set_terms(Terms {
    ..books.terms,
    first_day: day("2026-01-31"),
    last_day: day("2028-03-01"),
  })

  for month in ["2028-02", "2026-01"] { books.divide_after(month_of(month)) }
  expect books.periods().map(period => period.days) == [
    span("2026-01-31", "2026-01-31"),
    span("2026-02-01", "2026-12-31"),
    span("2027-01-01", "2028-02-29"),
    span("2028-03-01", "2028-03-01"),
  ]
  books.remove_division(month_of("2026-12"))
  expect books.periods()[1].days == span("2026-02-01", "2028-02-29")
  expect books.remove_division(month_of("2026-12")) fails PeriodRefusal.changed
}

test "neither a division, the grant's dates nor a saved file can leave a period empty" {
  var books = two_years()
  text = json.encode(books)
  for month in ["2025-12", "2026-12", "2027-12", "9999-12"] {
    expect books.divide_after(month_of(month)) fails PeriodRefusal.empty_period
    expect read(text.replace(`["2026-12"]`, "[\"2026-12\",\"{month}\"]")) is none
  }

  for terms in [
    Terms { ..books.terms, first_day: day("2027-01-01") },
    Terms { ..books.terms, last_day: day("2026-12-31") },
  ] {
    expect books.set_terms(terms) fails PeriodRefusal.empty_period
  }

  expect books == two_years() and read(text) == books
}
