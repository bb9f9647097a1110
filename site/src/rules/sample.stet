// The books that a first visit opens with. Every name in them is made up, and they're meant to show
// most ways in which a cost can be disallowed.
import time
import ./books { Books }
import ./members { Booking, Person, Timesheet }
import ./names { Id, Name }
import ./purchases { Charge, Expense, Kind, Machine }
import ./spans { Day }
import ./terms { Limit, Terms }
import ./units { Amount, MonthHours }

type Year = [MonthHours; 12]

const scheduled: Year = [144, 140, 154, 140, 140, 154, 154, 147, 154, 147, 147, 126]
const holidays: Year = [14, 0, 0, 21, 0, 0, 0, 112, 0, 0, 0, 21]

pub fn sample_terms(cooperative: Name, project: Name, first_day: Day, last_day: Day) -> Terms {
  Terms {
    cooperative,
    project,
    funder: "Sample Research Fund",
    first_day,
    last_day,
    funding_rate: 60,
    hourly_ceiling: 42,
    equipment: Limit { share_of_personnel: 20 },
    materials: Limit { budget: 15_000 },
    travel: Limit { budget: 3000 },
    subcontracting: Limit { budget: 25_000, share_of_personnel: 15 },
  }
}

pub fn sample_books() -> Books {
  terms = sample_terms(
    "Hariak S. Koop.",
    "Recyclable blades for tidal turbines",
    day("2026-02-16"),
    day("2026-12-31"),
  )
  var books = Books(Terms { ..terms, reference: "SRF-2026-0417" })
  {
    olatu = books.save_grant(none, "Olatu")
    birzikla = books.save_grant(none, "Birzikla")
    add_members(edit books, olatu, birzikla)
    add_machines(edit books, olatu, birzikla)
    add_expenses(edit books, birzikla)
  } catch _ {
    panic("the sample breaks a rule")
  }

  books
}

fn add_members(edit books: Books, olatu: Id, birzikla: Id) {
  add_member(
    edit books,
    Person { name: "Maite Etxeberria", role: "Lead researcher" },
    4650,
    project: [0, 80, 90, 70, 85, 90, 80, 20, 95, 90, 90, 60],
    elsewhere: [(olatu, [40, 40, 40, 30, 40, 40, 40, 10, 40, 40, 40, 30])],
  )
  add_member(
    edit books,
    Person { name: "Iñaki Goikoetxea", role: "Composites engineer" },
    3500,
    project: [0, 70, 90, 70, 100, 110, 90, 20, 90, 100, 80, 60],
    elsewhere: [
      (olatu, [60, 60, 50, 40, 60, 70, 40, 0, 0, 0, 0, 0]),
      (birzikla, [0, 0, 0, 0, 0, 0, 20, 10, 50, 60, 50, 40]),
    ],
  )
  add_member(
    edit books,
    Person { name: "Nerea Urrutia", role: "Materials chemist" },
    3350,
    project: [0, 90, 110, 85, 100, 110, 110, 25, 110, 110, 100, 75],
    elsewhere: [(birzikla, [0, 0, 0, 0, 0, 0, 30, 10, 35, 0, 35, 25])],
    absent: [14, 0, 0, 21, 0, 0, 0, 112, 0, 70, 0, 21],
  )
  add_member(edit books, Person { name: "Unai Zabala", role: "Test technician" }, 2600, project: [
    0, 120, 140, 110, 130, 140, 140, 30, 140, 135, 135, 95,
  ])
  add_member(
    edit books,
    Person { name: "Leire Arana", role: "Machinist" },
    2750,
    project: [0, 30, 60, 50, 70, 80, 80, 10, 70, 60, 50, 30],
    elsewhere: [(olatu, [50, 50, 50, 40, 40, 40, 0, 0, 0, 0, 0, 0])],
  )
}

fn add_member(
  edit books: Books,
  take person: Person,
  pay: Amount,
  project: Year,
  elsewhere: [(Id, Year)] = [],
  absent: Year = holidays,
) {
  sheets = List.filled_by(12, i => Timesheet {
    month: time.YearMonth { year: 2026, month: i + 1 },
    pay,
    contributions: units.percent_of(pay, 31),
    scheduled: scheduled[i],
    absent: absent[i],
    project: project[i],
    bookings: elsewhere
      .map(((grant, hours)) => Booking { grant, hours: hours[i] })
      .filter(booking => booking.hours > 0),
  })

  books.enter_sheets(books.save_member(none, person), sheets)
}

fn add_machines(edit books: Books, olatu: Id, birzikla: Id) {
  mill = Machine {
    name: "Five-axis mill",
    price: 72_000,
    in_service: day("2024-09-01"),
    life: 60,
    share: 55,
  }

  books.set_charges(books.save_purchase(none, :machine(mill)), [
    charge(olatu, 17_000, "2025-01-01", "2026-12-31"),
  ])

  autoclave = Machine {
    name: "Autoclave",
    price: 38_400,
    in_service: day("2026-04-01"),
    life: 48,
    share: 70,
  }

  books.set_charges(books.save_purchase(none, :machine(autoclave)), [
    charge(birzikla, 1200, "2026-07-01", "2026-12-31"),
  ])

  scanner = Machine {
    name: "Laser scanner",
    price: 10_800,
    in_service: day("2024-06-01"),
    life: 36,
    share: 40,
  }

  books.set_charges(books.save_purchase(none, :machine(scanner)), [
    charge(olatu, 10_800, "2024-06-01", "2025-05-31"),
  ])
}

fn add_expenses(edit books: Books, birzikla: Id) {
  _ = add_expense(edit books, "Flax fibre and cores", :materials, 7840.50, "2026-03-12")
  resin = add_expense(edit books, "Recyclable resin", :materials, 5260, "2026-07-08")
  books.set_charges(resin, [charge(birzikla, 1315, "2026-07-08", "2026-07-08")])
  _ = add_expense(edit books, "Supplier visit, Nantes", :travel, 865.40, "2026-01-27", "2026-01-29")
  _ = add_expense(edit books, "Sea trials, Orkney", :travel, 2710.80, "2026-09-14", "2026-09-19")
  _ = add_expense(edit books, "Conference, Lisbon", :travel, 1184, "2026-11-03", "2026-11-05")
  _ = add_expense(
    edit books,
    "Fatigue testing",
    :subcontracting,
    24_000,
    "2026-08-01",
    "2027-01-31",
  )
}

fn add_expense(
  edit books: Books,
  name: Name,
  kind: Kind,
  price: Amount,
  first: Str,
  last: Str? = none,
) -> Id {
  books.save_purchase(none, :expense(Expense {
    name,
    kind,
    price,
    first_day: day(first),
    last_day: last.map(text => day(text)),
  }))
}

fn charge(grant: Id, amount: Amount, first: Str, last: Str) -> Charge {
  Charge { grant, amount, first_day: day(first), last_day: day(last) }
}

fn day(text: Str) -> Day {
  time.Date.parse(text) else panic("the sample has a wrong date")
}
