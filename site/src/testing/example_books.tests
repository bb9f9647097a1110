// The timesheets and books that several files' tests start from, and the changes that they make.
import time
import ../rules/books { Books }
import ../rules/members { Booking, Member, Person, Timesheet }
import ../rules/names { Id }
import ../rules/purchases { Charge, Expense, Kind, Machine }
import ../rules/reporting { Report, reports }
import ../rules/statement { draw_up }
import ../rules/terms { Limit, Terms }
import ../rules/units { Amount, ContractHours, MonthHours }
import ./dates { day, month_of }

// An hour costs 20.00, and `elsewhere` is on the other grant, which has the id 1.
fn usual_month(month: time.YearMonth, project: MonthHours, elsewhere: MonthHours) -> Timesheet {
  var sheet = Timesheet { month, pay: 3000, scheduled: 150, project }
  if elsewhere > 0 { sheet.bookings.push(Booking { grant: 1, hours: elsewhere }) }
  sheet
}

pub fn june(project: MonthHours, elsewhere: MonthHours = 0) -> Timesheet {
  usual_month(month_of("2026-06"), project, elsewhere)
}

// Ane is paid 3,000.00 in each month of 2026. January has 150 hours, all on this project.
pub fn year_with_one_timesheet() -> List<Timesheet> {
  var sheets =
    List.filled_by(12, i => Timesheet { month: month_of("2026-{(i + 1).zero_pad(2)}"), pay: 3000 })
  sheets[0] = Timesheet { ..sheets[0], scheduled: 150, project: 150 }
  sheets
}

// An hour costs 20.00 in 2026, and 30.00 in 2027.
pub fn months_of_two_years() -> List<Timesheet> {
  month_of("2026-01").through(month_of("2027-12")).map(month => if month.year == 2026 {
    Timesheet { month, pay: 3000, scheduled: 150, project: 100 }
  } else {
    Timesheet { month, pay: 4500, scheduled: 150, project: 50 }
  })
}

pub fn member_with(sheets: [Timesheet]) -> Member {
  var member = Member(1, Person { name: "Ane" })
  for sheet in sheets { member.enter(sheet) }
  member
}

pub fn plain_terms() -> Terms {
  Terms {
    cooperative: "Koop",
    project: "Trial",
    first_day: day("2026-01-01"),
    last_day: day("2026-12-31"),
    funding_rate: 50,
  }
}

pub fn lathe() -> Machine {
  Machine { name: "Lathe", price: 10_950, in_service: day("2025-01-01"), life: 36, share: 40 }
}

// It costs 12,000.00 in each year from 2025 to 2027.
pub fn press() -> Machine {
  Machine { name: "Press", price: 36_000, in_service: day("2025-01-01"), life: 36 }
}

// What the other grant, which has the id 1, was charged for a calendar year.
pub fn charge_for(year: Int, amount: Amount) -> Charge {
  Charge { grant: 1, amount, first_day: day("{year}-01-01"), last_day: day("{year}-12-31") }
}

// The other grant has the id 1, Ane has 2, and the lathe has 3.
//
// Ane costs 30.00 an hour. In March she worked 140 hours, of which this project has recorded 100
// and the other grant has had 60. The lathe costs 3,650.00 in 2026. This project uses 40% of it,
// and the other grant has had 2,555.00.
pub fn small_books() -> Books {
  var books = Books(plain_terms())
  grant = books.save_grant(none, "Itsas")
  ane = books.save_member(none, Person { name: "Ane", role: "Engineer" })
  bookings: List<Booking> = [Booking { grant, hours: 60 }]
  books.enter_sheets(ane, [
    Timesheet {
      month: month_of("2026-03"),
      pay: 3200,
      contributions: 1000,
      scheduled: 140,
      project: 100,
      bookings,
    },
  ])
  books.set_charges(books.save_purchase(none, :machine(lathe())), [
    Charge { grant, amount: 5110, first_day: day("2025-01-01"), last_day: day("2026-12-31") },
  ])
  books
}

// The grant begins on 1 January 2026. The other grant has the id 1, and Ane has 2.
pub fn ane_alone(last_day: Str, sheets: [Timesheet]) -> Books {
  var books = Books(Terms { ..plain_terms(), last_day: day(last_day) })
  _ = books.save_grant(none, "Itsas")
  books.enter_sheets(books.save_member(none, Person { name: "Ane" }), sheets)
  books
}

// The grant covers 2026 and pays 60%. In every month Ane is paid 3,000.00, and has 150 hours
// scheduled. She has the id 2, and the other grant has 1.
pub fn ane_for_a_year(project: MonthHours = 100, elsewhere: MonthHours = 0) -> Books {
  months = month_of("2026-01").through(month_of("2026-12"))
  var books = ane_alone("2026-12-31", months.map(month => usual_month(month, project, elsewhere)))
  books.set_terms(Terms { ..books.terms, funding_rate: 60 })
  books
}

// These are the same books, but Ane has contract hours.
pub fn ane_on_contract(
  contract_hours: ContractHours = 1720,
  project: MonthHours = 100,
  elsewhere: MonthHours = 0,
  ceiling: Amount? = none,
) -> Books {
  var books = ane_for_a_year(project: project, elsewhere: elsewhere)
  books.set_terms(Terms { ..books.terms, hourly_ceiling: ceiling })
  _ = books.save_member(2, Person { name: "Ane", contract_hours })
  books
}

// Ane has 80 hours on the other grant in March, and the ceiling is 20.50.
pub fn crowded_march() -> Books {
  var books = ane_on_contract(ceiling: 20.50)
  book_march(edit books)
  books
}

// The grant starts on 16 April, and December has its pay but no hours.
pub fn late_start() -> Books {
  var books = ane_on_contract()
  books.set_terms(Terms { ..books.terms, first_day: day("2026-04-16") })
  books.enter_sheets(2, [Timesheet { month: month_of("2026-12"), pay: 3000 }])
  books
}

// The grant runs through 2026 and 2027, is divided between them, and pays 60%. The other grant has
// the id 1.
pub fn two_years() -> Books {
  var books = Books(Terms { ..plain_terms(), last_day: day("2027-12-31"), funding_rate: 60 })
  _ = books.save_grant(none, "Itsas")
  books.divide_after(month_of("2026-12"))
  books
}

// Ane has the id 2.
pub fn ane_for_two_years() -> Books {
  var books = two_years()
  books.enter_sheets(books.save_member(none, Person { name: "Ane" }), months_of_two_years())
  books
}

// The press has the id 2, and another grant has had half of its price.
pub fn press_for_two_years() -> Books {
  var books = two_years()
  books.set_charges(books.save_purchase(none, :machine(press())), [charge_for(2025, 18_000)])
  books
}

// Each year has a trip of 2,000.00, and this much subcontracting.
pub fn with_limits(in_2026: Amount, in_2027: Amount) -> Books {
  var books = ane_for_two_years()
  books.set_terms(Terms {
    ..books.terms,
    travel: Limit { budget: 3000 },
    subcontracting: Limit { share_of_personnel: 10 },
  })

  for (date, price) in [("2026-05-01", in_2026), ("2027-05-01", in_2027)] {
    spend(edit books, :travel, 2000, date)
    spend(edit books, :subcontracting, price, date)
  }

  books
}

pub fn first_year_submitted() -> Books {
  var books = ane_for_two_years()
  submit_next(edit books)
  books
}

// Another grant turns out to have had 80 of Ane's hours in March 2026, so 30 were claimed twice.
pub fn first_year_corrected() -> Books {
  var books = first_year_submitted()
  book_march(edit books)
  books
}

// Gives the other grant 80 of the member's hours in March 2026.
pub fn book_march(edit books: Books, member: Id = 2) {
  march = (books.member(member) else panic("there's no such member")).sheet_for(month_of("2026-03"))
  books.enter_sheets(member, [Timesheet { ..march, bookings: [Booking { grant: 1, hours: 80 }] }])
}

pub fn spend(edit books: Books, kind: Kind, price: Amount, date: Str) {
  _ = books.save_purchase(none, :expense(Expense {
    name: "{kind.name} {date}",
    kind,
    price,
    first_day: day(date),
  }))
}

pub fn submit_next(edit books: Books) { books.submit(books.periods()[books.submitted.size].days) }

pub fn reports_of(books: Books) -> List<Report> { reports(books, draw_up(books)) }
