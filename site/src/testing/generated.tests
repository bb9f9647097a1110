// Builds books from generated entries, by the changes that the page makes.
import time
import ../rules/books { Books }
import ../rules/members { Booking, HoursWithin, Person, Timesheet }
import ../rules/purchases { Charge, Expense, Item, Kind, Machine }
import ../rules/spans { Day, Span }
import ../rules/terms { Limit, Terms }
import ../rules/units { Amount, ContractHours, Euros, MonthHours, Percent }
import ./example_books { plain_terms }

// Every date is in 2027 or 2028, so that they often overlap, and there's a leap day among them.
pub type Months = Int where 1 <= it <= 24
type DayOfMonth = Int where 1 <= it <= 31
data When { month: Months, day: DayOfMonth }

type Who = ane | jon | miren
type Grant = itsas | olatu | haize

// Sorted, `marks` are where each other grant's hours end, the hours worked and the hours scheduled.
data Month { pay: Amount, contributions: Amount, marks: [MonthHours; 5], project: MonthHours }

// `part` is of the price that's still unpaid.
data Charging { grant: Grant, part: Percent, days: [When; 2] }

type End = first | last

// `end_month` is the grant's first or last month, with an entry for its days in the grant unless
// it has `other_days`. The entry may be over the project's hours, as it is once those are lowered.
pub type Entry =
  | months(Who, range: [Months; 2], Month)
  | no_hours(Who, range: [Months; 2], pay: Amount, contributions: Amount, project: MonthHours)
  | end_month(Who, End, Month, within: MonthHours, other_days: [DayOfMonth; 2]?)
  | machine(Amount, When, life: Months, Percent, List<Charging>, own_shares: [Percent?; 3])
  | expense(Kind, Amount, days: [When; 2], has_last_day: Bool, Percent, List<Charging>)

pub data Plan {
  grant: [When; 2],
  divisions: [Months?; 3],
  funding_rate: Percent,
  hourly_ceiling: Amount?,
  personnel_budget: Amount?,
  limits: [Limit; 4],
  contract_hours: [ContractHours?; 3],
  entries: List<Entry>,
}

pub fn Plan.books(self) -> Books {
  (first_day, last_day) = in_order(@grant)
  var books = Books(Terms {
    ..plain_terms(),
    first_day,
    last_day,
    funding_rate: @funding_rate,
    hourly_ceiling: @hourly_ceiling,
    personnel_budget: @personnel_budget,
    equipment: @limits[0],
    materials: @limits[1],
    travel: @limits[2],
    subcontracting: @limits[3],
  })

  months = first_day.year_month().through(last_day.year_month())
  for at, month in months[..months.size - 1] {
    if @divisions.any(it => it is some(number) and number % (months.size - 1) == at) {
      books.divide_after(month)
    }
  }

  for grant in Grant.all { _ = books.save_grant(none, grant.name) }
  for who in Who.all {
    _ = books.save_member(none, Person {
      name: who.name,
      contract_hours: @contract_hours[Int(who)],
    })
  }

  for entry in @entries { enter(edit books, entry) }
  books
}

pub fn enter(edit books: Books, entry: Entry) {
  name = "Purchase {books.next_id}"
  match entry {
    :months(who, range, month) => {
      for number in min(range[0], range[1])..=max(range[0], range[1]) {
        books.enter_sheets(books.members[Int(who)].id, [sheet_of(month, number, books)])
      }
    }
    :no_hours(who, range, pay, contributions, project) => {
      month = Month { pay, contributions, marks: [0; 5], project }
      enter(edit books, :months(who, range, month))
    }
    :end_month(who, end, month, hours, other_days) => {
      grant = books.terms.grant()
      date = if end == :first { grant.first } else { grant.last }
      number = (date.year - 2027) * 12 + date.month
      (first, last) = if other_days is some(days) {
        in_order([When { month: number, day: days[0] }, When { month: number, day: days[1] }])
      } else {
        (
          max(grant.first, date.year_month().first_day()),
          min(grant.last, date.year_month().last_day()),
        )
      }

      within = HoursWithin { days: Span { first, last }, hours }
      books.enter_sheets(books.members[Int(who)].id, [
        Timesheet { ..sheet_of(month, number, books), within },
      ])
    }
    :machine(price, start, life, share, chargings, own_shares) => {
      machine = Machine { name, price, in_service: day_of(start), life, share }
      buy(edit books, :machine(machine), chargings)
      for i, own_share in own_shares {
        days = books.periods().get(i)?.days else break
        books.set_share(books.next_id - 1, days, own_share)
      }
    }
    :expense(kind, price, days, has_last_day, share, chargings) => {
      (first_day, last) = in_order(days)
      last_day: Day? = if has_last_day { last } else { none }
      expense = Expense { name, kind, price, first_day, last_day, share }
      buy(edit books, :expense(expense), chargings)
    }
  }
}

fn sheet_of(month: Month, number: Int, books: Books) -> Timesheet {
  [first, second, third, worked, scheduled] = month.marks.sorted() else panic("there are five")
  var bookings = List<Booking>()
  for i, hours in [first - 0, second - first, third - second] {
    if hours > 0 {
      bookings.push(Booking { grant: books.other_grants[i].id, hours })
    }
  }

  Timesheet {
    month: nth_month(number),
    pay: month.pay,
    contributions: month.contributions,
    scheduled,
    absent: scheduled - worked,
    project: month.project,
    bookings,
  }
}

fn buy(edit books: Books, item: Item, chargings: [Charging]) {
  id = books.save_purchase(none, item)
  var unpaid: Euros = item.price()
  for charging in chargings {
    (first_day, last_day) = in_order(charging.days)
    amount = units.percent_of(unpaid, charging.part)
    grant = books.other_grants[Int(charging.grant)].id
    books.replace_charge(id, none, Charge { grant, amount, first_day, last_day })
    unpaid -= amount
  }
}

fn nth_month(number: Int) -> time.YearMonth {
  time.YearMonth { year: 2027 + (number - 1) / 12, month: (number - 1) % 12 + 1 }
}

fn day_of(when: When) -> Day { nth_month(when.month).first_day().with_day(when.day) }

fn in_order(days: [When; 2]) -> (Day, Day) {
  (a, b) = (day_of(days[0]), day_of(days[1]))
  if a <= b { (a, b) } else { (b, a) }
}
