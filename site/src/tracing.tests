// Books are built here from generated entries. Their statement is compared with a plain model that
// counts days one at a time, and their findings have to account for all that's disallowed.
import messages
import time
import ./rules/books { plain_terms }
import ./rules/members { Booking, Person, Timesheet }
import ./rules/purchases { Charge, Expense, Kind, Machine }
import ./rules/spans { Day, Span }
import ./rules/terms { Limit, Terms }
import ./rules/units { Amount, MonthHours, Percent }

with Intl = messages.English {}

// The dates all fall within two years, so that they often overlap.
type Offset = Int where 0 <= it <= 365
type Months = Int where 1 <= it <= 24
type Who = ane | jon

type Entry =
  | month(Who, Months, pay: Amount, hours: [MonthHours; 3], project: MonthHours)
  | machine(Amount, Offset, Months, Percent)
  | expense(Kind, Amount, Offset, Offset, Percent)
  | charge(Percent, Offset, Offset)

fn day_at(offset: Int) -> Day {
  time.Date { year: 2027, month: 1, day: 1 }.plus_days(offset) else panic("it's near")
}

fn enter(edit books: Books, entry: Entry, grant: Id) {
  name = "Purchase {books.next_id}"
  match entry {
    :month(who, number, pay, hours, project) => {
      [elsewhere, worked, scheduled] = hours.sorted() else panic("there are three")
      month = time.YearMonth { year: 2027 + (number - 1) / 12, month: (number - 1) % 12 + 1 }
      bookings: List<Booking> = [Booking { grant, hours: elsewhere }]
      sheet = Timesheet {
        month,
        pay,
        contributions: 1,
        scheduled,
        absent: scheduled - worked,
        project,
        bookings,
      }

      books.enter_sheets(books.members[Int(who)].id, [sheet])
    }
    :machine(price, start, life, share) => _ = books.save_purchase(none, :machine(Machine {
      name,
      price,
      in_service: day_at(start),
      life,
      share,
    }))
    :expense(kind, price, start, length, share) => _ = books.save_purchase(none, :expense(Expense {
      name,
      kind,
      price,
      first_day: day_at(start),
      last_day: day_at(start + length),
      share,
    }))
    :charge(part, start, length) => {
      purchase = copy books.purchases.last() else return
      amount = units.percent_of(purchase.item.price() - purchase.charged(), part)
      books.replace_charge(purchase.id, none, Charge {
        grant,
        amount,
        first_day: day_at(start),
        last_day: day_at(start + length),
      })
    }
  }
}

fn inside(count: Int, span: Span, terms: Terms) -> Int {
  days = span.first.through(span.last)
  count * days.count(day => terms.first_day <= day and day <= terms.last_day) / days.size
}

fn member_cents(member: Member, terms: Terms) -> Int {
  var pay = 0, worked = 0, claimed = 0
  for sheet in member.sheets {
    month = Span { first: sheet.month.first_day(), last: sheet.month.last_day() }
    here = inside(sheet.scheduled.units - sheet.absent.units, month, terms)
    pay += inside(sheet.pay.units + sheet.contributions.units, month, terms)
    worked += here
    claimed += min(
      inside(sheet.project.units, month, terms),
      here - inside(sheet.bookings[0].hours.units, month, terms),
    )
  }

  if worked == 0 { return 0 }
  claimed * min(pay * 100 / worked, terms.hourly_ceiling?.units else Int.max_value()) / 100
}

fn purchase_cents(purchase: Purchase, terms: Terms) -> Int {
  var unpaid = purchase.item.price().units
  var free = inside(unpaid, purchase.item.span(), terms)
  wanted = free * purchase.item.share().units / 10_000
  for charge in purchase.charges {
    free -= inside(
      charge.amount.units,
      Span { first: charge.first_day, last: charge.last_day },
      terms,
    )
    unpaid -= charge.amount.units
  }

  max(0, min(wanted, min(free, unpaid)))
}

fn model(books: Books) -> List<Int> {
  terms = books.terms
  staff = min(
    books.members.sum(member => member_cents(member, terms)),
    terms.personnel_budget?.units else Int.max_value(),
  )
  var claims: List<Int> = [staff]
  for i, limit in [terms.equipment, terms.materials, terms.travel, terms.subcontracting] {
    var cents = books.purchases
      .filter(it => Int(it.item.category()) == i + 1)
      .sum(it => purchase_cents(it, terms))
    if limit.budget is some(budget) { cents = min(cents, budget.units) }
    if limit.share_of_personnel is some(share) { cents = min(cents, staff * share.units / 10_000) }
    claims.push(cents)
  }

  claims
}

test "the statement matches a plain model, and every disallowed cent has a finding" (
  entries: List<Entry>,
  start: Offset,
  length: Offset,
  caps: [Amount?; 2],
  limits: [Limit; 4],
) {
  set_time_limit(120s)
  var books = Books {
    terms: Terms {
      ..plain_terms(),
      first_day: day_at(start),
      last_day: day_at(start + length),
      hourly_ceiling: caps[0],
      personnel_budget: caps[1],
      equipment: limits[0],
      materials: limits[1],
      travel: limits[2],
      subcontracting: limits[3],
    },
  }

  grant = books.save_grant(none, "Itsas")
  for who in Who.all { _ = books.save_member(none, Person { name: who.name }) }
  for entry in entries { enter(edit books, entry, grant) }

  drawn_up = statement.draw_up(books)
  expect drawn_up.sections.map(section => section.total.claimed.units) == model(books)
  found = findings(books, drawn_up)
  for cause in Cause.all {
    expect found.filter(it => it.cause == cause).sum(it => it.amount)
      == drawn_up.total.amount_for(cause)
  }
}
