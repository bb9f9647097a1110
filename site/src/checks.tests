import json
import messages
import test_tabs { BrowserTab, css, open_tab }
import time
import ./rules/books { read }
import ./rules/declarations
import ./rules/members { Booking, Person, Timesheet }
import ./rules/model
import ./rules/names { older_key_of }
import ./rules/purchases { Expense, Machine }
import ./rules/spans { Span }
import ./rules/statement
import ./rules/terms { Terms }
import ./rules/units { Hours, Percent }
import ./testing/dates { day, month_of }
import ./testing/example_books {
  ane_alone, ane_for_a_year, ane_on_contract, book_march, plain_terms, press, two_years,
}
import ./testing/generated { Plan }
import ./testing/page_steps { add_invoice, open_file, open_with, type_in_cell }
import ./testing/page_text { needs_a_look, total_claimed }
import ./testing/spellings { Written }

// An earlier version could save the books with these two names for "First" and "Second".
fn open_old_copy(books: Books, first: Str, second: Str) -> BrowserTab {
  tab = open_tab("/")
  open_file(tab, "old.json", json.encode(books).replace("First", first).replace("Second", second))
  tab
}

fn open_with_every_problem() -> BrowserTab {
  var books = ane_for_a_year()
  books.enter_sheets(2, [
    Timesheet { ..books.members[0].sheet_for(month_of("2026-02")), project: 160 },
  ])
  jon = books.save_member(none, Person { name: "Jon", contract_hours: 1720 })
  books.enter_sheets(jon, ane_for_a_year(project: 150).members[0].sheets)
  miren = books.save_member(none, Person { name: "Miren" })
  books.enter_sheets(miren, ane_for_a_year().members[0].sheets)
  book_march(edit books, member: miren)

  books.divide_after(month_of("2026-06"))
  books.set_share(books.save_purchase(none, :machine(press())), books.periods()[0].days, 25)
  books.remove_division(month_of("2026-06"))
  books.set_terms(Terms { ..books.terms, first_day: day("2026-01-17") })
  for name in ["First", "Second"] {
    expense = Expense { name, kind: :materials, price: 100, first_day: day("2026-03-01") }
    _ = books.save_purchase(none, :expense(expense))
  }

  tab = open_old_copy(books, "F 1", "F1")
  for target in ["Statement", "Mark as submitted"] { tab.click(target) }
  add_invoice(tab, "Fuel", "1000")
  tab
}

test "adjustments come first, then cuts, held claims, names, shares, slips and estimates"
    with test_tabs {
  expect needs_a_look(open_with_every_problem()) == [
    "Fuel | Unsettled adjustment: Materials | +€1,000.00",
    "Miren | Would be claimed twice | −€600.00",
    "Jon | Hours on grants exceed the contract hours, so €36,053.59 is held to the €34,451.61 of pay that's left",
    "F 1 | Has the same name as “F1”, so rename or remove one",
    "F1 | Has the same name as “F 1”, so rename or remove one",
    "Press | The 25% entered for 1 Jan 2026 – 30 Jun 2026 no longer counts. This period has the usual share of 100%",
    "Ane | 10 h not worked in Feb 2026",
    "Ane | Project hours in Jan 2026 are an estimate",
    "Jon | Project hours in Jan 2026 are an estimate",
    "Miren | Project hours in Jan 2026 are an estimate",
  ]
}

test "each line is colored by its kind, and a cut by its cause" with test_tabs {
  tab = open_with_every_problem()
  tab.click("Overview")
  marks = List.filled_by(8, i => css(".checks li:nth-child({i + 1}) .fate"))
  expect marks.filter_map(mark => tab.attribute(mark, "data-check"))
    == ["adjustment", "cut", "held_claim", "twin", "twin", "lapsed_share", "slip", "estimate"]
  expect marks.filter_map(mark => tab.attribute(mark, "data-fate")) == ["claimed_twice"]
}

test "two months' slips are spelled out, and of three only the first is" with test_tabs {
  tab = open_with(ane_for_a_year(), "/#members/2")
  type_in_cell(tab, 1, 6, "160")
  type_in_cell(tab, 3, 2, "0")
  expect total_claimed(tab) == "€22,912.50"
  expect needs_a_look(tab) == ["Ane | 10 h not worked in Jan 2026; Hours but no pay in Mar 2026"]

  tab.click("Ane")
  type_in_cell(tab, 5, 6, "155")
  expect total_claimed(tab) == "€23,829.00"
  expect needs_a_look(tab) == ["Ane | 10 h not worked in Jan 2026, and 2 more months"]
}

test "a member who was saved twice keeps both claims, and is listed until one is removed"
    with test_tabs {
  var books = ane_for_a_year()
  _ = books.save_member(2, Person { name: "First" })
  books.enter_sheets(
    books.save_member(none, Person { name: "Second" }),
    copy books.members[0].sheets,
  )
  tab = open_old_copy(books, "J. M. Agirre", "J.M. Agirre")
  expect total_claimed(tab) == "€48,000.00"
  expect needs_a_look(tab) == [
    "J. M. Agirre | Has the same name as “J.M. Agirre”, so rename or remove one",
    "J.M. Agirre | Has the same name as “J. M. Agirre”, so rename or remove one",
  ]
  for target in ["J.M. Agirre", "Remove"] { tab.click(target) }
  expect total_claimed(tab) == "€24,000.00" and needs_a_look(tab) == []
}

test "a grant that was saved twice is listed until one is renamed, even with no costs entered"
    with test_tabs {
  var books = Books(plain_terms())
  for name in ["First", "Second"] { _ = books.save_grant(none, name) }
  tab = open_old_copy(books, "Itsas", "It sas")
  expect needs_a_look(tab) == [
    "Itsas | Has the same name as “It sas”, so rename or remove one",
    "It sas | Has the same name as “Itsas”, so rename or remove one",
  ]
  for target in ["It sas", "Rename It sas"] { tab.click(target) }
  tab.type("Name", "Olatu")
  tab.click("Save")
  expect needs_a_look(tab) == [] and tab.is_visible("No costs have been entered yet")
}

fn checks_in(books: Books, period: Period) -> List<Check> {
  list(books, period, tracing.findings(books, statement.draw_up(books)[period.place]), [], none)
}

type Record = member | purchase | grant

test "of any names that saved books can have, just those that have a twin are listed" (
  entered: List<(Record, Written)>,
) with Intl = messages.English {} {
  var books = Books(plain_terms()), saved = List<(Record, Written)>()
  for (record, written) in entered {
    // No version has saved such a pair.
    if saved.any(
      it => it.0 == record and older_key_of(it.1.text()) == older_key_of(written.text())
    ) {
      continue
    }

    name = "<{saved.size}>"
    _ = match record {
      :member => books.save_member(none, Person { name })
      :grant => books.save_grant(none, name)
      :purchase => books.save_purchase(none, :expense(Expense {
        name,
        kind: :travel,
        price: 1,
        first_day: day("2026-03-01"),
      }))
    }

    saved.push((record, written))
  }

  var text = json.encode(books)
  for i, (_, written) in saved {
    text = text.replace("\"<{i}>\"", json.encode(written.text()))
  }

  opened = read(text) else panic("the books are refused")
  twins = saved.filter(a => saved.count(b => a.0 == b.0 and a.1.is_like(b.1)) > 1)
  expect checks_in(opened, opened.periods()[0]).map(check => check.name).sorted()
    == twins.map(it => it.1.text()).sorted()
}

type Quarter = Int where 0 <= it <= 7

type Move =
  | share(period: Quarter, Percent?)
  | divide(Quarter)
  | join(Quarter)
  | start(Quarter)
  | end(Quarter)

fn end_of(quarter: Quarter) -> time.YearMonth {
  month_of("{2026 + quarter / 4}-{(3 * (quarter % 4 + 1)).zero_pad(2)}")
}

test "however the dates move, a machine is listed just when a share for some of its days is passed over" (
  moves: List<Move>,
) with Intl = messages.English {} {
  var books = two_years(), entered = List<(Span, Percent)>()
  id = books.save_purchase(none, :machine(Machine { ..press(), share: 80 }))
  for move in moves {
    // A move that would leave a period empty is refused, and changes nothing.
    match move {
      :share(place, share) => {
        days = books.periods()[place % books.periods().size].days
        books.set_share(id, days, share)
        entered.retain(it => it.0 != days)
        if share is some(percent) { entered.push((days, percent)) }
      }
      :divide(quarter) => books.divide_after(end_of(quarter)) catch _ {}
      :join(quarter) => books.remove_division(end_of(quarter)) catch _ {}
      :start(quarter) => {
        first_day = min(end_of(quarter).last_day(), books.terms.last_day)
        books.set_terms(Terms { ..books.terms, first_day }) catch _ {}
      }
      :end(quarter) => {
        last_day = max(end_of(quarter).last_day(), books.terms.first_day)
        books.set_terms(Terms { ..books.terms, last_day }) catch _ {}
      }
    }
  }

  for period in books.periods() {
    met = entered.filter(it => it.0.first <= period.days.last and period.days.first <= it.0.last)
    listed = checks_in(books, period)
    expect listed.size == Int(not met.is_empty() and met.all(it => it.0 != period.days))
    for check in listed {
      expect check.name == "Press" and check.summary.ends_with("80%")
      for (days, share) in entered {
        expect check.summary.contains(
          "{wording.percent(share)} entered for {wording.dates(days)} no"
        ) == met.has((days, share))
      }
    }
  }
}

test "hours that are booked twice are listed, though other grants left no pay to cut"
    with test_tabs {
  var books = ane_on_contract(project: 0, elsewhere: 150)
  books.enter_sheets(2, [
    Timesheet { ..books.members[0].sheet_for(month_of("2026-03")), project: 60 },
  ])
  tab = open_with(books, "/")
  expect total_claimed(tab) == "€0.00"
  expect needs_a_look(tab) == ["Ane | 60 h in Mar 2026 didn't fit in the hours worked"]
}

test "hours entered for a part month are listed if its days don't have room for them"
    with test_tabs {
  var books = ane_for_a_year()
  books.set_terms(Terms { ..books.terms, first_day: day("2026-04-16") })
  tab = open_with(books, "/")
  for entry in ["100", "75"] {
    tab.visit("/#members/2")
    tab.type("Project hours within 16 Apr 2026 – 30 Apr 2026", entry)
    tab.press("enter")
    expect total_claimed(tab) == "€17,500.00"
    expect needs_a_look(tab)
      == if entry == "75" { [] } else { ["Ane | 25 h in Apr 2026 didn't fit in the hours worked"] }
  }
}

test "every month whose hours don't fit is given, even before any pay is entered" with test_tabs {
  bookings: List<Booking> = [Booking { grant: 1, hours: 80 }]
  tab = open_with(
    ane_alone("2026-12-31", [
      Timesheet { month: month_of("2026-04"), scheduled: 150, project: 160 },
      Timesheet { month: month_of("2026-01"), scheduled: 150, project: 100, bookings },
      Timesheet { month: month_of("2026-02"), scheduled: 150, project: 70, bookings },
      Timesheet { month: month_of("2026-03"), scheduled: 150, project: 90, bookings },
    ]),
    "/",
  )
  expect needs_a_look(tab) == [
    "Ane | Hours but no pay in Jan 2026, and 3 more months",
    "Ane | 30 h in Jan 2026, 20 h in Mar 2026, and 10 h in Apr 2026 didn't fit in the hours worked",
  ]
}

test "a member whose hours don't all fit is listed, with any that nothing else accounts for" (
  plan: Plan,
) with Intl = messages.English {} {
  set_time_limit(120s)
  books = plan.books()
  for period in books.periods() {
    (listed, dates) = (checks_in(books, period), model.periods(books)[period.place])
    for member in books.members {
      said = listed.filter(check => check.name == member.person.name).map(check => check.summary)
      expect declarations.of(member, books, period).left_out == 0 or not said.is_empty()
      for sheet in member.sheets { expect_accounted_for(sheet, model.month(sheet, dates), said) }
    }
  }
}

// A cut accounts for the hours that other grants have, and a slip for those that weren't worked.
fn expect_accounted_for(sheet: Timesheet, month: model.Month, said: [Text]) {
  left_out = month.recorded - month.claimed
  beyond = max(month.recorded - month.worked, 0)
  var accounted = 0
  if said.has("Would be claimed twice") { accounted += left_out - beyond }
  if said.any(summary => summary.contains("not worked")) {
    accounted += (sheet.project - sheet.scheduled + sheet.absent).units.clamp(0, beyond)
  }

  given = said.first_where(summary => summary.contains("didn't fit")) else ""
  if accounted == left_out {
    expect not given.contains(wording.month(sheet.month))
  } else {
    expect " {given}".contains(" {hours(Hours.units(left_out))} in {wording.month(sheet.month)}")
  }
}
