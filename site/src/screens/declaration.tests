// What's printed for signing is read back from the page, and compared with the plain model.
import json
import test_tabs { BrowserTab, css, open_tab }
import time
import ../parts/period_bar { show_period }
import ../rules/books { Books, small_books }
import ../rules/generated { Plan }
import ../rules/members { Booking, Member, Timesheet, month_of }
import ../rules/model
import ../rules/spans { day }
import ../rules/terms { Terms }
import ./statement { rows_of }

with test_tabs

pub fn open_with(books: Books, address: Str) -> BrowserTab {
  tab = open_tab(address)
  tab.store(:unsent, "books", json.encode(books))
  tab
}

fn figure(hundredths: Int) -> Text {
  "{(hundredths / 100).with_commas()}.{(hundredths % 100).zero_pad(2)}"
}

fn in_hours(hundredths: Int) -> Text {
  text = figure(hundredths)
  "{text.strip_suffix(".00") else (text.strip_suffix("0") else text)} h"
}

fn month_name(sheet: Timesheet) -> Text {
  "{time.month_names[sheet.month.month - 1][..3]} {sheet.month.year}"
}

fn listed(names: [Text]) -> Text {
  if names.size <= 2 { return names.join(" and ") }
  "{names[..names.size - 1].join(", ")}, and {names[names.size - 1]}"
}

fn months_that(member: Member, period: model.Dates, test: fn(model.Month) -> Bool) -> List<Text> {
  member.sheets
    .sorted_by(sheet => (sheet.month.year, sheet.month.month))
    .filter(sheet => test(model.month(sheet, period)))
    .map(month_name)
}

fn modeled_row(label: Str, months: [model.Month]) -> Text {
  worked = months.sum(it => it.worked)
  (elsewhere, claimed) = (months.sum(it => it.elsewhere), months.sum(it => it.claimed))
  "{label} | {[worked, elsewhere, worked - elsewhere - claimed, claimed].map(figure).join(" | ")}"
}

fn modeled_rows(member: Member, period: model.Dates) -> List<Text> {
  var rows = List<Text>()
  for sheet in member.sheets.sorted_by(sheet => (sheet.month.year, sheet.month.month)) {
    month = model.month(sheet, period)
    if month.days_inside == 0 { continue }
    var label = month_name(sheet)
    if month.days_inside < month.days { label += ", {month.days_inside} of {month.days} days" }
    rows.push(modeled_row(label, [month]))
  }

  rows + [modeled_row("Total hours", member.sheets.map(sheet => model.month(sheet, period)))]
}

fn modeled_notes(
  member: Member,
  line: model.Line,
  books: Books,
  period: model.Dates,
) -> List<Text> {
  var all = List<Text>()
  bookings = member.sheets
    .filter(sheet => model.month(sheet, period).days_inside > 0)
    .flat_map(sheet => sheet.bookings)
  names = books.other_grants
    .filter(grant => bookings.any(booking => booking.grant == grant.id))
    .map(grant => Text(grant.name))
  if not names.is_empty() { all.push("Other grants: {listed(names)}.") }

  months = member.sheets.map(sheet => model.month(sheet, period))
  (pay, worked) = (months.sum(it => it.pay), months.sum(it => it.worked))
  claimed = months.sum(it => it.claimed)
  left_out = months.sum(it => it.recorded) - claimed
  if left_out > 0 {
    all.push(
      "A further {in_hours(left_out)} on the timesheet didn't fit in the hours worked, and aren't claimed."
    )
  }

  estimated = months_that(member, period, it => it.is_estimate)
  if not estimated.is_empty() {
    all.push(
      "Project hours in {listed(estimated)} are an estimate, counted by the days within the grant period."
    )
  }

  if line.no_hours > 0 {
    empty = listed(months_that(member, period, it => it.no_hours > 0))
    all.push(
      "No hours were entered for {empty}, so €{figure(line.no_hours)} of pay and contributions isn't claimed."
    )
  }

  if worked > 0 {
    hourly = pay * 100 / worked
    rate = min(hourly, books.terms.hourly_ceiling?.units else hourly)
    ending = if rate < hourly { ", at the funder's ceiling." } else { "." }
    amount = figure(line.claimed + line.over_limit)
    all.push("Hourly cost: €{figure(pay)} ÷ {in_hours(worked)} = €{figure(hourly)}.")
    all.push("{in_hours(claimed)} × €{figure(rate)} = €{amount}{ending}")
  }

  if line.over_limit > 0 {
    all.push("The limit on personnel takes off €{figure(line.over_limit)}.")
  }

  all
}

fn modeled_cost_row(label: Str, lines: [model.Line]) -> Text {
  (entered, claimed) = (lines.sum(it => it.entered), lines.sum(it => it.claimed))
  "{label} | €{figure(entered)} | €{figure(entered - claimed)} | €{figure(claimed)}"
}

fn modeled_cost_rows(lines: [model.Line]) -> List<Text> {
  var rows = List<Text>()
  for label in ["Personnel", "Equipment", "Materials", "Travel", "Subcontracting"] {
    section = lines.filter(line => line.category == label.lower_ascii())
    if not section.is_empty() { rows.push(modeled_cost_row(label, section)) }
    for line in section { rows.push(modeled_cost_row(line.name, [line])) }
  }

  rows + [modeled_cost_row("Total", lines)]
}

test "the cost statement and each member's declaration match the plain model" (
  plan: Plan,
  choice: u8,
) {
  set_time_limit(300s)
  books = plan.books()
  modeled = model.statements(books)
  place = Int(choice) % modeled.size
  (lines, period) = (modeled[place], model.periods(books)[place])
  tab = open_with(books, "/#statement")
  if place > 0 { show_period(tab, place + 1) }
  expect rows_of(tab, "Costs", 4) == modeled_cost_rows(lines)
  earlier = modeled[..place].flat_map(it => it).sum(line => line.claimed)
  rate = books.terms.funding_rate.units
  requested = (earlier + lines.sum(line => line.claimed)) * rate / 10_000 - earlier * rate / 10_000
  expect tab.texts(css(".cost-statement .conclusion b")) == ["€{figure(requested)}"]

  for i, member in books.members {
    name = member.person.name
    tab.type("Pages", name)
    claimed = member.sheets.sum(sheet => model.month(sheet, period).claimed)
    expect tab.texts(css(".declaration > p:first-of-type b")) == [Text(name), in_hours(claimed)]
    expect rows_of(tab, "Hours of {name}", 5) == modeled_rows(member, period)
    expect tab.texts(css(".notes li")) == modeled_notes(member, lines[i], books, period)
    expect tab.texts(css(".conclusion b")) == ["€{figure(lines[i].claimed)}"]
    expect tab.texts(css(".signatures p"))[0] == name
  }
}

test "in a month that's partly in the period, the hours left out count by its days too" {
  var books = small_books()
  books.set_terms(Terms { ..books.terms, first_day: day("2026-04-21") })
  bookings: List<Booking> = [Booking { grant: 1, hours: 60 }]
  books.enter_sheets(2, [
    Timesheet { month: month_of("2026-04"), pay: 4500, scheduled: 150, project: 180, bookings },
  ])

  // A third of April counts. That's 60 hours on this project, with room for 30.
  tab = open_with(books, "/#statement")
  expect rows_of(tab, "Hours of Ane", 5)[0]
    == "Apr 2026, 10 of 30 days | 50.00 | 20.00 | 0.00 | 30.00"
  expect tab.texts(css(".notes li"))[1].starts_with("A further 30 h on the timesheet")
  tab.visit("/#members/2")
  expect (tab.attribute(css(".months li:nth-child(4) .column"), "aria-label") else "").ends_with(
    "Over the hours worked: 30 h"
  )
}
