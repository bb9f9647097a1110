// What's printed for signing is read back from the page, and compared with the plain model.
import json
import test_tabs { css }
import time
import ../rules/books { Books, read }
import ../rules/members { Booking, Member, Person, Timesheet }
import ../rules/model
import ../rules/terms { Terms }
import ../testing/dates { day, month_of }
import ../testing/example_books { ane_on_contract, late_start, small_books, submit_next }
import ../testing/generated { Plan }
import ../testing/page_steps { open_with, show_period }
import ../testing/page_text { rows_of }

with test_tabs

fn figure(hundredths: Int) -> Text {
  "{(hundredths / 100).with_commas()}.{(hundredths % 100).zero_pad(2)}"
}

fn in_hours(hundredths: Int) -> Text {
  text = figure(hundredths)
  "{text.strip_suffix(".00") else (text.strip_suffix("0") else text)} h"
}

fn month_name(sheet: Timesheet) -> Text {
  "{time.month_names[sheet.month.month - 1][..3]} {sheet.month.year}"
}

fn listed(names: [Text]) -> Text {
  if names.size <= 2 { return names.join(" and ") }
  "{names[..names.size - 1].join(", ")}, and {names[names.size - 1]}"
}

fn months_that(member: Member, period: model.Dates, test: fn(model.Month) -> Bool) -> List<Text> {
  member.sheets
    .sorted_by(sheet => (sheet.month.year, sheet.month.month))
    .filter(sheet => test(model.month(sheet, period)))
    .map(month_name)
}

fn modeled_row(label: Str, months: [model.Month]) -> Text {
  worked = months.sum(it => it.worked)
  (elsewhere, claimed) = (months.sum(it => it.elsewhere), months.sum(it => it.claimed))
  "{label} | {[worked, elsewhere, worked - elsewhere - claimed, claimed].map(figure).join(" | ")}"
}

fn modeled_rows(member: Member, period: model.Dates) -> List<Text> {
  var rows = List<Text>()
  for sheet in member.sheets.sorted_by(sheet => (sheet.month.year, sheet.month.month)) {
    month = model.month(sheet, period)
    if month.days_inside == 0 { continue }
    var label = month_name(sheet)
    if month.days_inside < month.days { label += ", {month.days_inside} of {month.days} days" }
    rows.push(modeled_row(label, [month]))
  }

  rows + [modeled_row("Total hours", member.sheets.map(sheet => model.month(sheet, period)))]
}

fn modeled_notes(
  member: Member,
  line: model.Line,
  books: Books,
  period: model.Dates,
) -> List<Text> {
  var all = List<Text>()
  bookings = member.sheets
    .filter(sheet => model.month(sheet, period).days_inside > 0)
    .flat_map(sheet => sheet.bookings)
  names = books.other_grants
    .filter(grant => bookings.any(booking => booking.grant == grant.id))
    .map(grant => Text(grant.name))
  if not names.is_empty() { all.push("Other grants: {listed(names)}.") }

  months = member.sheets.map(sheet => model.month(sheet, period))
  (pay, worked) = (months.sum(it => it.pay), months.sum(it => it.worked))
  claimed = months.sum(it => it.claimed)
  left_out = months.sum(it => it.recorded) - claimed
  if left_out > 0 {
    all.push(
      "A further {in_hours(left_out)} on the timesheet didn't fit in the hours worked, and aren't claimed."
    )
  }

  estimated = months_that(member, period, it => it.is_estimate)
  if not estimated.is_empty() {
    all.push(
      "Project hours in {listed(estimated)} are an estimate, counted by the days within the grant period."
    )
  }

  if line.no_hours > 0 {
    empty = listed(months_that(member, period, it => it.no_hours > 0))
    all.push(
      "No hours were entered for {empty}, so €{figure(line.no_hours)} of pay and contributions isn't claimed."
    )
  }

  contract = model.contract_hours(member, period)
  if (contract else worked) > 0 {
    var divisor = in_hours(worked)
    if contract is some(count) {
      yearly = member.person.contract_hours?.units else panic("there's a contract")
      divisor = "{in_hours(count).replace(" h", " contract hours")}"
      all.push(
        "A twelfth of {in_hours(yearly).replace(" h", " contract hours")} a year for each month with hours scheduled, by its days in the period, comes to {in_hours(count)}."
      )
    }

    hourly = pay * 100 / (contract else worked)
    rate = min(hourly, books.terms.hourly_ceiling?.units else hourly)
    ending = if rate < hourly { ", at the funder's ceiling." } else { "." }
    (wanted, amount) = (claimed * rate / 100, line.claimed + line.over_limit)
    all.push("Hourly cost: €{figure(pay)} ÷ {divisor} = €{figure(hourly)}.")
    all.push("{in_hours(claimed)} × €{figure(rate)} = €{figure(wanted)}{ending}")

    // Each sum is worked out here, and the last one has to reach the model's claim.
    elsewhere = months.sum(it => it.elsewhere)
    taken = elsewhere * hourly / 100
    expect amount == if contract is none { wanted } else { min(wanted, max(pay - taken, 0)) }
    if amount < wanted and elsewhere == 0 {
      all.push("That's more than was paid, so the claim is held to €{figure(pay)}.")
    } else if amount < wanted {
      all.push(
        "Other grants come first, with {in_hours(elsewhere)} × €{figure(hourly)} = €{figure(taken)}. That leaves €{figure(amount)} of the €{figure(pay)} paid, and the claim is held to that."
      )
    }
  }

  if line.over_limit > 0 {
    all.push("The limit on personnel takes off €{figure(line.over_limit)}.")
  }

  all
}

fn modeled_cost_row(label: Str, lines: [model.Line]) -> Text {
  (entered, claimed) = (lines.sum(it => it.entered), lines.sum(it => it.claimed))
  "{label} | €{figure(entered)} | €{figure(entered - claimed)} | €{figure(claimed)}"
}

fn modeled_cost_rows(lines: [model.Line]) -> List<Text> {
  var rows = List<Text>()
  for label in ["Personnel", "Equipment", "Materials", "Travel", "Subcontracting"] {
    section = lines.filter(line => line.category == label.lower_ascii())
    if not section.is_empty() { rows.push(modeled_cost_row(label, section)) }
    for line in section { rows.push(modeled_cost_row(line.name, [line])) }
  }

  rows + [modeled_cost_row("Total", lines)]
}

test "the cost statement and each member's declaration match the plain model" (
  plan: Plan,
  choice: u8,
) {
  set_time_limit(300s)
  books = plan.books()
  modeled = model.statements(books)
  place = Int(choice) % modeled.size
  (lines, period) = (modeled[place], model.periods(books)[place])
  tab = open_with(books, "/#statement")
  if place > 0 { show_period(tab, place + 1) }
  expect rows_of(tab, "Costs", 4) == modeled_cost_rows(lines)
  earlier = modeled[..place].flat_map(it => it).sum(line => line.claimed)
  rate = books.terms.funding_rate.units
  requested = (earlier + lines.sum(line => line.claimed)) * rate / 10_000 - earlier * rate / 10_000
  expect tab.texts(css(".cost-statement .conclusion b")) == ["€{figure(requested)}"]

  for i, member in books.members {
    name = member.person.name
    tab.type("Pages", name)
    claimed = member.sheets.sum(sheet => model.month(sheet, period).claimed)
    expect tab.texts(css(".declaration > p:first-of-type b")) == [Text(name), in_hours(claimed)]
    expect rows_of(tab, "Hours of {name}", 5) == modeled_rows(member, period)
    expect tab.texts(css(".notes li")) == modeled_notes(member, lines[i], books, period)
    expect tab.texts(css(".conclusion b")) == ["€{figure(lines[i].claimed)}"]
    expect tab.texts(css(".signatures p"))[0] == name
  }
}

test "in a month that's partly in the period, the hours left out count by its days too" {
  var books = small_books()
  books.set_terms(Terms { ..books.terms, first_day: day("2026-04-21") })
  bookings: List<Booking> = [Booking { grant: 1, hours: 60 }]
  books.enter_sheets(2, [
    Timesheet { month: month_of("2026-04"), pay: 4500, scheduled: 150, project: 180, bookings },
  ])

  // A third of April counts. That's 60 hours on this project, with room for 30.
  tab = open_with(books, "/#statement")
  expect rows_of(tab, "Hours of Ane", 5)[0]
    == "Apr 2026, 10 of 30 days | 50.00 | 20.00 | 0.00 | 30.00"
  expect tab.texts(css(".notes li"))[1].starts_with("A further 30 h on the timesheet")
  tab.visit("/#members/2")
  expect (tab.attribute(css(".months li:nth-child(4) .column"), "aria-label") else "").ends_with(
    "Over the hours worked: 30 h"
  )
}

fn notes_in(books: Books) -> List<Text> { open_with(books, "/#statement").texts(css(".notes li")) }

test "a declaration divides by the contract hours, and its table gives the hours worked" {
  tab = open_with(ane_on_contract(), "/#statement")
  expect tab.texts(css(".notes li")) == [
    "A twelfth of 1,720 contract hours a year for each month with hours scheduled, by its days in the period, comes to 1,720 h.",
    "Hourly cost: €36,000.00 ÷ 1,720 contract hours = €20.93.",
    "1,200 h × €20.93 = €25,116.00.",
  ]
  expect rows_of(tab, "Hours of Ane", 5).last()
    == "Total hours | 1,800.00 | 0.00 | 600.00 | 1,200.00"
  expect tab.texts(css(".conclusion b")) == ["€15,069.60", "€25,116.00"]
  expect notes_in(late_start())[2..] == [
    "A twelfth of 1,720 contract hours a year for each month with hours scheduled, by its days in the period, comes to 1,075 h.",
    "Hourly cost: €22,500.00 ÷ 1,075 contract hours = €20.93.",
    "750 h × €20.93 = €15,697.50.",
  ]
}

test "a declaration shows how a claim is held to the pay, and then to the limit" {
  expect notes_in(ane_on_contract(project: 150))[2..] == [
    "1,800 h × €20.93 = €37,674.00.",
    "That's more than was paid, so the claim is held to €36,000.00.",
  ]

  var books = ane_on_contract(elsewhere: 60, ceiling: 20.50)
  books.set_terms(Terms { ..books.terms, personnel_budget: 20_000 })
  expect notes_in(books)[4..] == [
    "1,080 h × €20.50 = €22,140.00, at the funder's ceiling.",
    "Other grants come first, with 720 h × €20.93 = €15,069.60. That leaves €20,930.40 of the €36,000.00 paid, and the claim is held to that.",
    "The limit on personnel takes off €930.40.",
  ]
}

test "a submitted declaration keeps the contract hours that it was submitted with" {
  var books = ane_on_contract(elsewhere: 60)
  sent = notes_in(books)
  submit_next(edit books)
  _ = books.save_member(2, Person { name: "Ane", contract_hours: each(none, some(1800)) })
  expect notes_in(books) == sent
}

// The page wrote this before there were contract hours.
const submitted_earlier = `{"terms":{"cooperative":"Koop","project":"Trial","funder":"","reference":"","first_day":"2026-01-01","last_day":"2026-12-31","funding_rate":50.00,"equipment":{},"materials":{},"travel":{},"subcontracting":{}},"members":[{"id":2,"person":{"name":"Ane","role":"Engineer"},"sheets":[{"month":"2026-03","pay":3200.00,"contributions":1000.00,"scheduled":140.00,"absent":0.00,"project":100.00,"bookings":[{"grant":1,"hours":60.00}]}]}],"other_grants":[{"id":1,"name":"Itsas"}],"next_id":4,"submitted":[{"report":{"terms":{"cooperative":"Koop","project":"Trial","funder":"","reference":"","first_day":"2026-01-01","last_day":"2026-12-31","funding_rate":50.00,"equipment":{},"materials":{},"travel":{},"subcontracting":{}},"statement":{"period":{"place":0,"days":{"first":"2026-01-01","last":"2026-12-31"},"grant":{"first":"2026-01-01","last":"2026-12-31"}},"sections":[{"category":"personnel","earlier":0.00,"lines":[{"id":2,"name":"Ane","outcome":{"entered":4200.00,"claimed":2400.00,"claimed_twice":600.00,"over_ceiling":0.00,"over_limit":0.00,"no_hours":0.00,"other_grants":1200.00,"other_work":0.00,"other_period":0.00,"outside_period":0.00,"rounding":0.00},"hours":80.00,"earlier":0.00}],"total":{"entered":4200.00,"claimed":2400.00,"claimed_twice":600.00,"over_ceiling":0.00,"over_limit":0.00,"no_hours":0.00,"other_grants":1200.00,"other_work":0.00,"other_period":0.00,"outside_period":0.00,"rounding":0.00}},{"category":"equipment","earlier":0.00,"lines":[],"total":{"entered":0.00,"claimed":0.00,"claimed_twice":0.00,"over_ceiling":0.00,"over_limit":0.00,"no_hours":0.00,"other_grants":0.00,"other_work":0.00,"other_period":0.00,"outside_period":0.00,"rounding":0.00}},{"category":"materials","earlier":0.00,"lines":[],"total":{"entered":0.00,"claimed":0.00,"claimed_twice":0.00,"over_ceiling":0.00,"over_limit":0.00,"no_hours":0.00,"other_grants":0.00,"other_work":0.00,"other_period":0.00,"outside_period":0.00,"rounding":0.00}},{"category":"travel","earlier":0.00,"lines":[],"total":{"entered":0.00,"claimed":0.00,"claimed_twice":0.00,"over_ceiling":0.00,"over_limit":0.00,"no_hours":0.00,"other_grants":0.00,"other_work":0.00,"other_period":0.00,"outside_period":0.00,"rounding":0.00}},{"category":"subcontracting","earlier":0.00,"lines":[],"total":{"entered":0.00,"claimed":0.00,"claimed_twice":0.00,"over_ceiling":0.00,"over_limit":0.00,"no_hours":0.00,"other_grants":0.00,"other_work":0.00,"other_period":0.00,"outside_period":0.00,"rounding":0.00}}],"total":{"entered":4200.00,"claimed":2400.00,"claimed_twice":600.00,"over_ceiling":0.00,"over_limit":0.00,"no_hours":0.00,"other_grants":1200.00,"other_work":0.00,"other_period":0.00,"outside_period":0.00,"rounding":0.00}},"adjustments":[],"requested":1200.00},"declarations":[{"id":2,"person":{"name":"Ane","role":"Engineer"},"months":[{"month":"2026-03","days":31,"hours":{"claimable":80.00,"twice":20.00,"other_grants":40.00,"other_work":0.00}}],"hours":{"claimable":80.00,"twice":20.00,"other_grants":40.00,"other_work":0.00},"other_grants":["Itsas"],"left_out":20.00,"estimated":[],"without_hours":[],"cost_with_hours":4200.00,"hourly_cost":30.00,"rate":30.00}]}]}`

test "a declaration that was submitted before there were contract hours stays as it was" {
  var earlier = read(submitted_earlier) else panic("they're refused")
  expect json.encode(earlier) == submitted_earlier
  _ = earlier.save_member(2, Person { name: "Ane", contract_hours: 1720 })
  expect notes_in(earlier) == [
    "Other grants: Itsas.",
    "A further 20 h on the timesheet didn't fit in the hours worked, and aren't claimed.",
    "Hourly cost: €4,200.00 ÷ 140 h = €30.00.",
    "80 h × €30.00 = €2,400.00.",
  ]
}
