// What the screens say of a member who has contract hours.
import test_tabs { BrowserTab, css, open_tab }
import ../rules/books { Books }
import ../rules/members { Person, Timesheet }
import ../rules/terms { Terms }
import ../rules/units { Amount }
import ../testing/dates { day, month_of }
import ../testing/example_books { ane_for_a_year, ane_on_contract, crowded_march, late_start }
import ../testing/page_steps { divide_after, open_file, open_with, show_period }
import ../testing/page_text { breakdown }

with test_tabs

fn stats(tab: BrowserTab) -> List<Text> { tab.texts(css(".stats dd")) }

test "a member's screen divides by their contract hours" {
  tab = open_with(ane_on_contract(), "/#members/2")
  expect stats(tab) == [
    "€20.93",
    "€36,000.00 ÷ 1,720 contract hours = €20.93",
    "1,200 h",
    "At €20.93",
    "€25,116.00",
    "Of €36,000.00 entered",
  ]
  expect breakdown(tab) == ["€36,000.00", "−€10,883.60", "−€0.40", "€25,116.00"]
  expect tab.count(css("main .alert")) == 0
}

fn reasons(books: Books) -> List<Text> {
  open_with(books, "/#disallowed").texts(css("tbody td:nth-child(4)"))
}

const from_contract = "The hourly cost is from 1,720 contract hours."

test "each reason that rests on the hourly cost says that contract hours were used" {
  expect reasons(crowded_march()) == [
    "Other grants already have 30 h of this project's hours, at €20.93 an hour: 30 h in Mar 2026. {from_contract}",
    "An hour costs €20.93 and the ceiling is €20.50, so €0.43 comes off each of 1,170 h. {from_contract}",
    "50 h on Itsas, at €20.93 an hour. {from_contract}",
    "470 h that neither this project nor another grant has, at €20.93 an hour. {from_contract}",
    "The hourly cost and each amount are rounded down to the cent. {from_contract}",
  ]
  expect reasons(late_start())[..3] == [
    "Pay for Dec 2026, with no hours scheduled.",
    "325 h that neither this project nor another grant has, at €20.93 an hour. The hourly cost is from 1,075 contract hours.",
    "Pay for Jan 2026, Feb 2026, Mar 2026, and 15 days of Apr 2026.",
  ]
}

test "a reason says when the pay doesn't cover its hours" {
  expect reasons(ane_on_contract(project: 150, ceiling: 19)) == [
    "An hour costs €20.93 and the ceiling is €19.00, so €1.93 comes off each of 1,800 h. The pay covers only €1,800.00 of that. {from_contract}",
  ]
  expect reasons(ane_on_contract(contract_hours: 12, elsewhere: 60)) == [
    "600 h on Itsas, at €3,000.00 an hour. The pay covers only €36,000.00 of that. The hourly cost is from 12 contract hours.",
  ]
  expect reasons(ane_on_contract(contract_hours: 640, elsewhere: 60))[0]
    .ends_with("The pay covers only €2,250.00 of that. The hourly cost is from 640 contract hours.")
}

test "a claim that's held to the pay is pointed out, on the member's screen and in Needs a look" {
  tab = open_with(ane_on_contract(elsewhere: 50), "/#members/2")
  summary = "Hours on grants exceed the contract hours, so €25,116.00 is held to the €23,442.00 of pay that's left"
  expect stats(tab)[4] == "€23,442.00" and tab.texts(css("main .alert")) == ["{summary}."]
  tab.click("Overview")
  expect tab.texts(css(".checks small")) == [summary]
}

test "a member with contract hours but no months has nothing to divide" {
  var books = ane_on_contract()
  id = books.save_member(none, Person { name: "Jon", contract_hours: 1720 })
  tab = open_with(books, "/#members/{id}")
  expect stats(tab)[0] == "€0.00"
  tab.click("Declaration")
  expect tab.count(css(".notes li")) == 0 and tab.texts(css(".conclusion b")) == ["€0.00"]
}

const field = "Contract hours a year"

fn enter(tab: BrowserTab, text: Str) {
  tab.click("Edit")
  tab.type(field, text)
  tab.click("Save")
}

fn claim_and_hourly_cost(tab: BrowserTab) -> List<Text> { [stats(tab)[4], stats(tab)[0]] }

test "clearing the field goes back to the hours worked, and can be undone" {
  tab = open_with(ane_on_contract(), "/#members/2")
  enter(tab, "")
  expect claim_and_hourly_cost(tab) == ["€24,000.00", "€20.00"]
  tab.click("Undo")
  expect claim_and_hourly_cost(tab) == ["€25,116.00", "€20.93"]
}

test "the form takes 12 to 8,784 with up to two decimals, and says why it refuses anything else" {
  set_time_limit(120s)
  tab = open_with(ane_on_contract(), "/#members/2")
  saved = tab.stored(:unsent, "books")
  (range, number) = ("must be from 12 to 8,784", "with at most 2 decimal places.")
  for (text, reason) in [
    ("0", range),
    ("11.99", range),
    ("8784.01", range),
    ("-1720", range),
    ("full time", number),
    ("1720.125", number),
  ] {
    enter(tab, text)
    expect tab.has_text(css("dialog .field-error"), reason)
    tab.click("Cancel")
    expect tab.stored(:unsent, "books") == saved and tab.is_disabled("Undo")
  }

  enter(tab, "8784")
  expect claim_and_hourly_cost(tab) == ["€4,908.00", "€4.09"]
  enter(tab, "1719.5")
  expect claim_and_hourly_cost(tab) == ["€25,116.00", "€20.93"]
  expect breakdown(tab)[2] == "−€10.87"
  enter(tab, "12")
  expect claim_and_hourly_cost(tab) == ["€36,000.00", "€3,000.00"]
}

test "a new member can be given contract hours" {
  tab = open_tab("/#members")
  tab.click("Add a member")
  tab.type("Name", "Ane")
  tab.type(field, "1720")
  for target in ["Save", "Edit"] { tab.click(target) }
  expect tab.value(field) == "1720.00"
}

test "another tab sees contract hours, and a form that it had open doesn't lose them" {
  first = open_with(ane_for_a_year(), "/#members/2")
  second = open_tab("/#members/2")
  second.click("Edit")
  second.type("Role in the project", "Engineer")
  enter(first, "1720")
  expect second.value(field) == "1720.00"

  // The first press only points out what has changed.
  for _ in 0..2 { second.click("Save") }
  expect first.is_visible("Engineer")
  for tab in [first, second] {
    expect claim_and_hourly_cost(tab) == ["€25,116.00", "€20.93"]
  }
}

test "contract hours that are entered after a period was submitted are an adjustment to it" {
  set_time_limit(120s)
  tab = open_with(ane_for_a_year(), "/")
  divide_after(tab, "Jun 2026")
  tab.click("Statement")
  sent = tab.texts(css(".paper"))
  expect tab.texts(css(".conclusion b")) == ["€7,200.00", "€12,000.00"]
  for target in ["Mark as submitted", "Members", "Ane"] { tab.click(target) }
  enter(tab, "1720")
  expect_adjusted(tab, sent)

  for target in ["Files", "Save a copy"] { tab.click(target) }
  colleague = open_tab("/", browser: "colleague")
  open_file(colleague, "copy.json", tab.downloads()[0].text())
  tab.reload()
  for later in [tab, colleague] { expect_adjusted(later, sent) }
}

fn expect_adjusted(tab: BrowserTab, sent: [Text]) {
  tab.click("Statement")
  show_period(tab, 2)
  expect tab.texts(css(".conclusion b")) == ["€7,869.60", "€12,558.00"]
  expect tab.texts(css(".declaration .adjustment b")) == ["0 h", "+€558.00"]
  show_period(tab, 1)
  expect tab.texts(css(".paper")) == sent
}

// Every month from 1970 to 2199 has the most pay and hours that can be entered.
test "the largest entries on the smallest contract are still right to the cent" {
  set_time_limit(120s)
  var books = ane_on_contract(contract_hours: 12)
  books.set_terms(Terms {
    ..books.terms,
    first_day: day("1970-01-01"),
    last_day: day("2199-12-31"),
  })

  (pay, contributions) = (Amount(1_000_000_000), Amount(999_999_999.99))
  sheets = month_of("1970-01")
    .through(month_of("2199-12"))
    .map(month => Timesheet { month, pay, contributions, scheduled: 744, project: 744 })
  books.enter_sheets(2, sheets)
  expect open_with(books, "/#statement").texts(css(".notes li"))[1..] == [
    "Hourly cost: €5,519,999,999,972.40 ÷ 2,760 contract hours = €1,999,999,999.99.",
    "2,053,440 h × €1,999,999,999.99 = €4,106,879,999,979,465.60.",
    "That's more than was paid, so the claim is held to €5,519,999,999,972.40.",
  ]
}
