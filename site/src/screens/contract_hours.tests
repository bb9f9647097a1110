// What the screens say of a member who has contract hours.
import test_tabs { BrowserTab, css, open_tab }
import ../rules/books { Books }
import ../rules/contracts { ane_on_contract, crowded_march, late_start }
import ../rules/members { Person }
import ./declaration { open_with }

with test_tabs

fn stats(tab: BrowserTab) -> List<Text> { tab.texts(css(".stats dd")) }

test "a member's screen divides by their contract hours" {
  tab = open_with(ane_on_contract(), "/#members/2")
  expect stats(tab) == [
    "€20.93",
    "€36,000.00 ÷ 1,720 contract hours = €20.93",
    "1,200 h",
    "At €20.93",
    "€25,116.00",
    "Of €36,000.00 entered",
  ]
  expect tab.texts(css(".breakdown dd")) == ["€36,000.00", "−€10,883.60", "−€0.40", "€25,116.00"]
  expect tab.count(css("main .alert")) == 0
}

fn reasons(books: Books) -> List<Text> {
  open_with(books, "/#disallowed").texts(css("tbody td:nth-child(4)"))
}

const from_contract = "The hourly cost is from 1,720 contract hours."

test "each reason that rests on the hourly cost says that contract hours were used" {
  expect reasons(crowded_march()) == [
    "Other grants already have 30 h of this project's hours, at €20.93 an hour: 30 h in Mar 2026. {from_contract}",
    "An hour costs €20.93 and the ceiling is €20.50, so €0.43 comes off each of 1,170 h. {from_contract}",
    "50 h on Itsas, at €20.93 an hour. {from_contract}",
    "470 h that neither this project nor another grant has, at €20.93 an hour. {from_contract}",
    "The hourly cost and each amount are rounded down to the cent. {from_contract}",
  ]
  expect reasons(late_start())[..3] == [
    "Pay for Dec 2026, with no hours scheduled.",
    "325 h that neither this project nor another grant has, at €20.93 an hour. The hourly cost is from 1,075 contract hours.",
    "Pay for Jan 2026, Feb 2026, Mar 2026, and 15 days of Apr 2026.",
  ]
}

test "a reason says when the pay doesn't cover its hours" {
  expect reasons(ane_on_contract(project: 150, ceiling: 19)) == [
    "An hour costs €20.93 and the ceiling is €19.00, so €1.93 comes off each of 1,800 h. The pay covers only €1,800.00 of that. {from_contract}",
  ]
  expect reasons(ane_on_contract(contract_hours: 12, elsewhere: 60)) == [
    "600 h on Itsas, at €3,000.00 an hour. The pay covers only €36,000.00 of that. The hourly cost is from 12 contract hours.",
  ]
  expect reasons(ane_on_contract(contract_hours: 640, elsewhere: 60))[0]
    .ends_with("The pay covers only €2,250.00 of that. The hourly cost is from 640 contract hours.")
}

test "a claim that's held to the pay is pointed out, on the member's screen and in Needs a look" {
  tab = open_with(ane_on_contract(elsewhere: 50), "/#members/2")
  summary = "Hours on grants exceed the contract hours, so €25,116.00 is held to the €23,442.00 of pay that's left"
  expect stats(tab)[4] == "€23,442.00" and tab.texts(css("main .alert")) == ["{summary}."]
  tab.click("Overview")
  expect tab.texts(css(".checks small")) == [summary]
}

test "a member with contract hours but no months has nothing to divide" {
  var books = ane_on_contract()
  id = books.save_member(none, Person { name: "Jon", contract_hours: 1720 })
  tab = open_with(books, "/#members/{id}")
  expect stats(tab)[0] == "€0.00"
  tab.click("Declaration")
  expect tab.count(css(".notes li")) == 0 and tab.texts(css(".conclusion b")) == ["€0.00"]
}
