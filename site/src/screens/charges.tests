import test_tabs { BrowserTab, css, open_tab }
import ../rules/books { Books }
import ../rules/purchases { Machine }
import ../rules/terms { Terms }
import ../rules/units { Percent }
import ../testing/dates { day }
import ../testing/example_books { charge_for, plain_terms, press }
import ../testing/page_steps { open_with }
import ../testing/page_text { breakdown, explained, needs_a_look, total_claimed }

with test_tabs

test "the timeline puts each span on the scale of whole years" {
  tab = open_tab("/#machines/8")
  expect tab.texts(css(".years small")) == ["2024", "2025", "2026", "2027", "2028", "2029"]

  // Those years have 2,192 days. Olatu's charge begins after 366 of them, and covers 730.
  style = tab.attribute(css(".span[data-fate=other_grants]"), "style") else ""
  expect style.contains("left: 16.69") and style.contains("width: 33.30")
}

test "a charge takes its amount out of the claim, until it's removed" {
  tab = open_tab("/#expenses/11")
  tab.click("Record a charge")
  tab.type("Grant", "Olatu")
  tab.type("Amount in €", "7840.51")
  tab.type("First day covered", "2026-03-12")
  tab.type("Last day covered", "2026-03-12")
  tab.click("Save")
  expect tab.has_text(css("dialog"), "more than the price of €7,840.50")
  tab.type("Amount in €", "840.50")
  tab.click("Save")
  expect breakdown(tab) == ["€7,840.50", "−€840.50", "€7,000.00"]
  tab.click("Edit the charge of €840.50 to Olatu")
  tab.click("Remove this charge")
  expect breakdown(tab) == ["€7,840.50", "€7,840.50"]
}

test "changing a charge replaces it" {
  tab = open_tab("/#expenses/12")
  tab.click("Edit the charge of €1,315.00 to Birzikla")
  tab.type("Amount in €", "260")
  tab.click("Save")
  expect breakdown(tab) == ["€5,260.00", "−€260.00", "€5,000.00"]
}

test "a charge that another tab has removed isn't saved over" {
  (first, second) = (open_tab("/#expenses/12"), open_tab("/#expenses/12"))
  first.click("Edit the charge of €1,315.00 to Birzikla")
  second.click("Edit the charge of €1,315.00 to Birzikla")
  second.click("Remove this charge")
  first.type("Amount in €", "260")
  first.click("Save")
  expect first.has_text(css("dialog"), "in the meantime")
  expect breakdown(second) == ["€5,260.00", "€5,260.00"]
}

// Opens the press, in a grant for that year alone.
fn open_press(year: Int, share: Percent, charge: Charge) -> BrowserTab {
  (first_day, last_day) = (day("{year}-01-01"), day("{year}-12-31"))
  var books = Books(Terms { ..plain_terms(), first_day, last_day, funding_rate: 60 })
  _ = books.save_grant(none, "Itsas")
  id = books.save_purchase(none, :machine(Machine { ..press(), share }))
  books.set_charges(id, [charge])
  open_with(books, "/#machines/{id}")
}

test "a charge that reaches into the project's share is traced to both causes" {
  tab = open_press(2026, 50, charge_for(2026, 9000))
  had = "€9,000.00 of its €12,000.00 in the period has been charged to Itsas."
  expect total_claimed(tab) == "€3,000.00"
  expect explained(tab) == [
    "Would be claimed twice | {had} That leaves €3,000.00 of this project's €6,000.00. | −€3,000.00",
    "Charged to other grants | {had} This is the part outside this project's share. | −€6,000.00",
    "Outside the grant period | 730 of its 1,095 days are outside the period. | −€24,000.00",
  ]
}

test "a faster write-off doesn't cut a later year's claim while the price has room for it" {
  tab = open_press(2027, 100, charge_for(2025, 24_000))
  expect total_claimed(tab) == "€12,000.00" and needs_a_look(tab) == []
}
