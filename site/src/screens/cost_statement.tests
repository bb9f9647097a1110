import test_tabs { css }
import ../testing/dates { month_of }
import ../testing/example_books {
  ane_for_a_year, first_year_corrected, first_year_submitted, spend, submit_next,
}
import ../testing/page_steps { change_term, open_with, paste_at, show_period }
import ../testing/page_text { needs_a_look, rows_of }

with test_tabs

test "an adjustment is on the statement and the member's declaration, and needs a look" {
  tab = open_with(first_year_corrected(), "/#statement")
  expect rows_of(tab, "Costs", 4).last() == "Total | €90,000.00 | €72,000.00 | €18,000.00"
  expect rows_of(tab, "Adjustments", 4)
    == ["Ane | Personnel | −30 h | −€600.00", "Total adjustments |  |  | −€600.00"]
  expect tab.texts(css(".conclusion > *")) == [
    "Grant requested, at 60% of the €41,400.00 claimed to date, less the €14,400.00 requested earlier",
    "€10,440.00",
    "Claimed for this member",
    "€18,000.00",
  ]
  expect tab.texts(css(".adjustment b")) == ["−30 h", "−€600.00"]
  expect needs_a_look(tab) == ["Ane | Adjustment in Period 2: Personnel, −30 h | −€600.00"]
  expect tab.has_text(css(".differences"), "In another period")
}

test "removing a member leaves an amount to repay, and renaming her adjusts nothing" {
  tab = open_with(first_year_submitted(), "/#members/2")
  tab.click("Remove")
  expect needs_a_look(tab) == ["Ane | Adjustment in Period 2: Personnel, −1,200 h | −€24,000.00"]
  expect tab.texts(css(".requested dd")) == ["€14,400.00 to repay"]
  tab.click("Statement")
  expect rows_of(tab, "Adjustments", 4)[0] == "Ane | Personnel | −1,200 h | −€24,000.00"
  expect tab.texts(css(".conclusion b")) == ["€14,400.00 to repay"]
  show_period(tab, 1)
  expect rows_of(tab, "Costs", 4)[1] == "Ane | €90,000.00 | €66,000.00 | €24,000.00"
  expect tab.is_visible("Declaration of Ane")

  for target in ["Undo", "Members", "Ane", "Edit"] { tab.click(target) }
  tab.type("Name", "Ane Arana")
  tab.click("Save")
  change_term(tab, "Funding rate in %", "50")
  expect needs_a_look(tab) == [] and tab.count(css(".differences")) == 0
  tab.click("Statement")
  expect tab.is_visible("Declaration of Ane")
    and tab.is_visible("Grant requested, at 60% of the costs claimed")
  show_period(tab, 2)
  expect rows_of(tab, "Adjustments", 4) == [] and tab.texts(css(".conclusion b"))[0] == "€6,600.00"
}

test "with no open period, adjustments are unsettled" {
  var books = first_year_corrected()
  books.divide_after(month_of("2027-06"))
  submit_next(edit books)
  spend(edit books, :travel, 500, "2026-05-01")
  tab = open_with(books, "/#statement")
  expect rows_of(tab, "Adjustments", 4)[0] == "travel 2026-05-01 | Travel |  | +€500.00"
  expect tab.texts(css(".conclusion b"))[0] == "€5,700.00" and tab.count(css(".adjustment")) == 0

  for target in ["Mark as submitted", "Expenses", "travel 2026-05-01", "Edit"] { tab.click(target) }
  tab.type("Name", "Trip")
  tab.type("Category", "Materials")
  tab.click("Save")
  expect needs_a_look(tab) == [
    "Trip | Unsettled adjustment: Travel | −€500.00",
    "Trip | Unsettled adjustment: Materials | +€500.00",
  ]
}

test "a member who's entered again has two adjustments, and declares only the new record's" {
  var books = ane_for_a_year()
  books.divide_after(month_of("2026-06"))
  submit_next(edit books)
  tab = open_with(books, "/#members/2")
  for target in ["Remove", "Add a member"] { tab.click(target) }
  tab.type("Name", "Ane")
  tab.click("Save")
  paste_at(tab, 1, 2, "3000\t0\t150\t0\t100\n".repeat(12))
  tab.click("Statement")
  expect rows_of(tab, "Adjustments", 4) == [
    "Ane | Personnel | −600 h | −€12,000.00",
    "Ane | Personnel | +600 h | +€12,000.00",
    "Total adjustments |  |  | €0.00",
  ]
  expect tab.texts(css(".conclusion b")) == ["€7,200.00", "€12,000.00"]
  expect tab.texts(css(".declaration .adjustment b")) == ["+600 h", "+€12,000.00"]
}
