import test_tabs { css, open_tab }
import ../testing/example_books { ane_on_contract }
import ../testing/page_steps { add_invoice, open_with }
import ../testing/page_text { breakdown }

with test_tabs

test "machines and expenses are listed apart, each with its claim" {
  tab = open_tab("/#machines")
  expect tab.texts(css("tbody td:nth-child(4)")) == ["€5,149.55", "€5,059.54", "€0.00"]
  expect tab.texts(css("tbody small"))[0] == "60 months from 1 Sep 2024 · 55% for this project"
  tab.click("Expenses")
  expect tab.texts(css("tbody td:nth-child(4)"))
    == ["€7,840.50", "€3,945.00", "€0.00", "€2,088.01", "€911.99", "€19,956.52"]
}

test "a disallowed amount leads to the machine that it came from" {
  tab = open_tab("/#disallowed/claimed_twice")
  tab.click("Five-axis mill")
  expect tab.texts(css(".stats dd")) == [
    "€12,578.31", "€72,000.00 × 319 of 1,826 days",
    "€6,918.07", "55% of that",
    "€5,149.55", "After other grants and limits",
  ]
  expect breakdown(tab) == ["€72,000.00", "−€1,768.52", "−€5,660.24", "−€59,421.69", "€5,149.55"]
}

test "a new machine is spread over its life" {
  tab = open_tab("/#machines")
  tab.click("Add a machine")
  tab.type("Name", "Lathe")
  tab.type("Price in €", "7300")
  tab.type("In service from", "2026-12-01")
  tab.type("Useful life in months", "0")
  tab.type("This project's share in %", "50")
  tab.click("Save")
  expect tab.has_text(css("dialog .field-error"), "1 to 600 months")
  tab.type("Useful life in months", "12")
  tab.click("Save")

  // It costs 20.00 a day, and 31 of its days are in the period.
  expect breakdown(tab) == ["€7,300.00", "−€310.00", "−€6,680.00", "€310.00"]
}

test "a new expense can't end before it begins, and is claimed for its days in the period" {
  tab = open_tab("/#expenses")
  tab.click("Add an expense")
  tab.type("Name", "Tank hire")
  tab.type("Category", "Materials")
  tab.type("Price in €", "1000")
  tab.type("Date", "2026-02-13")
  tab.type("Last day, if it ran on", "2026-02-12")
  tab.click("Save")
  expect tab.has_text(css("dialog"), "The last day can't come before the first.")
  tab.type("Last day, if it ran on", "2026-02-16")
  tab.click("Save")
  expect breakdown(tab) == ["€1,000.00", "−€750.00", "€250.00"]
}

test "a price can't be lowered below what other grants have had, and Cancel keeps the old one" {
  tab = open_tab("/#machines/8")
  tab.click("Edit")
  tab.type("Price in €", "16000")
  tab.click("Save")
  expect tab.is_visible(
    "Other grants would be charged €17,000.00, which is more than the price of €16,000.00."
  )
  tab.click("Cancel")
  tab.click("Edit")
  expect tab.value("Price in €") == "72000.00" and tab.is_disabled("Undo")
}

test "each part of a price that isn't claimed has its reason" {
  tab = open_tab("/#machines/9")
  expect tab.texts(css(".breakdown small")) == [
    "€1,200.00 of its €7,227.92 in the period has been charged to Birzikla.",
    "This project has 70% of its use, and no grant has been charged for this part.",
    "1,186 of its 1,461 days are outside the period.",
  ]
  tab.visit("/#expenses/13")
  expect tab.texts(css(".breakdown small"))
    == ["It falls on 27 Jan 2026 – 29 Jan 2026, wholly outside the period."]
}

test "an invoice can't be claimed again by leaving out a space, in a new name or a changed one" {
  tab = open_with(ane_on_contract(), "/")
  add_invoice(tab, "FRA 2026/114", "5000")
  add_invoice(tab, "FRA2026/114", "5000")
  expect tab.has_text(css("dialog .alert"), "already in the books")
  tab.click("Cancel")

  add_invoice(tab, "FRA 2026/115", "0")
  tab.click("Edit")
  tab.type("Name", "FRA2026/114")
  tab.click("Save")
  expect tab.has_text(css("dialog .alert"), "already in the books")
  for target in ["Cancel", "Overview"] { tab.click(target) }
  expect tab.texts(css(".limits span"))[2] == "€5,000.00, no limit"
}
