import json
import test_tabs { css, open_tab }
import ../testing/example_books { small_books }
import ../testing/page_steps { open_file, paste_at, type_in_cell }
import ../testing/page_text { totals }

with test_tabs

test "a statement can be made from nothing" {
  tab = open_tab("/")
  tab.click("Start your own")
  expect totals(tab) == ["€0.00", "€0.00", "€0.00", "€0.00"]
  for screen in ["machines", "expenses", "other_grants", "disallowed", "statement", "members"] {
    tab.click(css("nav a[href='#{screen}']"))
    expect tab.count(css("main h1")) == 1
  }

  tab.click("Add a member")
  tab.type("Name", "Ane Agirre")
  tab.click("Save")
  paste_at(tab, 3, 2, "3200\t1000\t150\t10\t100")
  type_in_cell(tab, 3, 6, "70")
  tab.click("Overview")

  // She cost 4,200.00 for 140 hours, and half of them were on the project.
  expect totals(tab) == ["€4,200.00", "€2,100.00", "€2,100.00", "€1,260.00"]
}

test "a saved copy opens in another browser" {
  first = open_tab("/#members/3")
  first.click("Remove")
  first.click("Files")
  first.click("Save a copy")
  second = open_tab("/", browser: "colleague")
  open_file(second, "copy.json", first.downloads()[0].text())
  expect totals(second)[0] == "€354,844.70"
}

test "a file that isn't sound changes nothing" {
  tab = open_tab("/")
  open_file(tab, "altered.json", json.encode(small_books()).replace(`"hours":60.00`, `"hours":141`))
  expect tab.has_text(css(".toast"), "nothing was changed")
  expect totals(tab)[0] == "€427,942.70"
}

test "someone's own books are only replaced once they agree, and Undo brings them back" {
  tab = open_tab("/")
  open_file(tab, "small.json", json.encode(small_books()))
  tab.click("Files")
  tab.click("Load the sample")
  tab.click("Cancel")
  expect totals(tab) == ["€15,150.00", "€3,495.00", "€11,655.00", "€1,747.50"]
  tab.click("Files")
  tab.click("Start a new statement")
  tab.click("Replace")
  expect tab.is_visible("No costs have been entered yet")
  tab.click("Undo")
  expect totals(tab)[0] == "€15,150.00"
}

test "saved books that can't be read are reported" {
  tab = open_tab("/")
  tab.store(:unsent, "books", "[]")
  tab.reload()
  expect tab.has_text(css("main .alert"), "couldn't be read")
}
