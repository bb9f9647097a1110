import test_tabs { BrowserTab, css, open_tab }
import ../testing/example_books { two_years }
import ../testing/page_steps { change_term, divide_after, open_with }

with test_tabs

fn listed(tab: BrowserTab) -> List<Text> { tab.texts(css(".periods strong")) }

const both_years: List<Text> = [
  "Period 1: 1 Jan 2026 – 31 Dec 2026",
  "Period 2: 1 Jan 2027 – 31 Dec 2027",
]

test "a division can be added, removed and undone" {
  tab = open_with(two_years(), "/#terms")
  divide_after(tab, "Jun 2027")
  tab.click("Remove the division after Dec 2026")
  expect listed(tab) == ["Period 1: 1 Jan 2026 – 30 Jun 2027", "Period 2: 1 Jul 2027 – 31 Dec 2027"]
  for _ in 0..2 { tab.click("Undo") }
  expect listed(tab) == both_years
}

test "the page says why a period can't be left empty" {
  tab = open_with(two_years(), "/#terms")
  divide_after(tab, "Dec 2027")
  expect tab.has_text(css(".toast"), "a reporting period with no days")
  change_term(tab, "Last day of the period", "2026-12-31")
  expect tab.has_text(css("dialog .alert"), "a reporting period with no days")
  tab.click("Cancel")
  expect listed(tab) == both_years and tab.is_disabled("Undo")
}

test "saving the terms keeps a division that another tab has made meanwhile" {
  (first, second) = (open_with(two_years(), "/#terms"), open_tab("/"))
  first.click("Edit the terms")
  first.type("Last day of the period", "2027-06-30")
  divide_after(second, "Jun 2027")
  first.click("Save")
  expect first.has_text(css("dialog .alert"), "a reporting period with no days")
  first.type("Last day of the period", "2027-07-01")
  first.click("Save")
  expect listed(second)[2] == "Period 3: 1 Jul 2027"
}
