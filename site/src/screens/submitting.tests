import test_tabs { BrowserTab, css, open_tab, role }
import ../testing/example_books {
  ane_for_two_years, first_year_corrected, first_year_submitted, small_books, submit_next,
}
import ../testing/page_steps {
  change_term, divide_after, open_file, open_with, show_period, type_in_cell,
}
import ../testing/page_text { period_standing, totals }

with test_tabs

// Returns all that's printed, and both files with their names.
fn papers(tab: BrowserTab) -> List<Text> {
  tab.click("Statement")
  for button in ["Download CSV", "CSV for Spanish or Basque"] { tab.click(button) }
  files = tab.downloads().reversed()[..2].map(file => "{file.name} {file.text()}")
  tab.texts(css(".paper")) + files
}

test "a submitted period's papers outlast a correction, a reload and a saved copy" {
  tab = open_with(ane_for_two_years(), "/")
  sent = papers(tab)
  tab.click("Mark as submitted")
  tab.click("Members")
  tab.click("Ane")
  tab.click("Hours on another grant")
  tab.click(role(:menuitem, "Itsas"))
  type_in_cell(tab, 3, 7, "80")
  expect period_standing(tab) == ["Claimed in Period 1", "€23,400.00", "Submitted"]
    and papers(tab) == sent

  tab.click("Files")
  tab.click("Save a copy")
  colleague = open_tab("/", browser: "colleague")
  open_file(colleague, "copy.json", tab.downloads().reversed()[0].text())
  tab.reload()
  for later in [tab, colleague] {
    expect period_standing(later) == ["Claimed in Period 2", "€18,000.00", "Open"]
    later.click("Statement")
    expect later.texts(css(".conclusion b"))[0] == "€10,440.00"
    show_period(later, 1)
    expect papers(later) == sent
  }
}

test "no change to the terms, the later periods or the records reaches a submitted period's papers" {
  set_time_limit(120s)
  tab = open_tab("/")
  divide_after(tab, "Jun 2026")
  sent = papers(tab)
  tab.click("Mark as submitted")
  divide_after(tab, "Sep 2026")
  for field in [
    "Cooperative",
    "Project",
    "Funder",
    "Reference",
    "Funding rate in %",
    "Hourly ceiling in €",
    "Personnel budget",
    "Materials budget",
  ] {
    change_term(tab, field, "7")
  }

  change_term(tab, "Last day of the period", "2028-03-15")
  for target in [
    "Other grants", "Remove Olatu", "Remove", "Members", "Unai Zabala", "Remove", "Leire Arana",
    "Edit",
  ] {
    tab.click(target)
  }

  for field in ["Name", "Role in the project"] { tab.type(field, "Another") }
  for target in ["Save", "Machines", "Autoclave", "Remove"] { tab.click(target) }
  expect papers(tab) == sent
}

test "the other screens show today's books, and say when they differ from what was submitted" {
  tab = open_with(first_year_submitted(), "/")
  show_period(tab, 1)
  expect tab.count(css(".differences")) == 0

  _ = open_with(first_year_corrected(), "/")
  expect totals(tab) == ["€90,000.00", "€23,400.00", "€66,600.00", "€14,400.00"]
  expect tab.texts(css(".requested dt")) == ["Grant requested, at 60%, as submitted"]
  for screen in ["Overview", "Disallowed", "Members", "Ane"] {
    tab.click(screen)
    expect tab.has_text(
      css(".differences"),
      "€23,400.00 in this period, and €24,000.00 was submitted.",
    )
  }

  expect tab.is_visible("The claim that was submitted is €24,000.00.")
  tab.click("Statement")
  expect tab.count(css(".differences")) == 0
}

test "reopening asks first, and can be undone" {
  tab = open_with(first_year_corrected(), "/#statement")
  show_period(tab, 1)
  for target in ["Reopen this period", "Cancel"] { tab.click(target) }
  expect tab.texts(css(".conclusion b")) == ["€14,400.00", "€24,000.00"]
  for target in ["Reopen this period", "Reopen"] { tab.click(target) }
  expect tab.texts(css(".conclusion b")) == ["€14,040.00", "€23,400.00"]
  tab.click("Undo")
  expect tab.texts(css(".conclusion b")) == ["€14,400.00", "€24,000.00"]
}

test "an undivided grant can be submitted, which other tabs see and Undo takes back" {
  (first, second) = (open_with(small_books(), "/#statement"), open_tab("/#terms"))
  first.click("Mark as submitted")
  expect second.texts(css(".periods .badge")) == ["Submitted"]
  first.click("Undo")
  expect second.texts(css(".periods .badge")) == ["Open"]
}

test "agreeing to reopen drops nothing that another tab has submitted meanwhile" {
  (first, second) = (open_with(first_year_corrected(), "/#statement"), open_tab("/#statement"))
  show_period(first, 1)
  first.click("Reopen this period")
  if each(false, true) {
    show_period(second, 1)
    for target in ["Reopen this period", "Reopen"] { second.click(target) }
  }

  second.click("Mark as submitted")
  newer = second.stored(:unsent, "books")
  first.click("Reopen")
  expect first.stored(:unsent, "books") == newer
    and first.has_text(css(".toast"), "in the meantime")
}

test "with no open period, the page starts on the last, which alone can be reopened" {
  var books = first_year_submitted()
  submit_next(edit books)
  tab = open_with(books, "/#statement")
  expect period_standing(tab) == ["Claimed in Period 2", "€18,000.00", "Submitted"]
  expect tab.is_visible("Reopen this period")
  show_period(tab, 1)
  expect not tab.is_visible("Reopen this period")
}

test "the page says why a period can't be submitted out of order" {
  tab = open_with(ane_for_two_years(), "/#statement")
  show_period(tab, 2)
  tab.click("Mark as submitted")
  expect tab.has_text(css(".toast"), "an earlier one is still open") and tab.is_disabled("Undo")
}

test "the page says why a submitted period's dates can't change, but a later one's can" {
  tab = open_with(first_year_submitted(), "/#terms")
  match each(1, 2, 3) {
    1 => change_term(tab, "First day of the period", "2026-01-02")
    2 => tab.click("Remove the division after Dec 2026")
    else => divide_after(tab, "Jun 2026")
  }

  expect tab.screen().contains("A submitted period's dates are fixed")
  tab.press("escape")
  expect tab.is_disabled("Undo")
  change_term(tab, "Last day of the period", "2028-03-15")
  expect tab.texts(css(".periods strong"))[1] == "Period 2: 1 Jan 2027 – 15 Mar 2028"
}
