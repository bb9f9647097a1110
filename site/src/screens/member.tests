import test_tabs { BrowserTab, css, open_tab }
import ../rules/members as entries
import ../rules/terms { Terms }
import ../rules/units { MonthHours }
import ../testing/dates { day, month_of }
import ../testing/example_books { ane_alone, ane_for_a_year, june }
import ../testing/page_steps {
  begin_typing, cell_at, change_term, open_file, open_with, paste_at, type_in_cell,
}
import ../testing/page_text { explained, needs_a_look, total_claimed }

with test_tabs

const june_field = "Project hours within 1 Jun 2026 – 15 Jun 2026"

fn open_june(project: MonthHours, elsewhere: MonthHours = 0) -> BrowserTab {
  open_with(ane_alone("2026-06-15", [june(project, elsewhere)]), "/#members/2")
}

fn enter(tab: BrowserTab, text: Str) {
  tab.type(june_field, text)
  tab.press("enter")
}

fn hours_and_claim(tab: BrowserTab) -> List<Text> { tab.texts(css(".stats dd:first-of-type"))[1..] }

test "hours that all came after the grant had ended aren't claimed" {
  tab = open_june(60)
  expect hours_and_claim(tab) == ["30 h", "€600.00"]
  enter(tab, "0")
  expect hours_and_claim(tab) == ["0 h", "€0.00"]
}

fn deductions(tab: BrowserTab) -> List<Text> {
  tab.texts(css(".breakdown div:not(.total) :is(.fate, dd)")).chunks(2).map(pair => pair.join(" "))
}

const outside = "Outside the grant period −€1,500.00"

test "0 isn't the same as blank, and each entry can be undone" {
  tab = open_june(60)
  enter(tab, "0")
  expect tab.value(june_field) == "0.00"
  expect deductions(tab) == ["Not used on this project −€1,500.00", outside]
  enter(tab, "60")
  expect hours_and_claim(tab) == ["60 h", "€1,200.00"]
  expect deductions(tab) == ["Not used on this project −€300.00", outside]
  enter(tab, "")
  expect hours_and_claim(tab) == ["30 h", "€600.00"]
  tab.click("Undo")
  expect (tab.value(june_field), hours_and_claim(tab)[1]) == ("60.00", "€1,200.00")
  tab.click("Undo")
  expect (tab.value(june_field), hours_and_claim(tab)[1]) == ("0.00", "€0.00")
  tab.click("Undo")
  expect tab.value(june_field) == "" and tab.is_disabled("Undo")
}

test "anything but 0 to the month's project hours is refused" {
  tab = open_june(60)
  enter(tab, "12,5")
  for text in ["61", "60.01", "-1", "745", "lots", "1.234"] {
    enter(tab, text)
    expect (tab.value(june_field), hours_and_claim(tab)[1]) == ("12.50", "€250.00")
  }

  expect tab.has_text(css(".toasts"), "This project has 60 h in Jun 2026.")
}

test "another grant's hours give way to the entry until the month is full" {
  tab = open_june(60, elsewhere: 80)
  enter(tab, "60")
  expect hours_and_claim(tab) == ["60 h", "€1,200.00"]
  expect deductions(tab) == ["Charged to other grants −€300.00", outside]
  type_in_cell(tab, 6, 7, "100")
  expect hours_and_claim(tab) == ["50 h", "€1,000.00"]
  expect deductions(tab)
    == ["Would be claimed twice −€200.00", "Charged to other grants −€300.00", outside]
}

test "entered hours that don't fit are declared, and lower project hours count instead" {
  tab = open_june(100)
  enter(tab, "90")
  expect hours_and_claim(tab) == ["75 h", "€1,500.00"]
  expect tab.has_text(css(".part-months"), "75 h are claimed. A further 15 h don't fit")
  tab.click("Declaration")
  expect tab.texts(css(".notes li"))[0].starts_with("A further 15 h on the timesheet")
  tab.back()
  type_in_cell(tab, 6, 6, "50")
  expect hours_and_claim(tab) == ["50 h", "€1,000.00"]
  expect tab.texts(css(".part-months small"))
    == ["Of the month's 50 h, 50 h are claimed. The entry counts as 50 h."]
}

fn show_ane_until(tab: BrowserTab, last_day: Str) {
  change_term(tab, "Last day of the period", last_day)
  tab.visit("/#members/2")
}

test "an entry outlasts a reload and a saved copy, but counts only for its own days" {
  first = open_june(60)
  enter(first, "60")
  first.reload()
  expect hours_and_claim(first) == ["60 h", "€1,200.00"]
  first.click("Files")
  first.click("Save a copy")
  tab = open_tab("/", browser: "colleague")
  open_file(tab, "copy.json", first.downloads()[0].text())
  tab.visit("/#members/2")
  expect hours_and_claim(tab) == ["60 h", "€1,200.00"]

  show_ane_until(tab, "2026-06-20")
  expect hours_and_claim(tab) == ["40 h", "€800.00"]
  expect tab.value("Project hours within 1 Jun 2026 – 20 Jun 2026") == ""
  expect tab.has_text(
    css(".part-months"),
    "The 60 h entered for 1 Jun 2026 – 15 Jun 2026 no longer count.",
  )
  show_ane_until(tab, "2026-06-30")
  expect hours_and_claim(tab) == ["60 h", "€1,200.00"] and tab.count(css(".part-months input")) == 0
  show_ane_until(tab, "2026-06-15")
  expect tab.value(june_field) == "60.00"
}

test "a pasted block fills the grid's columns, and leaves the entry alone" {
  tab = open_june(60, elsewhere: 10)
  enter(tab, "20")
  paste_at(tab, 5, 2, "3000\t\t150\t\t5\t7\n3000\t\t150\t\t70\t8")
  expect tab.texts(cell_at(6, 7)) == ["8.00"] and tab.value(june_field) == "20.00"
  expect hours_and_claim(tab) == ["25 h", "€500.00"]
}

test "an entry and another tab's change to its month both stand" {
  (first, second) = (open_june(60), open_tab("/#members/2"))
  first.type(june_field, "50")
  type_in_cell(second, 6, 2, "6000")
  first.press("enter")
  expect hours_and_claim(second) == ["50 h", "€2,000.00"] and second.value(june_field) == "50.00"

  begin_typing(second, 6, 2, "3000")
  enter(first, "40")
  second.press("enter")
  expect hours_and_claim(first) == ["40 h", "€800.00"]
}

test "an entry is refused if another tab has since lowered the month's project hours" {
  (first, second) = (open_june(60), open_tab("/#members/2"))
  first.type(june_field, "60")
  type_in_cell(second, 6, 6, "50")
  first.press("enter")
  expect first.has_text(css(".toast"), "This project has 50 h in Jun 2026.")
  expect hours_and_claim(second) == ["25 h", "€500.00"]
}

test "hours that were typed for some days aren't saved for others, if another tab moves them" {
  (first, second) = (open_june(60), open_tab("/"))
  first.type(june_field, "60")
  show_ane_until(second, "2026-06-20")
  first.press("enter")
  first.click("Overview")
  expect hours_and_claim(second) == ["40 h", "€800.00"]
}

test "a period's first and last months each have their own entry" {
  var april = june(60)
  april.month = month_of("2026-04")
  var books = ane_alone("2026-06-15", [june(60), april])
  books.set_terms(Terms { ..books.terms, first_day: day("2026-04-21") })
  tab = open_with(books, "/#members/2")
  enter(tab, "7")
  tab.type("Project hours within 21 Apr 2026 – 30 Apr 2026", "45")
  tab.press("enter")
  expect hours_and_claim(tab) == ["52 h", "€1,040.00"]
}

// Returns the screens that call something an estimate.
fn estimates(tab: BrowserTab) -> List<Text> {
  var found = List<Text>()
  for screen in ["overview", "statement", "members/2"] {
    tab.visit("/#{screen}")
    if tab.screen().lower_ascii().contains("estimate") { found.push(screen) }
  }

  found
}

test "a part month is called an estimate unless an entry counts" {
  tab = open_june(60)
  everywhere: List<Text> = ["overview", "statement", "members/2"]
  expect estimates(tab) == everywhere
  expect tab.texts(css(".timesheet .badge")) == ["Estimate by days"]
  for text in ["0", "60"] {
    enter(tab, text)
    expect estimates(tab) == []
  }

  expect tab.texts(cell_at(6, 9)) == ["15 of 30 days count"]
  show_ane_until(tab, "2026-06-20")
  expect estimates(tab) == everywhere
  show_ane_until(tab, "2026-06-30")
  expect estimates(tab) == []
}

test "a part month with no project hours needs no entry" { expect estimates(open_june(0)) == [] }

test "an estimate isn't hidden by the month's other problems, or by other months' slips" {
  var sheets: List<entries.Timesheet> = [june(160, elsewhere: 10)]
  for month in ["2026-01", "2026-02", "2026-03"] {
    sheets.push(entries.Timesheet { month: month_of(month), scheduled: 150 })
  }

  tab = open_with(ane_alone("2026-06-15", sheets), "/#members/2")
  expect tab.texts(cell_at(6, 10)) == ["5 h booked twice, 10 h not worked, Estimate by days"]
  paste_at(tab, 6, 4, "743.99\t100.01\t744\t643.98")
  expect tab.has_text(cell_at(6, 10), "321.99 h booked twice, 100.02 h not worked, Estimate")
  for width in [1280, 390] {
    tab.resize(width, 900)
    expect not tab.overflows_horizontally(css(".timesheet tr[aria-rowindex] > *"))
  }

  tab.visit("/#overview")
  expect tab.texts(css(".checks small"))[1..] == [
    "Hours but no pay in Jan 2026, and 3 more months",
    "372 h in Jun 2026 didn't fit in the hours worked",
    "Project hours in Jun 2026 are an estimate",
  ]
}

test "a member who's absent all year claims nothing, and doesn't need a look" {
  tab = open_with(ane_for_a_year(project: 0), "/#members/2")
  paste_at(tab, 1, 5, "150\n".repeat(12))
  expect total_claimed(tab) == "€0.00"
  expect explained(tab)
    == ["Not used on this project | No hours were worked in the grant period. | −€36,000.00"]
  expect needs_a_look(tab) == []
}
