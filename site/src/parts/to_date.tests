import test_tabs { BrowserTab, css, open_tab }
import ../testing/example_books { submit_next, with_limits }
import ../testing/page_steps { open_with, show_period }
import ../testing/page_text { rows_of }

with test_tabs

fn to_date(tab: BrowserTab) -> List<Text> { rows_of(tab, "The grant to date", 8) }

test "the table has each period up to this one, with totals and what's left of each limit" {
  tab = open_with(with_limits(3000, 1000), each("/", "/#statement"))
  expect to_date(tab)[1..] == [
    "Total | €24,000.00 | €0.00 | €0.00 | €2,000.00 | €2,400.00 | €0.00 | €17,040.00",
    "Left of the limit | No limit | No limit | No limit | €1,000.00 | €0.00 |  | ",
  ]
  show_period(tab, 2)
  expect to_date(tab) == [
    "Period 1 | €24,000.00 | €0.00 | €0.00 | €2,000.00 | €2,400.00 | €0.00 | €17,040.00",
    "Period 2 | €18,000.00 | €0.00 | €0.00 | €1,000.00 | €1,000.00 | €0.00 | €12,000.00",
    "Total | €42,000.00 | €0.00 | €0.00 | €3,000.00 | €3,400.00 | €0.00 | €29,040.00",
    "Left of the limit | No limit | No limit | No limit | €0.00 | €800.00 |  | ",
  ]
}

test "a submitted period keeps its row, and what's left of a limit counts the adjustments" {
  var books = with_limits(3000, 1000)
  submit_next(edit books)
  books.remove(3)  // This is 2026's trip.
  expect to_date(open_with(books, each("/", "/#statement"))) == [
    "Period 1 | €24,000.00 | €0.00 | €0.00 | €2,000.00 | €2,400.00 | €0.00 | €17,040.00",
    "Period 2 | €18,000.00 | €0.00 | €0.00 | €2,000.00 | €1,000.00 | −€2,000.00 | €11,400.00",
    "Total | €42,000.00 | €0.00 | €0.00 | €4,000.00 | €3,400.00 | −€2,000.00 | €28,440.00",
    "Adjusted by | €0.00 | €0.00 | €0.00 | −€2,000.00 | €0.00 |  | ",
    "Left of the limit | No limit | No limit | No limit | €1,000.00 | €800.00 |  | ",
  ]
}

test "an undivided grant has no such table" {
  expect to_date(open_tab(each("/", "/#statement"))) == []
}

test "the screens of a divided and corrected grant fit a phone" {
  set_time_limit(120s)
  var books = with_limits(3000, 1000)
  submit_next(edit books)
  books.remove(2)
  tab = open_with(books, "/")
  tab.resize(390, 800)
  for screen in ["overview", "terms", "statement"] {
    tab.visit("/#{screen}")
    expect not tab.overflows_horizontally(css("html"))
  }
}
