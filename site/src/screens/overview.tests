import json
import test_tabs { BrowserTab, css, open_tab }
import ../testing/example_books { ane_alone, small_books, year_with_one_timesheet }
import ../testing/page_steps { open_with, type_in_cell }
import ../testing/page_text { rows_of }

with test_tabs

test "the diagram labels each category and each fate with its amount" {
  tab = open_tab("/")
  expect tab.texts(css(".sources li")) == [
    "Personnel €264,882.00",
    "Equipment €121,200.00",
    "Materials €13,100.50",
    "Travel €4,760.20",
    "Subcontracting €24,000.00",
  ]
  expect tab.texts(css(".ends li")) == [
    "Claimed €187,606.99",
    "Would be claimed twice €6,401.73",
    "Above the hourly ceiling €3,543.34",
    "Over a category limit €894.80",
    "Charged to other grants €51,917.53",
    "Not used on this project €40,476.59",
    "Outside the grant period €137,054.97",
    "Rounded down €46.75",
  ]
}

test "pointing at a cause picks out its ribbons, and a click lists its amounts" {
  tab = open_tab("/")
  tab.hover("Would be claimed twice €6,401.73")
  expect tab.count(css(".flow-diagram path:not(.faded)")) == 3
  tab.click("Would be claimed twice €6,401.73")
  expect tab.texts(css(".headline")) == ["€6,401.73 of €240,335.71"]
}

test "each category is set against the lower of its limits" {
  expect open_tab("/").texts(css(".limits span")) == [
    "€142,655.88, no limit",
    "€10,209.09 of €28,531.17",
    "€11,785.50 of €15,000.00",
    "€3,000.00 of €3,000.00, €894.80 over",
    "€19,956.52 of €21,398.38",
  ]
}

test "the cuts are listed largest first, then the hours not worked, and last the estimates" {
  tab = open_tab("/")
  expect tab.texts(css(".checks b")) == [
    "−€3,543.34", "−€2,059.69", "−€1,768.52", "−€1,315.00", "−€1,258.52", "−€622.79", "−€272.01",
  ]
  estimate = "Project hours in Feb 2026 are an estimate"
  expect tab.texts(css(".checks small"))[7..]
    == ["33 h not worked in Oct 2026", estimate, estimate, estimate, estimate, estimate]
  tab.click(css(".checks li:nth-child(8) a"))
  expect tab.texts(css("h1")) == ["Nerea Urrutia"]
}

test "a month that's half filled in is pointed out" {
  tab = open_tab("/#members/6")
  for (month, column) in [(3, 4), (3, 6), (5, 2), (5, 3)] { type_in_cell(tab, month, column, "0") }
  expect tab.texts(css(".timesheet .badge"))[1..] == ["Pay but no hours", "Hours but no pay"]
  tab.click("Overview")
  expect tab.texts(css(".checks small", text: "No hours entered")).size == 1
  expect tab.texts(css(".checks b"))[1] == "−€3,406.00"
  expect tab.texts(css(".checks small"))[9] == "Hours but no pay in May 2026"
}

test "pay with no hours is listed once for the member, and its months are named" {
  tab = open_with(ane_alone("2026-12-31", year_with_one_timesheet()), "/")
  expect tab.texts(css(".checks :is(a, small, b)")) == ["Ane", "No hours entered", "−€33,000.00"]
  expect tab.texts(css(".ends li")) == ["Claimed €3,000.00", "No hours entered €33,000.00"]

  months = "Feb 2026, Mar 2026, Apr 2026, May 2026, Jun 2026, Jul 2026, Aug 2026, Sep 2026, Oct 2026, Nov 2026, and Dec 2026"
  tab.click("No hours entered €33,000.00")
  expect tab.texts(css("tbody td:nth-child(4)")) == ["Pay for {months}, with no hours scheduled."]
  tab.click("Ane")
  expect tab.texts(css(".stats dd"))[..2] == ["€20.00", "€3,000.00 ÷ 150 h worked in the period"]
  tab.click("Statement")
  expect rows_of(tab, "Causes", 2)
    == ["No hours entered | €33,000.00", "Total disallowed | €33,000.00"]
  expect tab.texts(css(".notes li")) == [
    "No hours were entered for {months}, so €33,000.00 of pay and contributions isn't claimed.",
    "Hourly cost: €3,000.00 ÷ 150 h = €20.00.",
    "150 h × €20.00 = €3,000.00.",
  ]
}

fn sizes(tab: BrowserTab, bar: Str) -> List<Text> {
  List.filled_by(
    tab.count(css("{bar} i")),
    i => tab.attribute(css("{bar} i:nth-child({i + 1})"), "style") else "",
  )
}

test "each bar's parts are in proportion to their cents" {
  tab = open_tab("/")
  expect sizes(tab, ".limits li:nth-child(4)")
    == ["flex-grow: 300000;", "flex-grow: 89480;", "flex-grow: 0;"]
  tab.click("Recyclable resin")
  expect sizes(tab, ".bar") == ["flex-grow: 394500;", "flex-grow: 131500;"]
}

test "a ribbon runs from its category's bar to its fate's" {
  tab = open_tab("/")
  tab.store(:unsent, "books", json.encode(small_books()))
  tab.reload()

  // Personnel's bar begins 11.72 down and the claim's 3 down, and 2,400 of 15,150 is 47.52 of 300.
  expect tab.attribute(css(".flow-diagram path:first-of-type"), "d")
    == "M0 11.72C50 11.72 50 3.00 100 3.00V50.52C50 50.52 50 59.25 0 59.25Z"
}
