import test_tabs { css, open_tab }
import ../testing/page_text { totals }

with test_tabs

test "the clauses give the figures that are applied" {
  tab = open_tab("/#terms")
  expect tab.texts(css(".clauses b")) == ["16 Feb 2026 – 31 Dec 2026", "€42.00 an hour", "60%"]
  expect tab.texts(css(".clauses dd")) == [
    "No limit",
    "20% of the personnel claimed",
    "€15,000.00",
    "€3,000.00",
    "€25,000.00, or 15% of the personnel claimed if that's less",
  ]
}

test "lifting the ceiling and the travel limit adds what they had cut" {
  tab = open_tab("/#terms")
  tab.click("Edit the terms")
  tab.type("Hourly ceiling in €", "")
  tab.type("Travel budget", "")
  tab.type("Funding rate in %", "50")
  tab.click("Save")
  tab.click("Overview")

  // The claim gains €3,543.34 and €894.80.
  expect totals(tab) == ["€427,942.70", "€192,045.13", "€235,897.57", "€96,022.56"]
}

test "each limit's field holds its own category" {
  tab = open_tab("/#terms")
  tab.click("Edit the terms")
  tab.type("Personnel budget", "100000")
  tab.type("Equipment budget", "9000")
  tab.type("Materials as % of personnel", "8")
  tab.click("Save")
  tab.click("Overview")
  expect tab.texts(css(".limits span")) == [
    "€100,000.00 of €100,000.00, €42,655.88 over",
    "€9,000.00 of €9,000.00, €1,209.09 over",
    "€8,000.00 of €8,000.00, €3,785.50 over",
    "€3,000.00 of €3,000.00, €894.80 over",
    "€15,000.00 of €15,000.00, €4,956.52 over",
  ]
}

test "a period can't end before it begins, and one that has none of the costs claims nothing" {
  tab = open_tab("/#terms")
  tab.click("Edit the terms")
  tab.type("First day of the period", "2031-01-01")
  tab.click("Save")
  expect tab.has_text(css("dialog"), "The grant period can't end before it begins.")
  tab.type("Last day of the period", "2031-12-31")
  tab.click("Save")
  tab.click("Overview")
  expect tab.texts(css(".ends li")) == ["Outside the grant period €427,942.70"]
}

test "the clause on hourly cost mentions contract hours" {
  expect open_tab("/#terms")
    .texts(css(".clauses > li"))[2]
    .contains("If a member has contract hours a year, their pay is divided by those instead")
}
