import csv
import test_tabs { css, open_tab }
import ../testing/example_books { ane_alone, year_with_one_timesheet }
import ../testing/page_steps { open_with }
import ../testing/page_text { rows_of }

with test_tabs

test "the statement has each category's lines, its totals and its causes" {
  tab = open_tab("/#statement")
  rows = rows_of(tab, "Costs", 4)
  expect rows.size == 20
  expect rows[..2] == [
    "Personnel | €264,882.00 | €122,226.12 | €142,655.88",
    "Maite Etxeberria | €73,098.00 | €39,198.12 | €33,899.88",
  ]
  expect rows[13..] == [
    "Travel | €4,760.20 | €1,760.20 | €3,000.00",
    "Supplier visit, Nantes | €865.40 | €865.40 | €0.00",
    "Sea trials, Orkney | €2,710.80 | €622.79 | €2,088.01",
    "Conference, Lisbon | €1,184.00 | €272.01 | €911.99",
    "Subcontracting | €24,000.00 | €4,043.48 | €19,956.52",
    "Fatigue testing | €24,000.00 | €4,043.48 | €19,956.52",
    "Total | €427,942.70 | €240,335.71 | €187,606.99",
  ]
  causes = rows_of(tab, "Causes", 2)
  expect (causes.size, causes[0], causes[7])
    == (8, "Would be claimed twice | €6,401.73", "Total disallowed | €240,335.71")
  expect tab.texts(css(".conclusion b"))
    == ["€112,564.19", "€33,899.88", "€27,351.98", "€33,230.49", "€32,430.91", "€15,742.62"]
}

test "a declaration has only the hours that fit, and shows its sums" {
  tab = open_tab("/#members/4")
  tab.click("Declaration")
  expect tab.texts(css(".paper h2")) == ["Declaration of Iñaki Goikoetxea"]
  rows = rows_of(tab, "Hours of Iñaki Goikoetxea", 5)
  expect rows.size == 12
  expect rows[0] == "Feb 2026, 13 of 28 days | 65.00 | 27.85 | 4.65 | 32.50"
  expect rows[3] == "May 2026 | 140.00 | 60.00 | 0.00 | 80.00"
  expect rows[11] == "Total hours | 1,374.00 | 517.85 | 72.65 | 783.50"
  expect tab.has_text(css(".declaration"), "declare that I worked 783.5 h on this project")
  expect tab.texts(css(".notes li")) == [
    "Other grants: Olatu and Birzikla.",
    "A further 59 h on the timesheet didn't fit in the hours worked, and aren't claimed.",
    "Project hours in Feb 2026 are an estimate, counted by the days within the grant period.",
    "Hourly cost: €47,978.75 ÷ 1,374 h = €34.91.",
    "783.5 h × €34.91 = €27,351.98.",
  ]
}

test "a declaration shows the ceiling, and its share of a limit on personnel" {
  tab = open_tab("/#terms")
  tab.click("Edit the terms")
  tab.type("Personnel budget", "71327.94")  // This is half of what the members come to.
  tab.click("Save")
  tab.click("Statement")
  tab.type("Pages", "Maite Etxeberria")
  expect tab.texts(css(".notes li"))[3..] == [
    "807.14 h × €42.00 = €33,899.88, at the funder's ceiling.",
    "The limit on personnel takes off €16,949.94.",
  ]
  expect tab.texts(css(".conclusion b")) == ["€16,949.94"]
}

test "the CSV file has every line, with a column for each cause" {
  tab = open_tab("/#statement")
  tab.click("Download CSV")
  rows = csv.rows(tab.downloads()[0].text(), ',').map(cells => cells.join("|"))
  expect rows.size == 16
  expect rows[0].contains(
    "Disallowed|Would be claimed twice|Above the hourly ceiling|Over a category limit|No hours entered|Charged to"
  )
  expect rows[0].ends_with("|In another reporting period|Outside the grant period|Rounded down")
  expect rows[2]
    == "Personnel|Iñaki Goikoetxea|55020.00|27351.98|27668.02|2059.69|0.00|0.00|0.00|16018.45|2536.21|0.00|7041.25|12.42"
  expect rows[15]
    == "Total||427942.70|187606.99|240335.71|6401.73|3543.34|894.80|0.00|51917.53|40476.59|0.00|137054.97|46.75"
}

test "the second CSV file has the same rows, with semicolons and decimal commas" {
  tab = open_with(ane_alone("2026-12-31", year_with_one_timesheet()), "/#statement")
  tab.click("Download CSV")
  tab.click("CSV for Spanish or Basque")
  (first, second) = (tab.downloads()[0].text(), tab.downloads()[1].text())
  expect second.lines()[1]
    == "Personnel;Ane;36000,00;3000,00;33000,00;0,00;0,00;0,00;33000,00;0,00;0,00;0,00;0,00;0,00"
  expect tab.downloads().map(file => file.name)
    == ["cost-statement.csv", "cost-statement-semicolons.csv"]
  expect second == first.replace(",", ";").replace(".", ",")
}

test "a declaration leaves out the hours that were recorded during an absence" {
  tab = open_tab("/#statement/5")
  expect rows_of(tab, "Hours of Nerea Urrutia", 5)[8] == "Oct 2026 | 77.00 | 0.00 | 0.00 | 77.00"
  expect tab.texts(css(".notes li"))[1].starts_with("A further 33 h on the timesheet")
}
