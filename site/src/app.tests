// The sample's figures in the page tests were worked out separately, a day at a time, in fractions.
import json
import test_tabs { css, open_tab }
import ./testing/example_books { small_books }
import ./testing/page_steps { add_invoice, addresses, paste_at, type_in_cell }
import ./testing/page_text { needs_a_look, rows_of, totals }

with test_tabs

test "a first visit shows the sample's totals" {
  tab = open_tab("/")
  expect totals(tab) == ["€427,942.70", "€187,606.99", "€240,335.71", "€112,564.19"]
}

test "the example in README.md works as shown" {
  tab = open_tab("/")
  for target in ["Start your own", css("nav a[href='#terms']"), "Edit the terms"] {
    tab.click(target)
  }

  tab.type("First day of the period", "2026-01-01")
  tab.type("Last day of the period", "2026-12-31")
  for target in ["Save", "Other grants", "Add a grant"] { tab.click(target) }
  tab.type("Name", "Itsas")
  for target in ["Save", "Members", "Add a member"] { tab.click(target) }
  tab.type("Name", "Ane")
  for target in ["Save", "Hours on another grant", "Itsas"] { tab.click(target) }
  for i, text in ["3200", "1000", "150", "10", "100", "60"] { type_in_cell(tab, 3, i + 2, text) }
  add_invoice(tab, "Resin", "500")

  expect needs_a_look(tab) == ["Ane | Would be claimed twice | −€600.00"]
  expect totals(tab) == ["€4,700.00", "€2,900.00", "€1,800.00", "€1,740.00"]
  expect tab.texts(css(".ends li"))
    == ["Claimed €2,900.00", "Would be claimed twice €600.00", "Charged to other grants €1,200.00"]
  tab.click("Statement")
  expect rows_of(tab, "Costs", 4).last() == "Total | €4,700.00 | €1,800.00 | €2,900.00"
  expect tab.texts(css(".conclusion b")) == ["€1,740.00", "€2,400.00"]
  expect tab.texts(css(".notes li"))[2..]
    == ["Hourly cost: €4,200.00 ÷ 140 h = €30.00.", "80 h × €30.00 = €2,400.00."]
}

test "an unknown address shows the overview" {
  expect open_tab("/#nowhere/7").is_visible("Recyclable blades for tidal turbines")
}

test "every screen fits a phone" {
  set_time_limit(120s)
  tab = open_tab("/")
  tab.resize(390, 800)
  for fragment in addresses {
    tab.visit("/#{fragment}")
    expect not tab.overflows_horizontally(css("html"))
      and not tab.overflows_horizontally(css("nav"))
  }
}

test "a link opens its screen at the top, and Back returns" {
  tab = open_tab("/")
  tab.resize(1280, 600)
  tab.click("Laser scanner")
  expect tab.texts(css("h1")) == ["Laser scanner"] and tab.bounding_box(css("h1")).y > 0
  tab.back()
  expect tab.is_visible("Where every cent went")
}

test "the largest entries still add up to the cent" {
  tab = open_tab("/#members/6")
  paste_at(tab, 3, 2, "1000000000\t999999999.99\t744\t743.99\t744")
  tab.click("Overview")

  // This takes the place of Unai's €3,406.00 for March. He's now at the ceiling, for 1,110.72 h.
  expect totals(tab)[..3] == ["€2,000,424,536.69", "€201,826.32", "€2,000,222,710.37"]
}

test "clicking and typing at random breaks nothing" {
  set_time_limit(120s)
  open_tab("/#{each("overview", "members/4", "machines/8")}").run_random_steps(40)
}

test "a list can be reached when a file has given one of its records the id 0" {
  (id, screen, title) = each((2, "members", "Members"), (3, "machines", "Machines"))
  tab = open_tab("/#{screen}")
  tab.store(:unsent, "books", json.encode(small_books()).replace(`"id":` + "{id}", `"id":0`))
  expect tab.texts(css("h1")) == [title]
  tab.click(css("tbody a"))
  expect tab.address().ends_with("#{screen}/0") and tab.is_visible("From cost to claim")
}
