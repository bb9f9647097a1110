import test_tabs { css, open_tab }
import ../testing/page_text { breakdown }

with test_tabs

test "the timeline puts each span on the scale of whole years" {
  tab = open_tab("/#machines/8")
  expect tab.texts(css(".years small")) == ["2024", "2025", "2026", "2027", "2028", "2029"]

  // Those years have 2,192 days. Olatu's charge begins after 366 of them, and covers 730.
  style = tab.attribute(css(".span[data-fate=other_grants]"), "style") else ""
  expect style.contains("left: 16.69") and style.contains("width: 33.30")
}

test "a charge takes its amount out of the claim, until it's removed" {
  tab = open_tab("/#expenses/11")
  tab.click("Record a charge")
  tab.type("Grant", "Olatu")
  tab.type("Amount in €", "7840.51")
  tab.type("First day covered", "2026-03-12")
  tab.type("Last day covered", "2026-03-12")
  tab.click("Save")
  expect tab.has_text(css("dialog"), "more than the price of €7,840.50")
  tab.type("Amount in €", "840.50")
  tab.click("Save")
  expect breakdown(tab) == ["€7,840.50", "−€840.50", "€7,000.00"]
  tab.click("Edit the charge of €840.50 to Olatu")
  tab.click("Remove this charge")
  expect breakdown(tab) == ["€7,840.50", "€7,840.50"]
}

test "changing a charge replaces it" {
  tab = open_tab("/#expenses/12")
  tab.click("Edit the charge of €1,315.00 to Birzikla")
  tab.type("Amount in €", "260")
  tab.click("Save")
  expect breakdown(tab) == ["€5,260.00", "−€260.00", "€5,000.00"]
}

test "a charge that another tab has removed isn't saved over" {
  (first, second) = (open_tab("/#expenses/12"), open_tab("/#expenses/12"))
  first.click("Edit the charge of €1,315.00 to Birzikla")
  second.click("Edit the charge of €1,315.00 to Birzikla")
  second.click("Remove this charge")
  first.type("Amount in €", "260")
  first.click("Save")
  expect first.has_text(css("dialog"), "in the meantime")
  expect breakdown(second) == ["€5,260.00", "€5,260.00"]
}
