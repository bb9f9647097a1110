// The sample's figures in the page tests were worked out separately, a day at a time, in fractions.
import test_tabs { css, open_tab }

with test_tabs

test "a first visit shows the sample's totals" {
  tab = open_tab("/")
  expect tab.texts(css(".equation dd"))
    == ["€427,942.70", "€187,606.99", "€240,335.71", "€112,564.19"]
}

test "an unknown address shows the overview" {
  expect open_tab("/#nowhere/7").is_visible("Recyclable blades for tidal turbines")
}
