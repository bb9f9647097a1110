import test_tabs { css }
import ../testing/example_books { ane_for_two_years, press_for_two_years, with_limits }
import ../testing/page_steps { divide_after, open_with, show_period }
import ../testing/page_text { breakdown, rows_of, totals }

with test_tabs

test "the screens show the period that's chosen" {
  tab = open_with(ane_for_two_years(), "/")
  expect totals(tab) == ["€90,000.00", "€24,000.00", "€66,000.00", "€14,400.00"]
  expect tab.texts(css(".ends li")) == [
    "Claimed €24,000.00",
    "Not used on this project €12,000.00",
    "In another reporting period €54,000.00",
  ]
  expect tab.count(css(".checks li")) == 0
  tab.click("Members")
  expect tab.texts(css("tbody small")) == ["1,200 h at €20.00"]

  show_period(tab, 2)
  tab.click("Ane")
  expect tab.texts(css(".stats dd:first-of-type")) == ["€30.00", "600 h", "€18,000.00"]
  expect tab.texts(css(".breakdown small")).last() == "Pay for 12 whole months."
  expect tab.texts(css(".running-total > *")) == ["Claimed in Period 2", "€18,000.00"]
  tab.click("Overview")
  expect totals(tab) == ["€90,000.00", "€18,000.00", "€72,000.00", "€10,800.00"]
}

test "the choice follows its days as divisions come and go" {
  tab = open_with(ane_for_two_years(), "/")
  show_period(tab, 2)
  divide_after(tab, "Jun 2026")
  expect tab.texts(css(".running-total > *")) == ["Claimed in Period 3", "€18,000.00"]
  for month in ["Jun", "Dec"] { tab.click("Remove the division after {month} 2026") }
  expect tab.texts(css(".running-total > *")) == ["Claimed so far", "€45,000.00"]
  tab.click("Members")
  expect tab.texts(css("tbody small")) == ["1,800 h at €25.00"]
}

test "printed pages and file names say which period they're for" {
  tab = open_with(ane_for_two_years(), "/#statement")
  expect tab.count(css(".particulars dd", text: "Period 1: 1 Jan 2026 – 31 Dec 2026")) == 2
  rows = rows_of(tab, "Hours of Ane", 5)
  expect rows[..12].all(row => row.contains(" 2026 | "))
  expect rows[12..] == ["Total hours | 1,800.00 | 0.00 | 600.00 | 1,200.00"]
  tab.click("Download CSV")
  show_period(tab, 2)
  tab.click("CSV for Spanish or Basque")
  expect tab.downloads().map(file => file.name) == [
    "cost-statement-period-1-2026-01-01-to-2026-12-31.csv",
    "cost-statement-period-2-2027-01-01-to-2027-12-31-semicolons.csv",
  ]
}

test "a machine's reasons tell earlier periods from other grants" {
  tab = open_with(press_for_two_years(), "/#machines/2")
  show_period(tab, 2)
  expect breakdown(tab) == ["€36,000.00", "−€6,000.00", "−€12,000.00", "−€12,000.00", "€6,000.00"]
  expect tab.texts(css(".breakdown small")) == [
    "Of its €36,000.00 price, other grants have been charged €18,000.00 and earlier periods claim €12,000.00. That leaves €6,000.00 of this project's €12,000.00.",
    "365 of its 1,095 days are within the grant but not this period.",
    "365 of its 1,095 days are outside the grant period.",
  ]
}

test "a limit says what earlier periods left of it" {
  tab = open_with(with_limits(1000, 4000), "/")
  show_period(tab, 2)
  expect tab.texts(css(".limits span"))[3]
    == "€1,000.00 of €1,000.00 left by earlier periods, €1,000.00 over"
  tab.click("travel 2027-05-01")
  expect tab.texts(css(".breakdown small")) == [
    "Travel came to €2,000.00, and its limit is €3,000.00, of which earlier periods left €1,000.00.",
  ]
  show_period(tab, 1)
  expect tab.texts(css(".breakdown small"))
    == ["It falls on 1 May 2027, within the grant but not this period."]
}
