import test_tabs { BrowserTab, css, open_tab }
import ../testing/example_books { press_for_two_years }
import ../testing/page_steps { change_term, divide_after, open_with, show_period }
import ../testing/page_text { needs_a_look, total_claimed }

with test_tabs

const field = "Share for 1 Jan 2026 – 31 Dec 2026 in %"

fn enter(tab: BrowserTab, text: Str) {
  tab.type(field, text)
  tab.press("enter")
}

fn open_at_a_quarter() -> BrowserTab {
  tab = open_with(press_for_two_years(), "/#machines/2")
  enter(tab, "25")
  tab
}

test "a machine's own share counts in its period alone" {
  tab = open_at_a_quarter()
  expect total_claimed(tab) == "€3,000.00" and tab.is_visible("25% of that")
  tab.click("Machines")
  expect tab.texts(css("tbody small")) == ["36 months from 1 Jan 2025 · 25% for this project"]
  show_period(tab, 2)
  expect total_claimed(tab) == "€12,000.00"
}

test "a share of 0 isn't the same as blank, and one that's out of range changes nothing" {
  tab = open_at_a_quarter()
  for (text, amount) in [
    ("101", "€3,000.00"), ("lots", "€3,000.00"), ("0", "€0.00"), ("", "€12,000.00"),
  ] {
    enter(tab, text)
    expect total_claimed(tab) == amount
  }
}

test "a share outlasts changes to the machine and its charges, and a reload" {
  tab = open_at_a_quarter()
  for button in ["Edit", "Edit the charge of €18,000.00 to Itsas"] {
    tab.click(button)
    tab.click("Save")
  }

  tab.reload()
  expect total_claimed(tab) == "€3,000.00"
}

test "a share counts only while a period has its dates" {
  tab = open_at_a_quarter()
  divide_after(tab, "Jan 2026")
  tab.visit("/#machines/2")
  expect total_claimed(tab) == "€1,019.17"
  expect tab.has_text(
    css(".period-share"),
    "The 25% entered for 1 Jan 2026 – 31 Dec 2026 no longer counts.",
  )

  tab.click("Terms")
  for month in ["Jan", "Dec"] { tab.click("Remove the division after {month} 2026") }
  change_term(tab, "Last day of the period", "2026-12-31")
  tab.visit("/#machines/2")
  expect total_claimed(tab) == "€3,000.00" and tab.value(field) == "25.00"
}

test "a share that was typed for some days isn't saved for others, if another tab moves them" {
  (first, second) = (open_with(press_for_two_years(), "/#machines/2"), open_tab("/"))
  first.type(field, "25")
  divide_after(second, "Jan 2026")
  first.press("enter")
  first.click("Overview")
  expect total_claimed(second) == "€1,019.17"
}

// No other grant has had any of the press, and each year has a share of 25%.
fn open_with_two_shares() -> BrowserTab {
  var books = press_for_two_years()
  books.set_charges(2, [])
  for period in books.periods() { books.set_share(2, period.days, 25) }
  open_with(books, "/")
}

fn claim_and_checks(tab: BrowserTab) -> (Text, List<Text>) {
  (total_claimed(tab), needs_a_look(tab))
}

test "shares that stop counting when a division is removed are listed until one is entered" {
  tab = open_with_two_shares()
  for number in 1..=2 {
    show_period(tab, number)
    expect claim_and_checks(tab) == ("€3,000.00", [])
  }

  for target in ["Terms", "Remove the division after Dec 2026"] { tab.click(target) }
  notice = "The 25% entered for 1 Jan 2026 – 31 Dec 2026 no longer counts. The 25% entered for 1 Jan 2027 – 31 Dec 2027 no longer counts. This period has the usual share of 100%"
  expect claim_and_checks(tab) == ("€24,000.00", ["Press | {notice}"])
  tab.click("Press")
  expect tab.has_text(css(".period-share"), notice)

  for (text, amount) in [("25", "€6,000.00"), ("100", "€24,000.00"), ("", "€24,000.00")] {
    tab.visit("/#machines/2")
    tab.type("Share for 1 Jan 2026 – 31 Dec 2027 in %", text)
    tab.press("enter")
    expect tab.has_text(css(".period-share"), "no longer counts") == text.is_empty()
    expect total_claimed(tab) == amount and needs_a_look(tab).size == Int(text.is_empty())
  }
}

test "a share that stops counting when the last day moves is listed for that period alone" {
  tab = open_with_two_shares()
  change_term(tab, "Last day of the period", "2028-03-15")
  expect claim_and_checks(tab) == ("€3,000.00", [])
  show_period(tab, 2)
  expect claim_and_checks(tab)
    == (
      "€12,000.00",
      [
        "Press | The 25% entered for 1 Jan 2027 – 31 Dec 2027 no longer counts. This period has the usual share of 100%",
      ],
    )
  tab.click("Undo")
  expect claim_and_checks(tab) == ("€3,000.00", [])
}
