import random
import test_tabs { BrowserTab, css, open_tab }
import ./rules/books { Books, read }
import ./testing/dates { month_of }
import ./testing/example_books { ane_for_a_year, ane_on_contract, press_for_two_years }
import ./testing/page_steps { addresses, divide_after, open_with, show_period, type_in_cell }
import ./testing/page_text { period_standing }

with test_tabs

fn is_warned(tab: BrowserTab) -> Bool {
  tab.texts(css("[role=alert]")).any(text => text.contains("These books aren't saved."))
}

fn set_hours(tab: BrowserTab, month: Int, hours: Str) {
  for target in ["Members", "Ane"] { tab.click(target) }
  type_in_cell(tab, month, 6, hours)
}

fn dismiss_all(tab: BrowserTab) {
  while tab.is_visible("Dismiss") { tab.click("Dismiss") }
}

fn last_copy(tab: BrowserTab) -> Books {
  read(tab.downloads().reversed()[0].text()) else panic("the copy isn't sound")
}

// Two edits and the first half year's submission are made while the storage is full.
fn open_with_unsaved_work() -> BrowserTab {
  var books = ane_for_a_year()
  books.divide_after(month_of("2026-06"))
  tab = open_with(books, "/")
  tab.set_storage_full(true)
  for month in 1..=2 {
    set_hours(tab, month, "90")
    dismiss_all(tab)
  }

  for target in ["Statement", "Mark as submitted"] { tab.click(target) }
  tab
}

test "while the storage is full, the page says so, and offers a copy that has all the work" {
  tab = open_with_unsaved_work()
  expect period_standing(tab) == ["Claimed in Period 1", "€11,600.00", "Submitted"]
  expect is_warned(tab) and not tab.screen().contains("kept")
  tab.click("Save a copy")
  expect last_copy(tab).members[0].sheets.sum(sheet => sheet.project) == 1180
  expect last_copy(tab).submitted.map(it => it.report.statement.total.claimed) == [11_600]

  tab.click("Reopen this period")
  expect is_warned(tab) and not tab.screen().contains("kept")
  for target in ["Cancel", "Files"] { tab.click(target) }
  expect not tab.screen().contains("kept")
  tab.reload()
  expect tab.browser_messages() == ["Leave site?"]
}

test "the warning is in view on every screen, however far it's scrolled, but isn't printed" {
  set_time_limit(120s)
  tab = open_with_unsaved_work()
  for width in [1280, 700, 390] {
    tab.resize(width, 700)
    for fragment in addresses + ["members/2"] {
      tab.visit("/#{fragment}")
      tab.scroll_by(css("h1"), 0, 5000)
      box = tab.bounding_box(css(".unsaved"))
      expect is_warned(tab) and 0 <= box.y <= 700 - box.height
      expect not box.overlaps(tab.bounding_box(css(".shell > header")))
      expect not tab.overflows_horizontally(css("html"))
      tab.click("Save a copy")
    }
  }

  tab.visit("/#statement")
  tab.set_printing(true)
  expect not is_warned(tab) and tab.count(css(".paper")) == 2
}

test "once there's room, the next change saves all the work, and the warning goes" {
  tab = open_with_unsaved_work()
  expect is_warned(tab)
  tab.set_storage_full(false)
  set_hours(tab, 7, "90")
  expect not is_warned(tab)
  tab.reload()
  expect tab.browser_messages() == []
  expect period_standing(tab) == ["Claimed in Period 2", "€11,800.00", "Open"]
  tab.click("Statement")
  tab.click("Mark as submitted")
  expect tab.has_text(css(".toast"), "now kept as they are")
  show_period(tab, 1)
  expect period_standing(tab) == ["Claimed in Period 1", "€11,600.00", "Submitted"]
}

test "Undo in a tab that couldn't save doesn't erase what another tab has saved since" {
  (first, second) = (open_with(ane_on_contract(), "/"), open_tab("/"))
  first.set_storage_full(true)
  for month in 1..=2 { set_hours(first, month, "90") }
  first.set_storage_full(false)
  set_hours(second, 3, "50")
  theirs = second.stored(:unsent, "books")
  for target in ["Undo", "Redo"] {
    first.click(target)
    expect first.stored(:unsent, "books") == theirs and is_warned(first) and not is_warned(second)
  }
}

type Step = enter | refused | submit | undo | redo | fill | make_room | reload

fn carry_out(step: Step, tab: BrowserTab, share: Int) {
  match step {
    :enter => {
      tab.visit("/#machines/2")
      tab.type(css(".period-share input"), "{share}")
      tab.press("enter")
    }
    :refused => divide_after(tab, "Dec 2027")
    :submit => {
      tab.click("Statement")
      if tab.is_visible("Mark as submitted") { tab.click("Mark as submitted") }
    }
    :undo => if tab.is_enabled("Undo") { tab.click("Undo") }
    :redo => if tab.is_enabled("Redo") { tab.click("Redo") }
    :fill => tab.set_storage_full(true)
    :make_room => tab.set_storage_full(false)
    :reload => {
      asked = tab.browser_messages().size + Int(is_warned(tab))
      tab.reload()
      expect tab.browser_messages().size == asked and not is_warned(tab)
    }
  }
}

fn both_periods(tab: BrowserTab) -> List<Text> {
  var all = List<Text>()
  for number in [2, 1] {
    show_period(tab, number)
    all.append(period_standing(tab))
  }

  all
}

// A few long runs reach more than many short ones, in the time that a page test has.
test "whatever happens to the storage, each tab shows the books that are saved, or else warns" {
  set_time_limit(120s)
  var rng = random.new(each(1, 2, 3))
  watcher = open_with(press_for_two_years(), "/")  // It makes no changes, so it shows what's saved.
  tabs = [open_tab("/"), open_tab("/")]
  steps = Step.all.list() + [Step.enter, Step.enter, Step.undo]
  for _ in 0..50 {
    (acting, before) = (tabs[rng.below(2)], watcher.stored(:unsent, "books"))
    show_period(acting, 1 + rng.below(2))
    carry_out(steps[rng.below(steps.size)], acting, rng.below(50))
    for tab in tabs {
      expect is_warned(tab) or both_periods(tab) == both_periods(watcher)
    }

    if watcher.stored(:unsent, "books") != before { expect not is_warned(acting) }
  }
}
