// What several files' page tests read back from the page.
import test_tabs { BrowserTab, css }

// The period's whole claim, which is beside every screen.
pub fn total_claimed(tab: BrowserTab) -> Text { tab.texts(css(".running-total dd"))[0] }

// Returns which period is shown, its claim, and whether it's open or submitted.
pub fn period_standing(tab: BrowserTab) -> List<Text> {
  tab.texts(css(".running-total > *, .period-bar .badge"))
}

// Returns the Overview's costs entered, claimed and disallowed, and the grant requested.
pub fn totals(tab: BrowserTab) -> List<Text> { tab.texts(css(".equation dd")) }

// Opens the Overview, and returns each line's name, its summary and any amount.
pub fn needs_a_look(tab: BrowserTab) -> List<Text> {
  tab.click("Overview")
  List.filled_by(
    tab.count(css(".checks li")),
    i => tab.texts(css(".checks li:nth-child({i + 1}) :is(a, small, b)")).join(" | "),
  )
}

// Returns the amounts on a member's or a purchase's screen, from its cost down to its claim.
pub fn breakdown(tab: BrowserTab) -> List<Text> { tab.texts(css(".breakdown dd")) }

// Returns the cause, the reason and the amount of each part that's disallowed on that screen.
pub fn explained(tab: BrowserTab) -> List<Text> {
  cells = tab.texts(css(".breakdown div:not(.total) :is(.fate, small, dd)"))
  cells.chunks(3).map(row => row.join(" | "))
}

pub fn rows_of(tab: BrowserTab, table: Str, columns: Int) -> List<Text> {
  tab.texts(css("table[aria-label='{table}'] td")).chunks(columns).map(cells => cells.join(" | "))
}
