import test_tabs { BrowserTab, css, open_tab }
import ../rules/books { ane_alone }
import ../rules/personnel { june }
import ../rules/units { MonthHours }
import ./declaration { open_with }

with test_tabs

const june_field = "Project hours within 1 Jun 2026 – 15 Jun 2026"

fn open_june(project: MonthHours, elsewhere: MonthHours = 0) -> BrowserTab {
  open_with(ane_alone("2026-06-15", [june(project, elsewhere)]), "/#members/2")
}

fn enter(tab: BrowserTab, text: Str) {
  tab.type(june_field, text)
  tab.press("enter")
}

// Returns the hours claimed, and what they come to.
fn claim_of(tab: BrowserTab) -> List<Text> { tab.texts(css(".stats dd:first-of-type"))[1..] }

test "hours that all came after the grant had ended aren't claimed" {
  tab = open_june(60)
  expect claim_of(tab) == ["30 h", "€600.00"]
  enter(tab, "0")
  expect claim_of(tab) == ["0 h", "€0.00"]
}
