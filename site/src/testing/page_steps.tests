// The steps that several files' page tests take.
import json
import test_tabs { BrowserTab, css, open_tab }
import ../rules/books { Books }

// Each kind of screen, in the sample books.
pub const addresses: List<Text> = [
  "overview", "terms", "members", "members/4", "machines", "machines/8", "expenses", "other_grants",
  "disallowed", "statement",
]

pub fn open_with(books: Books, address: Str) -> BrowserTab {
  tab = open_tab(address)
  tab.store(:unsent, "books", json.encode(books))
  tab
}

pub fn open_file(tab: BrowserTab, name: Str, text: Str) {
  tab.add_file(name, "application/json", text.bytes)
  tab.click("Files")
  tab.type(css("input[type=file]"), name)
}

pub fn change_term(tab: BrowserTab, field: Str, text: Str) {
  tab.click("Terms")
  tab.click("Edit the terms")
  tab.type(field, text)
  tab.click("Save")
}

pub fn divide_after(tab: BrowserTab, month: Str) {
  tab.click("Terms")
  tab.type("Divide the grant after", month)
  tab.click("Divide")
}

pub fn show_period(tab: BrowserTab, number: Int) {
  tab.type("Reporting period", tab.texts(css(".period-bar option"))[number - 1])
}

// Months and columns both count from 1.
pub fn cell_at(month: Int, column: Int) -> Text {
  css(".timesheet tr[aria-rowindex='{month + 1}'] > :nth-child({column})")
}

pub fn begin_typing(tab: BrowserTab, month: Int, column: Int, text: Str) {
  tab.double_click(cell_at(month, column))
  tab.type(css(".timesheet input"), text)
}

pub fn type_in_cell(tab: BrowserTab, month: Int, column: Int, text: Str) {
  begin_typing(tab, month, column, text)
  tab.press("enter")
}

pub fn paste_at(tab: BrowserTab, month: Int, column: Int, text: Str) {
  tab.click(cell_at(month, column))
  tab.paste(css(":focus"), text)
}

// It's for materials, on 1 March 2026.
pub fn add_invoice(tab: BrowserTab, name: Str, price: Str) {
  for target in ["Expenses", "Add an expense"] { tab.click(target) }
  for (field, text) in [
    ("Name", name),
    ("Category", "Materials"),
    ("Price in €", price),
    ("Date", "2026-03-01"),
  ] {
    tab.type(field, text)
  }

  tab.click("Save")
}
