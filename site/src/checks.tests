import json
import test_tabs { BrowserTab, css, open_tab }
import ./rules/books { plain_terms }
import ./rules/contracts { ane_on_contract }
import ./rules/members { Person }
import ./screens/files { open_file }

pub fn needs_a_look(tab: BrowserTab) -> List<Text> {
  tab.click("Overview")
  tab.texts(css(".checks :is(a, small)")).chunks(2).map(cells => cells.join(" | "))
}

fn claimed(tab: BrowserTab) -> Text { tab.texts(css(".running-total dd"))[0] }

// An earlier version could save the books with these two names for "First" and "Second".
fn open_old_copy(books: Books, first: Str, second: Str) -> BrowserTab {
  tab = open_tab("/")
  open_file(tab, "old.json", json.encode(books).replace("First", first).replace("Second", second))
  tab
}

test "a member who was saved twice keeps both claims, and is listed until one is removed"
    with test_tabs {
  var books = ane_on_contract(contract_hours: none)
  _ = books.save_member(2, Person { name: "First" })
  books.enter_sheets(
    books.save_member(none, Person { name: "Second" }),
    copy books.members[0].sheets,
  )
  tab = open_old_copy(books, "J. M. Agirre", "J.M. Agirre")
  expect claimed(tab) == "€48,000.00"
  expect needs_a_look(tab) == [
    "J. M. Agirre | Has the same name as “J.M. Agirre”, so rename or remove one",
    "J.M. Agirre | Has the same name as “J. M. Agirre”, so rename or remove one",
  ]
  for target in ["J.M. Agirre", "Remove"] { tab.click(target) }
  expect claimed(tab) == "€24,000.00" and needs_a_look(tab) == []
}

test "a grant that was saved twice is listed until one is renamed, even with no costs entered"
    with test_tabs {
  var books = Books(plain_terms())
  for name in ["First", "Second"] { _ = books.save_grant(none, name) }
  tab = open_old_copy(books, "Itsas", "It sas")
  expect needs_a_look(tab) == [
    "Itsas | Has the same name as “It sas”, so rename or remove one",
    "It sas | Has the same name as “Itsas”, so rename or remove one",
  ]
  for target in ["It sas", "Rename It sas"] { tab.click(target) }
  tab.type("Name", "Olatu")
  tab.click("Save")
  expect needs_a_look(tab) == [] and tab.is_visible("No costs have been entered yet")
}
