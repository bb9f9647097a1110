import test_tabs { css, open_tab }
import ../testing/page_text { breakdown }

with test_tabs

test "each member is listed with their hours, rate and claim" {
  tab = open_tab("/#members")
  expect tab.texts(css("tbody small"))[0] == "Lead researcher · 807.14 h at €42.00"
  expect tab.texts(css("tbody td:nth-child(3)"))
    == ["€73,098.00", "€55,020.00", "€52,662.00", "€40,872.00", "€43,230.00"]
  expect tab.texts(css("tbody td:nth-child(4)"))
    == ["€33,899.88", "€27,351.98", "€33,230.49", "€32,430.91", "€15,742.62"]
  expect tab.texts(css("tbody td:nth-child(5)"))
    == ["€39,198.12", "€27,668.02", "€19,431.51", "€8,441.09", "€27,487.38"]
  expect tab.texts(css(".headline")) == ["€142,655.88 claimed, of €264,882.00 entered"]
}

test "a member's pay is followed down to their claim" {
  tab = open_tab("/#members")
  tab.click("Maite Etxeberria")
  expect tab.texts(css(".stats dd")) == [
    "€46.39",
    "€63,743.19 ÷ 1,374 h worked in the period",
    "807.14 h",
    "At €42.00, the funder's ceiling",
    "€33,899.88",
    "Of €73,098.00 entered",
  ]
  expect breakdown(tab) == [
    "€73,098.00", "−€3,543.34", "−€17,097.96", "−€9,198.67", "−€9,354.81", "−€3.34", "€33,899.88",
  ]
}

test "a new member opens at once, and is still there after a reload" {
  tab = open_tab("/#members")
  tab.click("Add a member")
  tab.type("Name", "Ane Agirre")
  tab.click("Save")
  expect tab.texts(css("h1")) == ["Ane Agirre"]
  tab.reload()
  expect breakdown(tab) == ["€0.00", "€0.00"]
}

test "a blank name, or one that's already there, is turned down" {
  tab = open_tab("/#members")
  tab.click("Add a member")
  tab.type("Name", "  ")
  tab.click("Save")
  expect tab.count(css("dialog .field-error")) == 1
  tab.type("Name", "inaki goikoetxea")
  tab.click("Save")
  expect tab.is_visible("That name is already in the books. Nothing may be entered twice.")
  tab.click("Cancel")
  expect tab.count(css("tbody small")) == 5 and tab.is_disabled("Undo")
}

test "renaming a member keeps their months" {
  tab = open_tab("/#members/3")
  tab.click("Edit")
  tab.type("Name", "Maite Etxeberria Lasa")
  tab.click("Save")
  expect tab.texts(css("h1")) == ["Maite Etxeberria Lasa"]
  expect breakdown(tab).last() == "€33,899.88"
}

test "a removal can be undone and redone" {
  tab = open_tab("/#members/3")
  tab.click("Remove")
  expect tab.count(css("tbody small")) == 4

  // Maite's €33,899.88 goes, and that lowers the limit on subcontracting to €16,313.40.
  expect tab.texts(css(".running-total dd")) == ["€150,063.99"]
  tab.press("control+z")
  expect tab.count(css("tbody small")) == 5 and tab.is_disabled("Undo")
  tab.click("Redo")
  expect tab.count(css("tbody small")) == 4 and tab.is_disabled("Redo")
}

test "two tabs keep each other's changes, and neither can undo past the other's" {
  (first, second) = (open_tab("/#members"), open_tab("/#members/3"))
  first.click("Add a member")
  first.type("Name", "Ane Agirre")
  second.click("Remove")
  first.click("Save")
  expect second.texts(css("tbody a"))
    == ["Iñaki Goikoetxea", "Nerea Urrutia", "Unai Zabala", "Leire Arana", "Ane Agirre"]
  expect second.is_disabled("Undo")
}
