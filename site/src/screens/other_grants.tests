import json
import test_tabs { css, open_tab }
import ../rules/sample { sample_books }
import ../testing/example_books { small_books }

with test_tabs

test "each grant lists all that it has been charged" {
  tab = open_tab("/#other_grants")
  expect tab.texts(css(".card hgroup p"))
    == ["1,080 h and €27,800.00 charged", "365 h and €2,515.00 charged"]
  expect tab.texts(css(".card:last-child li a"))
    == ["Iñaki Goikoetxea", "Nerea Urrutia", "Autoclave", "Recyclable resin"]
  expect tab.texts(css(".card:last-child li span")) == ["230 h", "135 h", "€1,200.00", "€1,315.00"]
}

test "removing a grant asks first, and then frees what it had" {
  tab = open_tab("/#other_grants")
  tab.click("Remove Birzikla")
  tab.click("Cancel")
  expect tab.texts(css(".card h2")) == ["Olatu", "Birzikla"]
  tab.click("Remove Birzikla")
  tab.click("Remove")
  tab.click("Overview")

  // The resin gains €1,315.00, and Iñaki gains 13 h at €34.91.
  expect tab.texts(css(".equation .claimed dd")) == ["€189,375.82"]
}

test "a grant can be renamed, but not to another's name" {
  tab = open_tab("/#other_grants")
  tab.click("Rename Olatu")
  tab.type("Name", "birzikla")
  tab.click("Save")
  expect tab.has_text(css("dialog"), "already in the books")
  tab.type("Name", "Olatu II")
  tab.click("Save")
  expect tab.texts(css(".card h2")) == ["Olatu II", "Birzikla"]
}

test "a grant that's added from a timesheet gets a column there" {
  tab = open_tab("/#members/6")
  tab.click("Hours on another grant")
  tab.click("A new grant…")
  tab.type("Name", "Haize")
  tab.click("Save")
  expect tab.texts(css(".timesheet thead th"))[6] == "Haize"
}

test "agreeing to remove a grant removes no member, though another tab has opened other books" {
  tab = open_tab("/#other_grants")
  tab.click("Remove Birzikla")
  tab.store(:unsent, "books", json.encode(small_books()))  // Here Birzikla's id is Ane's.
  tab.click("Remove")
  tab.click("Members")
  expect tab.texts(css("tbody a")) == ["Ane"]
}

test "a grant is removed only if it's still the one that was asked about" {
  sample = json.encode(sample_books())
  (name, newer) = each(
    ("Olatu", json.encode(small_books())),
    ("Birzikla", json.encode(small_books())),
    ("Olatu", sample.replace("Olatu", "Haize")),
    ("Olatu", sample.replace("17000.00", "18000.00")),
    ("Olatu", sample.replace(`"hours":70.00`, `"hours":71.00`)),
  )
  tab = open_tab("/#other_grants")
  tab.click("Remove {name}")
  tab.store(:unsent, "books", newer)
  tab.click("Remove")
  expect tab.stored(:unsent, "books") == newer
  expect tab.has_text(css(".toast"), "in the meantime")
}
