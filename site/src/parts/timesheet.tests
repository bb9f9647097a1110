import random
import test_tabs { BrowserTab, css, open_tab, role, wait }
import ../rules/books { Books }
import ../rules/members { Booking, Person, Timesheet }
import ../testing/dates { month_of }
import ../testing/example_books { ane_alone, plain_terms }
import ../testing/page_steps { begin_typing, cell_at, open_with, paste_at, type_in_cell }
import ../testing/page_text { breakdown }

with test_tabs

fn row_of(tab: BrowserTab, month: Int) -> List<Text> {
  tab.texts(css(".timesheet tr[aria-rowindex='{month + 1}'] > *"))
}

fn member_claim(tab: BrowserTab) -> Text { breakdown(tab).last() else "" }

test "a month shows its entries, its claim and what's wrong with it" {
  tab = open_tab("/#members/4")
  expect row_of(tab, 5) == [
    "May 2026", "3500.00", "1085.00", "140.00", "", "100.00", "60.00", "", "140.00", "80.00",
    "20 h booked twice",
  ]
  expect row_of(tab, 1)[9..] == ["0.00", "Outside the period"]
  expect row_of(tab, 2)[9..] == ["32.50", "Estimate by days"]
  expect row_of(open_tab("/#members/5"), 10)[7..] == ["77.00", "77.00", "33 h not worked"]
}

test "the chart draws each month's hours to one scale" {
  tab = open_tab("/#members/4")
  june = ".months li:nth-child(6)"
  expect tab.attribute(css("{june} .column"), "aria-label")
    == "Jun 2026. Other grants: 70 h. Claimed: 84 h. Over the hours worked: 26 h"

  // June's 180 hours make the tallest column, and May's 80 claimed hours are 44.4% of that.
  expect (tab.attribute(css(".months li:nth-child(5) [data-fate=claimed]"), "style")
    else "").contains("44.44")
}

test "correcting another grant's hours frees them for this claim, until it's undone" {
  tab = open_tab("/#members/4")
  type_in_cell(tab, 5, 7, "40")
  expect row_of(tab, 5)[6..] == ["40.00", "", "140.00", "100.00", ""]
  expect member_claim(tab) == "€28,050.18"  // This is 803.5 h at €34.91.
  tab.click("Undo")
  expect member_claim(tab) == "€27,351.98"
}

test "an absence that leaves too few hours for other grants is turned down" {
  tab = open_tab("/#members/4")
  type_in_cell(tab, 5, 5, "90")
  expect tab.texts(css(".grid-news"))
    == ["Absences and other grants' hours can't come to more than the hours scheduled."]
  tab.press("escape")
  expect row_of(tab, 5)[4] == "" and tab.is_disabled("Undo")
}

test "an entry that isn't a month's hours changes nothing" {
  tab = open_tab("/#members/4")
  for text in ["-1", "745", "lots", "1.2345"] {
    type_in_cell(tab, 5, 6, text)
    tab.press("escape")
    expect row_of(tab, 5)[5] == "100.00" and tab.is_disabled("Undo")
  }
}

test "a pasted block is one change, and goes in whole or not at all" {
  tab = open_tab("/#members/6")
  paste_at(tab, 3, 4, "100\t10\t50\n100\t101\t50")
  expect tab.has_text(css(".grid-news"), "Nothing was changed. In 2026-04, Absences and other")
  expect tab.is_disabled("Undo")
  tab.paste(css(":focus"), "100\t10\t50\n100\t20\t85")
  expect row_of(tab, 3)[3..] == ["100.00", "10.00", "50.00", "90.00", "50.00", ""]
  expect row_of(tab, 4)[3..] == ["100.00", "20.00", "85.00", "80.00", "80.00", "5 h not worked"]
  tab.click("Undo")
  expect member_claim(tab) == "€32,430.91" and tab.is_disabled("Undo")
}

test "a column can be opened for another grant, and its hours cleared again" {
  tab = open_tab("/#members/6")
  tab.click("Hours on another grant")
  tab.click("Birzikla")
  type_in_cell(tab, 3, 7, "20")
  expect row_of(tab, 3)[6..] == ["20.00", "154.00", "134.00", "6 h booked twice"]
  tab.click(cell_at(3, 7))
  tab.press("delete")
  expect row_of(tab, 3)[6..] == ["", "154.00", "140.00", ""]
}

test "clicking a cell doesn't move the grid from under the pointer" {
  tab = open_tab("/#members/4")
  tab.hover(cell_at(5, 6))
  before = tab.bounding_box(cell_at(5, 6))
  tab.click(cell_at(5, 6))
  expect tab.bounding_box(cell_at(5, 6)) == before
}

test "a row from a Basque spreadsheet can be pasted as it is" {
  tab = open_tab("/#members/6")
  paste_at(tab, 3, 2, "3.200,50 €\t1000,25\t150,5")
  expect row_of(tab, 3)[1..4] == ["3200.50", "1000.25", "150.50"]
}

test "hours recorded during an absence stick out above the line of hours worked" {
  tab = open_tab("/#members/5")
  october = ".months li:nth-child(10)"
  expect tab.attribute(css("{october} .column"), "aria-label")
    == "Oct 2026. Claimed: 77 h. Over the hours worked: 33 h"

  // She worked 77 hours, which is half of her fullest month.
  expect (tab.attribute(css("{october} b"), "style") else "").contains("bottom: 50%")
}

test "finishing a cell keeps the hours that another tab has charged to a grant meanwhile" {
  (first, second) = (open_tab("/#members/4"), open_tab("/#members/4"))
  begin_typing(first, 3, 2, "3600")
  type_in_cell(second, 3, 7, "100")
  first.press("enter")
  expect row_of(second, 3)[1..] == [
    "3600.00", "1085.00", "154.00", "", "90.00", "100.00", "", "154.00", "54.00",
    "36 h booked twice",
  ]
}

test "whichever cell is open, finishing it changes that cell alone" {
  set_time_limit(120s)
  (first, second) = (open_tab("/#members/4"), open_tab("/#members/4"))
  theirs: List<Text> = ["3001.00", "902.00", "203.00", "4.00", "5.00", "6.00", "7.00"]
  for place in 0..theirs.size {
    month = place + 1
    typed = if place == 2 { "300.00" } else { "11.00" }
    begin_typing(first, month, place + 2, typed)
    paste_at(second, month, 2, theirs.join("\t"))
    first.press("enter")

    var both = copy theirs
    both[place] = typed
    expect row_of(second, month)[1..8] == both
  }
}

test "hours go to the grant whose cell was opened, though another tab has moved its column" {
  (first, second) = (open_tab("/#members/5"), open_tab("/#members/5"))
  begin_typing(first, 7, 7, "12")  // So far Birzikla has the only column.
  second.click("Hours on another grant")
  second.click("Olatu")
  type_in_cell(second, 7, 7, "8")
  first.press("enter")
  expect second.texts(css(".timesheet thead th"))[6..8] == ["Olatu", "Birzikla"]
  expect row_of(second, 7)[6..8] == ["8.00", "12.00"]
}

test "an absence is turned down if another tab has since charged those hours to a grant" {
  (first, second) = (open_tab("/#members/4"), open_tab("/#members/4"))
  begin_typing(first, 3, 5, "60")
  type_in_cell(second, 3, 7, "100")
  first.press("enter")
  expect first.has_text(css(".toast"), "In Mar 2026, absences and other grants' hours")
  expect row_of(first, 3)[3..7] == ["154.00", "", "90.00", "100.00"]
}

// Opens Ane's timesheet. In January she worked 140 hours and recorded them all on this project, and
// each of the first `booked` grants has had 10.
fn open_with_grants(names: [Text], booked: Int) -> BrowserTab {
  var books = Books(plain_terms())
  ane = books.save_member(none, Person { name: "Ane" })
  for name in names { _ = books.save_grant(none, name) }
  bookings = books.other_grants[..booked].map(grant => Booking { grant: grant.id, hours: 10 })
  books.enter_sheets(ane, [
    Timesheet { month: month_of("2026-01"), pay: 4200, scheduled: 140, project: 140, bookings },
  ])

  open_with(books, "/#members/{ane}")
}

fn numbered(count: Int) -> List<Text> { List.filled_by(count, i => "Grant {i + 1}") }

fn column_of(tab: BrowserTab, name: Str) -> Int? {
  1 + try tab.texts(css(".timesheet thead th")).find(name)
}

test "hours on a seventh grant can be entered, and are kept out of the claim" {
  tab = open_with_grants(numbered(7), 6)
  tab.click("Hours on another grant")
  tab.click("Grant 7")
  type_in_cell(tab, 1, column_of(tab, "Grant 7") else panic("it has no column"), "30")
  expect member_claim(tab) == "€1,500.00"  // This is 50 h at €30.00.
}

test "however many grants a member has hours on, each is named and can be corrected" {
  set_time_limit(120s)
  names = numbered(each(1, 6, 7, 13))
  tab = open_with_grants(names, names.size)
  for name in names {
    unseen = names.filter(other => column_of(tab, other) is none)
    expect tab.texts(css(".unseen-grants b")) == unseen
    if unseen.has(name) {
      tab.click("Hours on another grant")
      tab.click(role(:menuitem, name))
    }

    type_in_cell(tab, 1, column_of(tab, name) else panic("it has no column"), "3")
  }

  tab.click("Other grants")
  expect tab.texts(css(".card li span")) == names.map(_ => Text("3 h"))
}

fn cut_off_in(tab: BrowserTab, row: Int) -> List<Text> {
  cells = ".timesheet tr[aria-rowindex='{row}'] >"
  texts = tab.texts(css("{cells} *"))
  List
    .filled_by(texts.size, at => at)
    .filter(at => tab.overflows_horizontally(css("{cells} :nth-child({at + 1})")))
    .map(at => texts[at])
}

test "two grants whose names begin alike can be told apart in the headings" {
  tab = open_with_grants(["Elkartek programme 2025", "Elkartek programme 2026"], 2)
  tab.resize(1280, 900)
  expect cut_off_in(tab, 1) == []
}

test "a month with two things wrong shows both, with no need of a pointer" {
  tab = open_tab("/#members/4")
  tab.resize(1280, 900)
  type_in_cell(tab, 3, 6, "170")
  expect row_of(tab, 3).last() == "50 h booked twice, 16 h not worked"
  expect cut_off_in(tab, 4) == []
}

test "no cell of a timesheet is cut off, on a wide screen or a narrow one" {
  set_time_limit(120s)
  names = numbered(4) + ["Horizon Europe MSCA Staff Exchanges 101086321", "W".repeat(40)]
  tab = open_with_grants(names, 6)
  paste_at(tab, 2, 2, "0\t0\t743.99\t100.01\t744\t643.98\n999999.99\t999999.99\t0\t0\t744\t0")
  expect row_of(tab, 2).last() == "643.98 h booked twice, 100.02 h not worked"
  for width in [1600, 1280, 390] {
    tab.resize(width, 900)
    expect not tab.overflows_horizontally(css(".timesheet tr[aria-rowindex] > *"))
  }
}

// Ane's grid is empty, and has no column for Itsas.
fn open_empty_grid() -> BrowserTab { open_with(ane_alone("2026-12-31", []), "/#members/2") }

test "a paste with another grant's hours is refused until that grant has a column" {
  tab = open_empty_grid()
  year = "3000\t0\t150\t0\t100\t80\n".repeat(12)
  paste_at(tab, 1, 2, year)
  expect member_claim(tab) == "€0.00" and tab.is_disabled("Undo")
  expect tab.has_text(
    css(".toast"),
    "Nothing was pasted, since “80” would land on Worked, which can't be edited. If that's another grant's hours, open its column with Hours on another grant. Otherwise leave that column out.",
  )

  tab.click("Hours on another grant")
  tab.click(role(:menuitem, "Itsas"))
  paste_at(tab, 1, 2, year)
  expect member_claim(tab) == "€16,800.00"
  expect tab.texts(css(".breakdown div", showing: "Would be claimed twice"))[0]
    .ends_with("−€7,200.00")
}

test "a paste that begins with months is refused, since they may be other rows' months" {
  tab = open_empty_grid()
  paste_at(tab, 1, 1, "Mar 2026\t3000\t0\t150\t0\t100\nApr 2026\t3000\t0\t150\t0\t100")
  expect member_claim(tab) == "€0.00" and tab.is_disabled("Undo")
  expect tab.has_text(
    css(".toast"),
    "“Mar 2026” would land on Month, which can't be edited. Leave that column out",
  )
}

test "only a blank may be pasted on a column that can't be edited" {
  tab = open_empty_grid()
  paste_at(tab, 1, 2, "3000\t0\t150\t0\t100\t")
  expect member_claim(tab) == "€2,000.00" and tab.count(css(".toast")) == 0

  // A zero isn't a blank, and what the grid said of the first paste doesn't stay beside the
  // refusal.
  tab.paste(css(":focus"), "3000\t0\t150\t0\t90\t0")
  expect member_claim(tab) == "€2,000.00" and not tab.screen().contains("Changed")
}

// No such figures make a month impossible.
fn draw_cell(edit rng: random.Rng, heading: Str) -> Text {
  if heading == "Scheduled" { return "{100 + rng.below(50)}.00" }
  if rng.below(2) == 0 { ["", " "][rng.below(2)] } else { "{1 + rng.below(20)}.00" }
}

test "any block is pasted whole, unless a figure in it has no place, and then nothing changes" {
  set_time_limit(120s)
  grants = each(0, 2)
  tab = open_with_grants(numbered(2), grants)
  paste_at(tab, 2, 4, "150")
  headings = tab.texts(css(".timesheet thead th"))
  entry_end = 6 + grants
  var rng = random.new(grants), taken = 0
  for _ in 0..40 {
    left = rng.below(headings.size)
    width = 1 + rng.below(headings.size - left)
    var block =
      List.filled_by(2, _ => headings[left..left + width].map(it => draw_cell(edit rng, it)))
    var text = block.map(cells => cells.join("\t") + "\n").join("")
    tab.click(cell_at(1, left + 1))

    // A single figure fills the cells that are selected.
    if rng.below(4) == 0 and (left > 4 or left + width <= 3) {
      for key in List.filled(width - 1, "shift+right") + ["shift+down"] { tab.press(key) }
      text = "{1 + rng.below(20)}.00"
      block = List.filled(2, List.filled(width, text))
    }

    before = [1, 2].map(month => row_of(tab, month)[1..entry_end].list())
    var after = copy before, has_place = true
    for row, cells in block {
      for i, cell in cells {
        if 1 <= left + i < entry_end {
          after[row][left + i - 1] = cell.trim()
        } else if not cell.is_blank() {
          has_place = false
        }
      }
    }

    tab.paste(css(":focus"), text)
    expect [1, 2].map(month => row_of(tab, month)[1..entry_end].list())
      == if has_place { after } else { before }
    taken += Int(has_place)
    wait(15s)  // A notice could cover the next cell.
  }

  expect 5 <= taken <= 35
}
