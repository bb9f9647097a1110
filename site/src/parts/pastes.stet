// The check that lets a block be pasted into a timesheet only if all of it has a place.
import unicode
import extra/data_table { Column }
import extra/data_table/cells { Block }
import ./sheet_columns { is_entry }

// Returns none unless something but a blank would land on a column that can't be edited. A single
// value fills the selected block, and any more go in from its corner.
pub fn paste_problem(rows: [List<Text>], block: Block, shown: [Column]) -> Text? {
  is_single = rows.size == 1 and rows[0].size == 1
  for row in rows {
    texts = if is_single { List.filled(block.right - block.left + 1, row[0]) } else { copy row }
    for i, text in texts {
      target = shown.get(block.left + i) else break  // The grid refuses a paste that's too wide.
      if is_entry(target.field) or unicode.trim(text).is_empty() { continue }
      advice = if target.field == "month" {
        "Leave that column out, and paste at that month's pay."
      } else {
        "If that's another grant's hours, open its column with Hours on another grant. Otherwise leave that column out."
      }

      return "Nothing was pasted, since “{text.first_bytes(40)}” would land on {target.label}, which can't be edited. {advice}"
    }
  }

  none
}
