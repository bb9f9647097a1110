// The columns of a timesheet's grid, and which of them can be edited.
import extra/data_table { Column, column }
import ../rules/books { OtherGrant }
import ./sheet_rows { Row }

// The fields of a row that the page works out.
table Derived | label: Str {
  worked      | "Worked"
  claimed     | "Claimed"
  problem     | "Check"
}

pub fn is_entry(field: Str) -> Bool { field != "month" and Derived.from_name(field) is none }

// The columns to fill in are side by side, so that one paste can cover them all.
pub fn columns(grants: [OtherGrant], rows: [Row]) -> List<Column> {
  var all: List<Column> = [
    column("month", "Month", width: 86),
    column("pay", "Pay €", width: 90),
    column("contributions", "Contributions €", width: 112),
    column("scheduled", "Scheduled", width: 84),
    column("absent", "Absent", width: 64),
    column("project", "This project", width: 90),
  ]
  for place, grant in grants {
    all.push(column("grant_{place}", grant.name, width: width_for(grant.name).clamp(80, 140)))
  }

  for derived in Derived.all {
    width = match derived {
      :worked => 68
      :claimed => 70
      :problem => (rows.map(row => width_for(row.problem)).max() else 0).clamp(130, 450)
    }

    all.push(column(derived.name, derived.label, width: width, cell_class: "derived"))
  }

  all.map(it => Column { ..it, sortable: false, numeric: it.field is not "month" | "problem" })
}

// About how many pixels a cell needs, to have this text on one line.
fn width_for(text: Str) -> Int { 16 + 7 * text.char_count() }
