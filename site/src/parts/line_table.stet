// A table of members or purchases, each with what's entered, claimed and disallowed.
import fields
import extra/data_table { column }
import ../address { Screen }
import ../rules/names { Id }
import ../rules/statement { Line }
import ../rules/units { Euros }
import ../store
import ../wording { euros }
import ./fates { FateBar }

pub data Row { id: Id, name: Text, detail: Text, entered: Euros, claimed: Euros, disallowed: Euros }
pub Row is fields.Fields

pub fn row(line: Line, detail: Str) -> Row {
  outcome = line.outcome
  Row {
    id: line.id,
    name: line.name,
    detail,
    entered: outcome.entered,
    claimed: outcome.claimed,
    disallowed: outcome.disallowed(),
  }
}

pub view LineTable(screen: Screen, rows: List<Row>, empty: Str) {
  live columns = [
    column("name", "Name", cell_class: "wrap"),
    column("fates", "What became of it", cell_class: "wide-only", has_data: false),
    column("entered", "Entered"),
    column("claimed", "Claimed"),
    column("disallowed", "Disallowed"),
  ]
  live table = data_table.table(rows, row => "{row.id}", @columns, is_paged: false)

  <data_table.Table table={@table} label={screen.label} empty={empty} class="lines">
    view cell(row, field) {
      match field {
        "name" => {
          <a class="row-link" href={address.of_record(screen, row.id)}>{row.name}</a>
          <small>{row.detail}</small>
        }
        "fates" => if store.drawn_up.line(row.id) is some(line) {
          <FateBar outcome={line.outcome}/>
        }
        "entered" => "{euros(row.entered)}"
        "claimed" => <b>{euros(row.claimed)}</b>
        else => "{euros(row.disallowed)}"
      }
    }
  </data_table.Table>
}
