// A table of members or purchases, each with what's entered, claimed and disallowed.
import fields
import extra/data_table { column }
import ../address { Screen }
import ../rules/names { Id }
import ../rules/outcome
import ../rules/statement { Line }
import ../rules/units { Euros }
import ../store
import ../wording { euros }
import ./fates { FateBar, color_of, label_of }

const page_size = 25  // A data table begins with pages of this size.

pub data Row { id: Id, name: Text, detail: Text, entered: Euros, claimed: Euros, disallowed: Euros }
pub Row is fields.Fields

pub fn row(line: Line, detail: Str) -> Row {
  Row {
    id: line.id,
    name: line.name,
    detail,
    entered: line.outcome.entered,
    claimed: line.outcome.claimed,
    disallowed: line.outcome.disallowed(),
  }
}

pub view LineTable(screen: Screen, rows: List<Row>, empty: Str) {
  live columns = [
    column("name", "Name", cell_class: "wrap"),
    column("fates", "What became of it", cell_class: "wide-only", has_data: false),
    column("entered", "Entered"),
    column("claimed", "Claimed"),
    column("disallowed", "Disallowed"),
  ]
  live table = data_table.table(rows, row => "{row.id}", @columns)
  live total = outcome.total(rows.filter_map(row => store.drawn_up.line(row.id)?.outcome))

  <data_table.Table table={@table} label={screen.label} empty={empty} class="lines">
    view cell(row, field) {
      match field {
        "name" => {
          <a class="row-link" href={address.of_record(screen, row.id)}>{row.name}</a>
          <small>{row.detail}</small>
        }
        "fates" => if store.drawn_up.line(row.id) is some(line) {
          <FateBar outcome={line.outcome}/>
        }
        "entered" => "{euros(row.entered)}"
        "claimed" => <b>{euros(row.claimed)}</b>
        else => "{euros(row.disallowed)}"
      }
    }
  </data_table.Table>
  if rows.size > page_size { <data_table.Footer table={@table}/> }
  if @total.entered > 0 {
    <p class="headline">
      <strong>{euros(@total.claimed)}</strong> " claimed, of {euros(@total.entered)} entered"
    </p>
    <div class="legend">
      for (fate, _) in @total.parts() key color_of(fate) {
        <span class="fate" data-fate={color_of(fate)}>{label_of(fate)}</span>
      }
    </div>
  }
}
