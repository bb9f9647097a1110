// Every disallowed amount, with its cause.
import extra/data_table { DataTable, FilterOption, Query, column }
import ../address
import ../parts/fates { CauseLabel }
import ../rules/outcome { Cause }
import ../rules/terms { Category }
import ../store
import ../wording { euros }

// It opens on just one cause if it's given one.
pub view Disallowed(cause: Cause?) {
  var query = Query {
    filter: if cause is some(chosen) { "cause:{chosen.name}" } else { "" },
    page_size: 50,
  }

  live columns = [
    column("name", "Cost", cell_class: "wrap"),
    column("category", "Category", options: Category.all.map(it => FilterOption {
      value: it.name,
      label: it.label,
    })),
    column("cause", "Cause", options: Cause.all.map(it => FilterOption {
      value: it.name,
      label: it.label,
    })),
    column("reason", "Why", sortable: false, cell_class: "wrap"),
    column("amount", "Amount"),
  ]
  live table = data_table.table(
    store.findings,
    finding => "{finding.id} {finding.cause.name}",
    @columns,
    @query,
    default_sort: "cause,-amount",
    on.query: @query = value,
  )
  live matching = @table.matching_rows().sum(finding => finding.amount)

  <header>
    <hgroup>
      <h1>"Disallowed"</h1>
      <p>"Every cent that was entered and isn't claimed, traced to its cause."</p>
    </hgroup>
    <p class="headline" role="status">
      <strong>{euros(@matching)}</strong>
      if @query.is_filtered() {
        " of {euros(store.drawn_up.total.disallowed())}"
      } else {
        " in all"
      }
    </p>
  </header>
  <DataTable
    table={@table}
    label="Disallowed amounts"
    empty="Nothing has been disallowed."
    class="findings"
  >
    view cell(finding, field) {
      match field {
        "name" => <a href={address.of_line(finding.category, finding.id)}>{finding.name}</a>
        "category" => "{finding.category.label}"
        "cause" => <CauseLabel cause={finding.cause}/>
        "reason" => "{finding.reason}"
        else => "{euros(finding.amount)}"
      }
    }
  </DataTable>
}
