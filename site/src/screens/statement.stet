// The cost statement and the members' declarations, as they're printed.
import browser
import icons { Icon }
import ../parts/paper { FigureRow, Figures, Paper, Signatures, Weight }
import ../rules/names { Id }
import ../rules/outcome { Cause, Outcome }
import ../rules/statement as rules { Statement }
import ../spreadsheet
import ../store
import ../wording { euros, percent }
import ./declaration { Declaration }

// It opens on just one member's declaration if it's given their id.
pub view StatementScreen(member_id: Id?) {
  var chosen = member_id
  live only = store.current.members.filter(member => member.id == @chosen)

  <header class="screen-only">
    <hgroup>
      <h1>"Statement"</h1>
      <p>"Ready to print and sign, with a declaration for each member."</p>
    </hgroup>
    <div class="row">
      <select aria-label="Pages" value={edit @chosen}>
        <option value="">"All pages"</option>
        for member in store.current.members key member.id {
          <option value="{member.id}">{member.person.name}</option>
        }
      </select>
      <button on.click={download(spreadsheet.with_commas(store.drawn_up), "")}>
        <Icon name={icons.download}/>"Download CSV"
      </button>
      <button
        data-tip="With semicolons and decimal commas"
        on.click={download(spreadsheet.with_semicolons(store.drawn_up), "-semicolons")}
      >
        <Icon name={icons.download}/>"CSV for Spanish or Basque"
      </button>
      <button class="primary" on.click={Window.print()}><Icon name={icons.printer}/>"Print"</button>
    </div>
  </header>
  if @only.is_empty() { <CostStatement statement={store.drawn_up}/> }
  for member in store.current.members if @only.is_empty() or member.id == @chosen key member.id {
    <Declaration member={member}/>
  }
}

fn download(text: Str, ending: Str) {
  period = store.report.statement.period
  which = if period.is_whole_grant() {
    ""
  } else {
    "-period-{period.place + 1}-{period.days.first}-to-{period.days.last}"
  }

  Files.download(File([text], "cost-statement{which}{ending}.csv"))
}

view CostStatement(statement: Statement) {
  <Paper
    basque="Kostuen aitorpena"
    title="Cost statement"
    report={store.report}
    class="cost-statement"
  >
    <Figures
      label="Costs"
      headings={["Cost", "Entered", "Disallowed", "Claimed"]}
      rows={cost_rows(statement)}
    />
    <p class="conclusion">
      <span>"Grant requested, at {percent(store.terms.funding_rate)} of the costs claimed"</span>
      <b>{euros(store.report.requested)}</b>
    </p>
    <Figures
      label="Causes"
      headings={["Why costs were disallowed", "Amount"]}
      rows={cause_rows(statement.total)}
    />
    <p>
      "The cooperative declares that the costs claimed fall within {wording.the_period(statement.period)}, and that none of them has been charged to another grant."
    </p>
    <Signatures signers={["For the finance team", "For the governing council"]}/>
  </Paper>
}

fn cost_rows(statement: Statement) -> List<FigureRow> {
  var rows = List<FigureRow>()
  for section in statement.sections {
    if section.lines.is_empty() { continue }
    rows.push(cost_row(section.category.label, section.total, :subtotal))
    for line in section.lines { rows.push(cost_row(line.name, line.outcome, :part)) }
  }

  rows + [cost_row("Total", statement.total, :total)]
}

fn cost_row(label: Str, outcome: Outcome, weight: Weight) -> FigureRow {
  FigureRow {
    label,
    figures: [outcome.entered, outcome.disallowed(), outcome.claimed].map(euros),
    weight,
  }
}

fn cause_rows(total: Outcome) -> List<FigureRow> {
  rows = Cause.all
    .filter(cause => total.amount_for(cause) > 0)
    .map(cause => FigureRow { label: cause.label, figures: [euros(total.amount_for(cause))] })
  rows + [
    FigureRow { label: "Total disallowed", figures: [euros(total.disallowed())], weight: :total },
  ]
}
