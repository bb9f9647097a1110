// The cost statement, as it's printed. It may have been submitted, so nothing here reads today's
// books.
import ../parts/paper { FigureRow, Figures, Paper, Signatures, Weight }
import ../rules/outcome { Cause, Outcome }
import ../rules/reporting { Report }
import ../rules/statement as rules { Statement }
import ../wording { euros, percent }

pub view CostStatement(report: Report) {
  statement = report.statement

  <Paper basque="Kostuen aitorpena" title="Cost statement" report={report} class="cost-statement">
    <Figures
      label="Costs"
      headings={["Cost", "Entered", "Disallowed", "Claimed"]}
      rows={cost_rows(statement)}
    />
    <p class="conclusion">
      <span>"Grant requested, at {percent(report.terms.funding_rate)} of the costs claimed"</span>
      <b>{euros(report.requested)}</b>
    </p>
    <Figures
      label="Causes"
      headings={["Why costs were disallowed", "Amount"]}
      rows={cause_rows(statement.total)}
    />
    <p>
      "The cooperative declares that the costs claimed fall within {wording.the_period(statement.period)}, and that none of them has been charged to another grant."
    </p>
    <Signatures signers={["For the finance team", "For the governing council"]}/>
  </Paper>
}

fn cost_rows(statement: Statement) -> List<FigureRow> {
  var rows = List<FigureRow>()
  for section in statement.sections {
    if section.lines.is_empty() { continue }
    rows.push(cost_row(section.category.label, section.total, :subtotal))
    for line in section.lines { rows.push(cost_row(line.name, line.outcome, :part)) }
  }

  rows + [cost_row("Total", statement.total, :total)]
}

fn cost_row(label: Str, outcome: Outcome, weight: Weight) -> FigureRow {
  FigureRow {
    label,
    figures: [outcome.entered, outcome.disallowed(), outcome.claimed].map(euros),
    weight,
  }
}

fn cause_rows(total: Outcome) -> List<FigureRow> {
  rows = Cause.all
    .filter(cause => total.amount_for(cause) > 0)
    .map(cause => FigureRow { label: cause.label, figures: [euros(total.amount_for(cause))] })
  rows + [
    FigureRow { label: "Total disallowed", figures: [euros(total.disallowed())], weight: :total },
  ]
}
