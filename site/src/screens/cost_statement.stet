// The cost statement, as it's printed. It may have been submitted, so nothing here reads today's
// books.
import ../parts/paper { FigureRow, Figures, Paper, Signatures, Weight }
import ../parts/to_date { ToDate }
import ../rules/outcome { Cause, Outcome }
import ../rules/reporting { Report }
import ../rules/statement as rules { Statement }
import ../wording { euros, percent, signed_euros, signed_hours }

// `earlier` has the reports before this one. If this one is submitted, so are they.
pub view CostStatement(report: Report, earlier: [Report]) {
  statement = report.statement

  <Paper basque="Kostuen aitorpena" title="Cost statement" report={report} class="cost-statement">
    <Figures
      label="Costs"
      headings={["Cost", "Entered", "Disallowed", "Claimed"]}
      rows={cost_rows(statement)}
    />
    if not report.adjustments.is_empty() {
      <Figures
        label="Adjustments"
        headings={["Adjustments to submitted periods", "Category", "Hours", "Amount"]}
        rows={adjustment_rows(report)}
      />
    }
    <p class="conclusion">
      <span>{basis_of(report, earlier)}</span>
      <b>{wording.request(report.requested)}</b>
    </p>
    <Figures
      label="Causes"
      headings={["Why costs were disallowed", "Amount"]}
      rows={cause_rows(statement.total)}
    />
    if not statement.period.is_whole_grant() {
      <div class="stack">
        <h3>"The grant to date"</h3><ToDate report={report} earlier={earlier}/>
      </div>
    }
    <p>
      "The cooperative declares that the costs claimed fall within {wording.the_period(statement.period)}, and that none of them has been charged to another grant."
      if not report.adjustments.is_empty() {
        " The adjustments correct what it submitted for earlier periods."
      }
    </p>
    <Signatures signers={["For the finance team", "For the governing council"]}/>
  </Paper>
}

fn basis_of(report: Report, earlier: [Report]) -> Text {
  start = "Grant requested, at {percent(report.terms.funding_rate)}"
  if earlier.is_empty() { return "{start} of the costs claimed" }

  claimed = earlier.sum(it => it.with_adjustments()) + report.with_adjustments()
  "{start} of the {euros(claimed)} claimed to date, less the {euros(earlier.sum(it => it.requested))} requested earlier"
}

fn adjustment_rows(report: Report) -> List<FigureRow> {
  rows = report.adjustments.map(change => FigureRow {
    label: change.name,
    figures: [
      Text(change.category.label),
      if change.category == :personnel { signed_hours(change.hours) } else { "" },
      signed_euros(change.amount),
    ],
  })

  rows + [
    FigureRow {
      label: "Total adjustments",
      figures: ["", "", signed_euros(report.adjusted())],
      weight: :total,
    },
  ]
}

fn cost_rows(statement: Statement) -> List<FigureRow> {
  var rows = List<FigureRow>()
  for section in statement.sections {
    if section.lines.is_empty() { continue }
    rows.push(cost_row(section.category.label, section.total, :subtotal))
    for line in section.lines { rows.push(cost_row(line.name, line.outcome, :part)) }
  }

  rows + [cost_row("Total", statement.total, :total)]
}

fn cost_row(label: Str, outcome: Outcome, weight: Weight) -> FigureRow {
  FigureRow {
    label,
    figures: [outcome.entered, outcome.disallowed(), outcome.claimed].map(euros),
    weight,
  }
}

fn cause_rows(total: Outcome) -> List<FigureRow> {
  rows = Cause.all
    .filter(cause => total.amount_for(cause) > 0)
    .map(cause => FigureRow { label: cause.label, figures: [euros(total.amount_for(cause))] })
  rows + [
    FigureRow { label: "Total disallowed", figures: [euros(total.disallowed())], weight: :total },
  ]
}
