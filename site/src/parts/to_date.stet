// The grant to date: what each period claimed, adjusted and requested, and what's left of each
// limit.
import ../rules/reporting { Report }
import ../rules/tally { Measure }
import ../rules/terms { Category }
import ../wording { euros, signed_euros }
import ./paper { FigureRow, Figures, Weight }

pub view ToDate(report: Report, earlier: [Report]) {
  <div class="to-date">
    <Figures
      label="The grant to date"
      headings={["Period"] + Category.all.map(it => Text(it.label)) + ["Adjustments", "Requested"]}
      rows={rows_for(report, earlier)}
    />
  </div>
}

fn rows_for(report: Report, earlier: [Report]) -> List<FigureRow> {
  all = earlier + [report]
  var rows = all.map(it => row_of(wording.period_name(it.statement.period), [it], :plain))
  rows.push(row_of("Total", all, :total))

  // Without this row, a category's total and what's left wouldn't add up to its limit.
  adjustments = all.flat_map(it => it.adjustments)
  if not adjustments.is_empty() {
    figures = Category.all.map(it => signed_euros(tally.euros(adjustments, :category(it))))
    rows.push(FigureRow { label: "Adjusted by", figures: figures + ["", ""] })
  }

  left = report.statement.sections.map(section => section.left().map(euros) else "No limit")
  rows + [FigureRow { label: "Left of the limit", figures: left + ["", ""] }]
}

fn row_of(label: Str, reports: [Report], weight: Weight) -> FigureRow {
  claims = Category.all.map(
    category => euros(reports.sum(it => it.statement.sections[Int(category)].total.claimed))
  )
  adjusted = signed_euros(reports.sum(it => it.adjusted()))
  requested = wording.request(reports.sum(it => it.requested))
  FigureRow { label, figures: claims + [adjusted, requested], weight }
}
