// A period's report as a CSV file, with a row for each line and a column for each cause.
import csv
import ./rules/outcome { Cause, Outcome }
import ./rules/reporting { Report }

const byte_order_mark = "\u{feff}"  // Without it, Excel garbles the ñ in Iñaki.

data Row { labels: List<Text>, amounts: List<Text> }

pub fn with_commas(report: Report) -> Text {
  var writer = csv.Writer.for_people(',')
  writer.write_row(headings())
  for row in rows_of(report) { writer.write_row(row.labels + row.amounts) }
  "{byte_order_mark}{writer.take_text()}"
}

// A spreadsheet that's set up for Spanish or Basque expects semicolons and decimal commas.
pub fn with_semicolons(report: Report) -> Text {
  var writer = csv.Writer.for_people(';')
  writer.write_row(headings())
  var text = "{byte_order_mark}{writer.take_text()}"
  for row in rows_of(report) {
    // The writer stops a name from running as a formula. It would also quote every amount for its
    // comma, so those are added afterwards.
    writer.write_row(row.labels)
    written = writer.take_text()
    labels = written.strip_suffix("\r\n") else panic("a row has no ending")
    text += "{labels};{row.amounts.join(";").replace(".", ",")}\r\n"
  }

  text
}

fn headings() -> List<Text> {
  ["Category", "Cost", "Entered", "Claimed", "Disallowed"]
    + Cause.all.map(cause => Text(cause.label))
}

fn rows_of(report: Report) -> List<Row> {
  lines = report.statement.sections.flat_map(
    section => section.lines.map(line => row_of(section.category.label, line.name, line.outcome))
  )
  lines + [row_of("Total", "", report.statement.total)] + adjustment_rows(report)
}

// These follow an empty row, with headings of their own. Their amounts are under the claims.
fn adjustment_rows(report: Report) -> List<Row> {
  if report.adjustments.is_empty() { return [] }

  var rows: List<Row> = [
    short_row("", "", "", ""),
    short_row("Adjustments to submitted periods", "Cost", "Hours", "Amount"),
  ]
  for change in report.adjustments {
    hours = if change.category == :personnel { "{change.hours}" } else { "" }
    rows.push(short_row(change.category.label, change.name, hours, "{change.amount}"))
  }

  rows + [short_row("Total adjustments", "", "", "{report.adjusted()}")]
}

fn short_row(category: Str, name: Str, hours: Str, amount: Str) -> Row {
  blanks = List.filled(headings().size - 4, Text(""))
  Row { labels: [Text(category), Text(name)], amounts: [Text(hours), Text(amount)] + blanks }
}

fn row_of(category: Str, name: Str, outcome: Outcome) -> Row {
  amounts = [outcome.entered, outcome.claimed, outcome.disallowed()]
    + Cause.all.map(cause => outcome.amount_for(cause))
  Row { labels: [Text(category), Text(name)], amounts: amounts.map(amount => "{amount}") }
}
