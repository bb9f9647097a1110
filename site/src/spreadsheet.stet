// The statement as a CSV file, with a row for each line and a column for each cause.
import csv
import ./rules/outcome { Cause, Outcome }
import ./rules/statement { Statement }

pub fn of(statement: Statement) -> Text {
  var writer = csv.Writer.for_people(',')
  writer.write_row(
    ["Category", "Cost", "Entered", "Claimed", "Disallowed"]
      + Cause.all.map(cause => Text(cause.label))
  )
  for section in statement.sections {
    for line in section.lines {
      writer.write_row(cells(section.category.label, line.name, line.outcome))
    }
  }

  writer.write_row(cells("Total", "", statement.total))
  "\u{feff}{writer.take_text()}"  // Without this mark, Excel garbles the ñ in Iñaki.
}

fn cells(category: Str, name: Str, outcome: Outcome) -> List<Text> {
  amounts = [outcome.entered, outcome.claimed, outcome.disallowed()]
    + Cause.all.map(cause => outcome.amount_for(cause))
  [Text(category), Text(name)] + amounts.map(amount => "{amount}")
}
