import csv
import ./rules/generated { Plan }
import ./rules/model
import ./rules/statement

fn modeled_row(labels: Str, lines: [model.Line]) -> Text {
  (entered, claimed) = (lines.sum(it => it.entered), lines.sum(it => it.claimed))
  causes = List.filled_by(8, at => lines.sum(it => it.causes()[at].1))
  cells = ([entered, claimed, entered - claimed] + causes).map(
    cents => "{cents / 100}.{(cents % 100).zero_pad(2)}"
  )
  "{labels}|{cells.join("|")}".lower_ascii()
}

test "every row of the CSV file matches the plain model" (plan: Plan) {
  set_time_limit(120s)
  books = plan.books()
  lines = model.lines(books)
  rows = csv.rows(of(statement.draw_up(books)), ',').map(cells => cells.join("|").lower_ascii())
  expect rows[1..]
    == lines.map(line => modeled_row("{line.category}|{line.name}", [line]))
      + [modeled_row("Total|", lines)]
}
