import csv
import ./rules/books { small_books }
import ./rules/generated { Plan }
import ./rules/members { Person }
import ./rules/model
import ./rules/statement

fn modeled_row(labels: Str, lines: [model.Line], mark: Str) -> Text {
  (entered, claimed) = (lines.sum(it => it.entered), lines.sum(it => it.claimed))
  causes = List.filled_by(9, at => lines.sum(it => it.causes()[at].1))
  cells = ([entered, claimed, entered - claimed] + causes).map(
    cents => "{cents / 100}{mark}{(cents % 100).zero_pad(2)}"
  )
  "{labels}|{cells.join("|")}".lower_ascii()
}

test "every row of each CSV file matches the plain model" (plan: Plan) {
  set_time_limit(120s)
  books = plan.books()
  modeled = model.statements(books)
  for i, drawn_up in statement.draw_up(books) { expect_rows(drawn_up, modeled[i]) }
}

fn expect_rows(drawn_up: Statement, lines: [model.Line]) {
  for (rows, mark) in [
    (csv.rows(with_commas(drawn_up), ','), "."),
    (csv.rows(with_semicolons(drawn_up), ';'), ","),
  ] {
    expect rows[1..].map(cells => cells.join("|").lower_ascii())
      == lines.map(line => modeled_row("{line.category}|{line.name}", [line], mark))
        + [modeled_row("Total|", lines, mark)]
  }
}

test "a name keeps its own marks in the second file, and can't run as a formula" {
  (name, cell) = each(
    ("Agirre, A.; \"1.5\"", "Agirre, A.; \"1.5\""),
    ("=1+1", "'=1+1"),
    ("Ane;=1+1", "Ane;'=1+1"),
  )
  var books = small_books()
  _ = books.save_member(2, Person { name })
  rows = csv.rows(with_semicolons(statement.draw_up(books)[0]), ';')
  expect rows[1][..3] == ["Personnel", cell, "4200,00"]
}
