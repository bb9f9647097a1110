import csv
import ./rules/members { Person }
import ./rules/model
import ./testing/example_books { first_year_corrected, reports_of, small_books }
import ./testing/generated { Plan }

fn modeled_row(labels: Str, lines: [model.Line], mark: Str) -> Text {
  (entered, claimed) = (lines.sum(it => it.entered), lines.sum(it => it.claimed))
  causes = List.filled_by(9, at => lines.sum(it => it.causes()[at].1))
  cells = ([entered, claimed, entered - claimed] + causes).map(
    cents => "{cents / 100}{mark}{(cents % 100).zero_pad(2)}"
  )
  "{labels}|{cells.join("|")}".lower_ascii()
}

test "every row of each CSV file matches the plain model" (plan: Plan) {
  set_time_limit(120s)
  books = plan.books()
  modeled = model.statements(books)
  for i, report in reports_of(books) { expect_rows(report, modeled[i]) }
}

fn expect_rows(report: Report, lines: [model.Line]) {
  for (rows, mark) in [
    (csv.rows(with_commas(report), ','), "."),
    (csv.rows(with_semicolons(report), ';'), ","),
  ] {
    expect rows[1..].map(cells => cells.join("|").lower_ascii())
      == lines.map(line => modeled_row("{line.category}|{line.name}", [line], mark))
        + [modeled_row("Total|", lines, mark)]
  }
}

test "a name keeps its own marks in the second file, and can't run as a formula" {
  (name, cell) = each(
    ("Agirre, A.; \"1.5\"", "Agirre, A.; \"1.5\""),
    ("=1+1", "'=1+1"),
    ("Ane;=1+1", "Ane;'=1+1"),
  )
  var books = small_books()
  _ = books.save_member(2, Person { name })
  rows = csv.rows(with_semicolons(reports_of(books)[0]), ';')
  expect rows[1][..3] == ["Personnel", cell, "4200,00"]
}

test "adjustments come after the period's own total, and apart from it" {
  report = copy reports_of(first_year_corrected())[1]
  rows = csv.rows(with_commas(report), ',')
  expect rows[2..].map(cells => cells.join(",")) == [
    "Total,,90000.00,18000.00,72000.00,0.00,0.00,0.00,0.00,0.00,36000.00,36000.00,0.00,0.00",
    ",,,,,,,,,,,,,",
    "Adjustments to submitted periods,Cost,Hours,Amount,,,,,,,,,,",
    "Personnel,Ane,-30.00,-600.00,,,,,,,,,,",
    "Total adjustments,,,-600.00,,,,,,,,,,",
  ]
  expect csv.rows(with_semicolons(report), ';')
    == rows.map(cells => cells.map(cell => cell.replace(".", ",")))
}
