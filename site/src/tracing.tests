import messages
import ./rules/model
import ./rules/purchases { Charge }
import ./testing/dates { day }
import ./testing/example_books { small_books }
import ./testing/generated { Plan }

with Intl = messages.English {}

test "the findings are the plain model's disallowed amounts, each with its line and cause" (
  plan: Plan,
) {
  set_time_limit(120s)
  books = plan.books()
  modeled = model.statements(books)
  for i, drawn_up in statement.draw_up(books) {
    expect_findings(findings(books, drawn_up), modeled[i])
  }
}

fn expect_findings(found: [Finding], lines: [model.Line]) {
  var modeled = List<Text>()
  for line in lines {
    for (cause, cents) in line.causes() {
      if cents > 0 {
        modeled.push("{line.id} {line.name} {line.category} {cause} {cents}")
      }
    }
  }

  expect found.map(it => "{it.id} {it.name} {it.category.name} {it.cause.name} {it.amount.units}")
    == modeled
}

fn reason_for_lathe(books: Books) -> Text {
  found = findings(books, statement.draw_up(books)[0])
  found.first_where(it => it.name == "Lathe" and it.cause == :claimed_twice)?.reason else ""
}

test "a grant that was charged for other days is named only when the whole price is the cause" {
  var books = small_books()
  grant = books.save_grant(none, "Olatu")
  later = Charge { grant, amount: 100, first_day: day("2027-01-01"), last_day: day("2027-12-31") }
  books.replace_charge(3, none, later)
  expect reason_for_lathe(books)
    == "€2,555.00 of its €3,650.00 in the period has been charged to Itsas. That leaves €1,095.00 of this project's €1,460.00."

  books.replace_charge(3, later, Charge { ..later, amount: 5000 })
  expect reason_for_lathe(books)
    == "€10,110.00 of its €10,950.00 price has been charged to Itsas and Olatu. That leaves €840.00 of this project's €1,460.00."
}
