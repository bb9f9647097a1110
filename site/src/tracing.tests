import messages
import ./rules/generated { Plan }
import ./rules/model

with Intl = messages.English {}

test "the findings are the plain model's disallowed amounts, each with its line and cause" (
  plan: Plan,
) {
  set_time_limit(120s)
  books = plan.books()
  var modeled = List<Text>()
  for line in model.lines(books) {
    for (cause, cents) in line.causes() {
      if cents > 0 {
        modeled.push("{line.id} {line.name} {line.category} {cause} {cents}")
      }
    }
  }

  found = findings(books, statement.draw_up(books))
  expect found.map(it => "{it.id} {it.name} {it.category.name} {it.cause.name} {it.amount.units}")
    == modeled
}
