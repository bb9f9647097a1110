import ./books { plain_terms, small_books }
import ./generated { Plan }
import ./members { Timesheet }
import ./model
import ./sample
import ./terms { Terms }
import ./units { Amount }

test "the statement adds up the members and the purchases" {
  statement = draw_up(small_books())
  expect statement.sections.map(section => section.total.claimed) == [2400, 1095, 0, 0, 0]
  expect statement.total == Outcome(
    entered: 15_150,
    claimed: 3495,
    claimed_twice: 965,
    other_grants: 3390,
    outside_period: 7300,
  )
  expect statement.requested == 1747.50
}

test "a share of personnel is taken after personnel's own limit" {
  var books = small_books()
  equipment = Limit { share_of_personnel: 25 }
  books.set_terms(Terms { ..books.terms, personnel_budget: 2000, equipment })
  statement = draw_up(books)
  expect statement.sections.map(section => section.total.claimed) == [2000, 500, 0, 0, 0]
  expect (statement.line(2)?.outcome.over_limit, statement.line(3)?.outcome.over_limit)
    == (400, 595)
}

test "empty books give an empty statement" {
  statement = draw_up(Books(plain_terms()))
  expect statement.total == Outcome() and statement.requested == 0
}

fn expect_as_modeled(books: Books) {
  statement = draw_up(books)
  modeled = model.lines(books)
  expect statement.sections.flat_map(section => section.lines.map(line => in_cents(line, section)))
    == modeled
  for section in statement.sections {
    expect_total(section.total, modeled.filter(line => line.category == section.category.name))
  }

  expect_total(statement.total, modeled)
  expect statement.requested.units
    == modeled.sum(line => line.claimed) * books.terms.funding_rate.units / 10_000
}

fn in_cents(line: Line, section: Section) -> model.Line {
  model.Line {
    id: line.id,
    name: line.name,
    category: section.category.name,
    entered: line.outcome.entered.units,
    claimed: line.outcome.claimed.units,
    claimed_twice: line.outcome.claimed_twice.units,
    over_ceiling: line.outcome.over_ceiling.units,
    over_limit: line.outcome.over_limit.units,
    no_hours: line.outcome.no_hours.units,
    other_grants: line.outcome.other_grants.units,
    other_work: line.outcome.other_work.units,
    other_period: line.outcome.other_period.units,
    outside_period: line.outcome.outside_period.units,
    rounding: line.outcome.rounding.units,
  }
}

fn expect_total(total: Outcome, lines: [model.Line]) {
  expect total.entered.units == lines.sum(line => line.entered)
  expect total.claimed.units == lines.sum(line => line.claimed)
  causes = lines.flat_map(line => line.causes())
  for cause in outcome.Cause.all {
    expect total.amount_for(cause).units == causes.filter(it => it.0 == cause.name).sum(it => it.1)
  }
}

test "the sample's statement matches the plain model" { expect_as_modeled(sample.sample_books()) }

test "each line's claim and causes match the plain model" (plan: Plan) {
  set_time_limit(120s)
  expect_as_modeled(plan.books())
}

fn claims_in(books: Books) -> List<Euros> {
  draw_up(books).sections.flat_map(section => section.lines.map(line => line.outcome.claimed))
}

test "pay in months with no hours scheduled changes nobody's claim, with or without limits" (
  plan: Plan,
  pay: Amount,
  contributions: Amount,
) {
  set_time_limit(120s)
  before = plan.books()
  period = before.terms.period()
  var after = copy before
  for member in before.members {
    sheets = period.first.year_month()
      .through(period.last.year_month())
      .map(month => member.sheet_for(month))
      .filter(sheet => sheet.scheduled == 0)
    after.enter_sheets(member.id, sheets.map(sheet => Timesheet { ..sheet, pay, contributions }))
  }

  expect claims_in(after) == claims_in(before)
}
