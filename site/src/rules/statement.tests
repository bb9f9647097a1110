import ../testing/example_books {
  ane_on_contract, months_of_two_years, plain_terms, press_for_two_years, small_books, with_limits,
}
import ../testing/generated { Plan }
import ./members { Person, Timesheet }
import ./model
import ./sample
import ./terms { Terms }
import ./units { Amount }

test "the statement adds up the members and the purchases" {
  statement = draw_up(small_books())[0]
  expect statement.sections.map(section => section.total.claimed) == [2400, 1095, 0, 0, 0]
  expect statement.total == Outcome(
    entered: 15_150,
    claimed: 3495,
    claimed_twice: 965,
    other_grants: 3390,
    outside_period: 7300,
  )
}

test "a share of personnel is taken after personnel's own limit" {
  var books = small_books()
  equipment = Limit { share_of_personnel: 25 }
  books.set_terms(Terms { ..books.terms, personnel_budget: 2000, equipment })
  statement = draw_up(books)[0]
  expect statement.sections.map(section => section.total.claimed) == [2000, 500, 0, 0, 0]
  expect (statement.line(2)?.outcome.over_limit, statement.line(3)?.outcome.over_limit)
    == (400, 595)
}

test "empty books give an empty statement" {
  statement = draw_up(Books(plain_terms()))[0]
  expect statement.total == Outcome()
}

fn expect_as_modeled(books: Books) {
  (statements, modeled) = (draw_up(books), model.statements(books))
  expect statements.size == modeled.size
  for i, statement in statements { expect_lines(statement, modeled[i]) }
}

fn expect_lines(statement: Statement, modeled: [model.Line]) {
  expect statement.sections.flat_map(section => section.lines.map(line => in_cents(line, section)))
    == modeled
  for section in statement.sections {
    expect_total(section.total, modeled.filter(line => line.category == section.category.name))
  }

  expect_total(statement.total, modeled)
}

fn in_cents(line: Line, section: Section) -> model.Line {
  model.Line {
    id: line.id,
    name: line.name,
    category: section.category.name,
    entered: line.outcome.entered.units,
    hours: line.hours.units,
    claimed: line.outcome.claimed.units,
    claimed_twice: line.outcome.claimed_twice.units,
    over_ceiling: line.outcome.over_ceiling.units,
    over_limit: line.outcome.over_limit.units,
    no_hours: line.outcome.no_hours.units,
    other_grants: line.outcome.other_grants.units,
    other_work: line.outcome.other_work.units,
    other_period: line.outcome.other_period.units,
    outside_period: line.outcome.outside_period.units,
    rounding: line.outcome.rounding.units,
  }
}

fn expect_total(total: Outcome, lines: [model.Line]) {
  expect total.entered.units == lines.sum(line => line.entered)
  expect total.claimed.units == lines.sum(line => line.claimed)
  causes = lines.flat_map(line => line.causes())
  for cause in outcome.Cause.all {
    expect total.amount_for(cause).units == causes.filter(it => it.0 == cause.name).sum(it => it.1)
  }
}

test "the sample's statement matches the plain model" { expect_as_modeled(sample.sample_books()) }

test "each line's claim and causes match the plain model" (plan: Plan) {
  set_time_limit(120s)
  expect_as_modeled(plan.books())
}

// The generated books seldom have other grants taking just some of the pay that a claim needs.
type AboutAYear = Hours where 900 <= it <= 1900
type Scheduled = Hours where 0 <= it <= 150
type Ceiling = Euros where 15 <= it <= 40

test "a claim that's near to the pay matches the plain model" (
  contract_hours: AboutAYear,
  project: Scheduled,
  elsewhere: Scheduled,
  ceiling: Ceiling,
) {
  expect_as_modeled(
    ane_on_contract(
      contract_hours: contract_hours,
      project: project,
      elsewhere: elsewhere,
      ceiling: ceiling,
    )
  )
}

fn claims_in(books: Books) -> List<Euros> {
  draw_up(books).flat_map(statement => statement.entries().map(entry => entry.amount))
}

test "pay in months with no hours scheduled changes nobody's claim, with or without limits" (
  plan: Plan,
  pay: Amount,
  contributions: Amount,
) {
  set_time_limit(120s)
  before = plan.books()
  grant = before.terms.grant()
  var after = copy before
  for member in before.members {
    sheets = grant.first.year_month()
      .through(grant.last.year_month())
      .map(month => member.sheet_for(month))
      .filter(sheet => sheet.scheduled == 0)
    after.enter_sheets(member.id, sheets.map(sheet => Timesheet { ..sheet, pay, contributions }))
  }

  expect claims_in(after) == claims_in(before)
}

fn claims_for(books: Books, category: Category) -> List<Euros> {
  draw_up(books).map(statement => statement.sections[Int(category)].total.claimed)
}

test "a machine isn't claimed twice over two periods" {
  expect claims_in(press_for_two_years()) == [12_000, 6000]
  expect draw_up(press_for_two_years())[1].total == Outcome(
    entered: 36_000,
    claimed: 6000,
    claimed_twice: 6000,
    other_period: 12_000,
    outside_period: 12_000,
  )
}

test "a period has what earlier ones left of a limit, and what a limit cut isn't claimed later" {
  expect claims_for(with_limits(1000, 4000), :travel) == [2000, 1000]
  expect claims_for(with_limits(1000, 4000), :subcontracting) == [1000, 3200]
  expect claims_for(with_limits(3000, 1000), :subcontracting) == [2400, 1000]
}

test "what a limit cut from one period doesn't use up a machine's price" {
  var books = press_for_two_years()
  books.enter_sheets(books.save_member(none, Person { name: "Ane" }), months_of_two_years()[12..])
  books.set_terms(Terms { ..books.terms, equipment: Limit { share_of_personnel: 100 } })
  expect claims_for(books, :equipment) == [0, 12_000]
}
