// What each period reports to the funder and asks of it, with the corrections to those that were
// submitted.
import ./books { Books }
import ./declarations { Declared }
import ./statement { Statement, draw_up }
import ./tally { Entry, Measure }
import ./terms { Terms }
import ./units { Euros, percent_of }

// A negative request is an amount to repay.
pub data Report { terms: Terms, statement: Statement, adjustments: List<Entry>, requested: Euros }

// All that a period's papers and CSV files are made from.
pub data Submission { report: Report, declarations: List<Declared> }

pub fn Report.adjusted(self) -> Euros { tally.euros(@adjustments, :everything) }
pub fn Report.with_adjustments(self) -> Euros { @statement.total.claimed + @adjusted() }
fn Report.entries(self) -> List<Entry> { @statement.entries() + @adjustments }

// Returns each period's report. `today` is `draw_up(books)`, here and below.
pub fn reports(books: Books, today: [Statement]) -> List<Report> {
  var all = books.submitted.map(kept => kept.report)
  for i, statement in today[books.submitted.size..] {
    adjustments = if i == 0 { outstanding(books, today) } else { [] }
    all.push(next_report(all, books.terms, statement, adjustments))
  }

  all
}

fn next_report(
  earlier: [Report],
  terms: Terms,
  statement: Statement,
  adjustments: [Entry],
) -> Report {
  var report = Report { terms, statement, adjustments, requested: 0 }
  claimed = earlier.sum(it => it.with_adjustments()) + report.with_adjustments()
  report.requested = percent_of(claimed, terms.funding_rate) - earlier.sum(it => it.requested)
  report
}

// Returns the adjustments that no submitted period has carried. The first open period carries them,
// and if there's none, they're unsettled.
pub fn outstanding(books: Books, today: [Statement]) -> List<Entry> {
  sent = books.submitted.flat_map(kept => kept.report.entries())
  due = today[..books.submitted.size].flat_map(statement => statement.entries())
  tally.changes(sent, due).map(change => Entry { ..change, name: name_for(change, books) })
}

// A record that has been removed has the name that was last submitted.
fn name_for(change: Entry, books: Books) -> Text {
  if books.member(change.id) is some(member) { return member.person.name }
  if books.purchase(change.id) is some(purchase) { purchase.item.name() } else { change.name }
}

// Returns what the first open period would submit.
pub fn next_submission(books: Books) -> Submission {
  report = copy reports(books, draw_up(books))[books.submitted.size]
  period = report.statement.period
  Submission {
    report,
    declarations: books.members.map(member => declarations.of(member, books, period)),
  }
}
