// What each period reports to the funder, and asks of it.
import ./books { Books }
import ./statement { Statement }
import ./terms { Terms }
import ./units { Euros, percent_of }

// A negative request is an amount to repay.
pub data Report { terms: Terms, statement: Statement, requested: Euros }

pub fn Report.claimed(self) -> Euros { @statement.total.claimed }

// `today` has each period's statement, as today's books give it.
pub fn reports(books: Books, today: [Statement]) -> List<Report> {
  var all = List<Report>()
  for statement in today { all.push(next_report(all, books.terms, statement)) }
  all
}

fn next_report(earlier: [Report], terms: Terms, statement: Statement) -> Report {
  claimed = earlier.sum(report => report.claimed()) + statement.total.claimed
  requested = percent_of(claimed, terms.funding_rate) - earlier.sum(report => report.requested)
  Report { terms, statement, requested }
}
