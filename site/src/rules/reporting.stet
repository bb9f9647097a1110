// What each period reports to the funder and asks of it, with the corrections to those that were
// submitted.
import ./books { Books, has_a_period_for_each_submission }
import ./declarations { Declared }
import ./statement { Statement, draw_up, keeps_limits, keeps_prices }
import ./tally { Entry, Measure }
import ./terms { Terms }
import ./units { Euros, percent_of }

// A negative request is an amount to repay.
pub data Report { terms: Terms, statement: Statement, adjustments: List<Entry>, requested: Euros }

// All that a period's papers and CSV files are made from.
pub data Submission { report: Report, declarations: List<Declared> }

pub fn Report.adjusted(self) -> Euros { tally.euros(@adjustments, :everything) }

pub fn Report.with_adjustments(self) -> Euros {
  claim result.units == cents_in(self)

  @statement.total.claimed + @adjusted()
}

spec fn Report.listed(self) -> [Entry] { @statement.listed() + @adjustments }

fn Report.entries(self) -> List<Entry> {
  claim result == @listed()

  @statement.entries() + @adjustments
}

// Returns each period's report. `today` is `draw_up(books)`, here and below.
pub fn reports(books: Books, today: [Statement]) -> List<Report> {
  require books.submitted.size <= today.size
  spec open = books.submitted.size
  claim result.size == today.size
  claim every i, kept in books.submitted { identical(result[i], kept.report) }
  claim every i in open..result.size {
    result[i].statement == today[i]
      and result[i].terms == books.terms
      and (i == open or result[i].adjustments.is_empty())
  }

  claim if open < today.size { settles(result[open].adjustments, books, today) }
  claim every i in open..result.size { result[i].requests_the_rest(result[..i]) }

  var all = books.submitted.map(kept => kept.report)
  for i, statement in today[books.submitted.size..] {
    invariant i == 0 or settles(all[open].adjustments, books, today)

    adjustments = if i == 0 { outstanding(books, today) } else { [] }
    all.push(next_report(all, books.terms, statement, adjustments))
  }

  all
}

fn next_report(
  earlier: [Report],
  terms: Terms,
  statement: Statement,
  adjustments: [Entry],
) -> Report {
  claim result.terms == terms
    and result.statement == statement
    and result.adjustments == adjustments
  claim result.requests_the_rest(earlier)

  var report = Report { terms, statement, adjustments, requested: 0 }
  claimed = earlier.sum(it => it.with_adjustments()) + report.with_adjustments()
  report.requested = percent_of(claimed, terms.funding_rate) - earlier.sum(it => it.requested)
  report
}

// The requests to date come to the funding rate of all that's claimed to date, rounded down.
spec fn Report.requests_the_rest(self, earlier: [Report]) -> Bool {
  claimed = earlier.sum(it => cents_in(it)) + cents_in(self)
  earlier.sum(it => it.requested.units) + @requested.units
    == claimed * @terms.funding_rate.units / 10_000
}

spec fn cents_in(report: Report) -> Int {
  report.statement.total.claimed.units + report.adjustments.sum(change => change.amount.units)
}

// With these adjustments, the submitted periods come to what today's books give them.
spec fn settles(adjustments: [Entry], books: Books, today: [Statement]) -> Bool {
  every measure: Measure {
    tally.total(books.submitted.flat_map(kept => kept.report.listed()), measure)
        + tally.total(adjustments, measure)
      == tally.total(today[..books.submitted.size].flat_map(it => it.listed()), measure)
  }
}

// Over all periods, and with every adjustment, each line comes to what today's books give it. So no
// category exceeds its limit, and no purchase its price.
pub proof fn adds_up(books: Books) {
  claim if draw_up(books) returns today
      and reports(books, today) returns all
      and outstanding(books, today) returns pending {
    counted = all.flat_map(report => report.listed()) + unsettled(pending, books)
    (every measure: Measure {
      tally.total(counted, measure) == tally.total(today.flat_map(it => it.listed()), measure)
    })
      and keeps_limits(books, counted)
      and keeps_prices(books, counted)
  }

  has_a_period_for_each_submission(books)
  if draw_up(books) returns today
      and reports(books, today) returns all
      and outstanding(books, today) returns pending {
    prove every measure: Measure {
      tally.total(all.flat_map(report => report.listed()) + unsettled(pending, books), measure)
        == tally.total(today.flat_map(it => it.listed()), measure)
    } by {
      open = books.submitted.size
      submitted_periods_add(all, books.submitted, open, measure)
      open_periods_add(all, today, open, all.size, measure)
    }
  }
}

spec fn unsettled(pending: [Entry], books: Books) -> [Entry] {
  if books.submitted.size > books.divisions.size { pending } else { [] }
}

proof fn submitted_periods_add(all: [Report], submitted: [Submission], end: Int, measure: Measure) {
  require 0 <= end <= submitted.size <= all.size
  require every i, kept in submitted { identical(all[i], kept.report) }
  claim tally.total(all[..end].flat_map(report => report.listed()), measure)
    == tally.total(submitted[..end].flat_map(kept => kept.report.listed()), measure)

  if end > 0 { submitted_periods_add(all, submitted, end - 1, measure) }
}

// The open periods before `end` add their own claims, and the first one's adjustments.
proof fn open_periods_add(
  all: [Report],
  today: [Statement],
  open: Int,
  end: Int,
  measure: Measure,
) {
  require 0 <= open <= end <= all.size and all.size == today.size
  require every i in open..all.size {
    all[i].statement == today[i] and (i == open or all[i].adjustments.is_empty())
  }

  claim tally.total(all[..end].flat_map(report => report.listed()), measure)
      - tally.total(all[..open].flat_map(report => report.listed()), measure)
    == tally.total(today[..end].flat_map(it => it.listed()), measure)
      - tally.total(today[..open].flat_map(it => it.listed()), measure)
      + if open < end { tally.total(all[open].adjustments, measure) } else { 0 }

  if open < end { open_periods_add(all, today, open, end - 1, measure) }
}

// Returns the adjustments that no submitted period has carried. The first open period carries them,
// and if there's none, they're unsettled.
pub fn outstanding(books: Books, today: [Statement]) -> List<Entry> {
  require books.submitted.size <= today.size
  claim settles(result, books, today)
  claim every change in result { change.amount != 0 or change.hours != 0 }

  sent = books.submitted.flat_map(kept => kept.report.entries())
  due = today[..books.submitted.size].flat_map(statement => statement.entries())
  tally.changes(sent, due).map(change => Entry { ..change, name: name_for(change, books) })
}

// A record that has been removed has the name that was last submitted.
fn name_for(change: Entry, books: Books) -> Text {
  if books.member(change.id) is some(member) { return member.person.name }
  if books.purchase(change.id) is some(purchase) { purchase.item.name() } else { change.name }
}

// Returns what the first open period would submit.
pub fn next_submission(books: Books) -> Submission {
  require books.submitted.size <= books.divisions.size
  claim result.report.statement.period == books.periods()[books.submitted.size]

  report = copy reports(books, draw_up(books))[books.submitted.size]
  period = report.statement.period
  Submission {
    report,
    declarations: books.members.map(member => declarations.of(member, books, period)),
  }
}
