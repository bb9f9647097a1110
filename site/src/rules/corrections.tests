// Generated runs of submitting, correcting and reopening.
import json
import ../testing/example_books { reports_of, submit_next }
import ../testing/generated { Months, Plan }
import ./books { Books, read }
import ./members { Person }
import ./model
import ./purchases { Expense, Kind }
import ./reporting { Report, Submission }
import ./statement { draw_up }
import ./tally { Measure }
import ./terms { Limit, Terms }
import ./units { Amount, ContractHours, Percent }

// A `Months` picks one of whatever there is, counting round.
type Correction =
  | enter(generated.Entry)
  | remove(Months)
  | move(Months, Kind)
  | set_terms(Percent, personnel: Amount?, equipment: Limit)
  | set_contract(Months, ContractHours?)
  | divide(Months)
  | join

data Round { reopens: Bool, submits: Bool, corrections: [Correction; 2] }

// A correction that would move a submitted period is refused, and the run goes on.
fn correct(edit books: Books, correction: Correction) {
  match correction {
    :enter(entry) => generated.enter(edit books, entry)
    :remove(pick) => {
      books.remove(pick % books.next_id)

      // The generated entries are for three members and three other grants.
      if books.members.size < 3 {
        _ = books.save_member(none, Person { name: "Member {books.next_id}" })
      }

      if books.other_grants.size < 3 { _ = books.save_grant(none, "Grant {books.next_id}") }
    }
    :move(pick, kind) => {
      purchase = copy (books.purchases.get(pick % max(books.purchases.size, 1)) else return)
      :expense(expense) = purchase.item else return
      _ = books.save_purchase(purchase.id, :expense(Expense { ..expense, kind }))
    }
    :set_terms(funding_rate, personnel_budget, equipment) =>
      books.set_terms(Terms { ..books.terms, funding_rate, personnel_budget, equipment })
    :set_contract(pick, contract_hours) => {
      member = copy books.members[pick % books.members.size]
      _ = books.save_member(member.id, Person { ..member.person, contract_hours })
    }
    :divide(pick) => {
      month = books.terms.first_day.year_month().plus_months(pick - 1) else return
      books.divide_after(month) catch _ {}
    }
    :join => books.remove_division(books.divisions.last() else return) catch _ {}
  }
}

fn expect_as_modeled(reports: [Report], modeled: [model.Report]) {
  expect reports.map(it => it.requested.units) == modeled.map(it => it.requested)
  for i, report in reports {
    expect report.statement.entries().map(it => it.amount.units)
      == modeled[i].lines.map(it => it.claimed)
    expect report.adjustments.size == modeled[i].adjustments.size
    expect Map.of(
      report.adjustments,
      it => ((Int(it.id), Text(it.category.name)), (it.hours.units, it.amount.units)),
    ) == modeled[i].adjustments
  }
}

fn expect_as_if_never_submitted(books: Books) {
  var counted = reports_of(books).flat_map(it => it.statement.entries() + it.adjustments)
  if books.submitted.size == books.periods().size {
    counted += reporting.outstanding(books, draw_up(books))
  }

  var open = copy books
  for kept in reverse books.submitted { open.reopen(kept) }
  due = reports_of(open).flat_map(it => it.statement.entries())
  for it in counted + due {
    for measure in [Measure.line(it.id, it.category), Measure.hours(it.id, it.category)] {
      expect tally.euros(counted, measure) == tally.euros(due, measure)
    }
  }
}

test "adjustments and requests match the plain model, and what was submitted stays as it was" (
  plan: Plan,
  rounds: [Round; 3],
) {
  set_time_limit(300s)
  var books = plan.books(), sent = List<model.Report>(), kept = List<Submission>()
  for i, round in rounds {
    if round.reopens and not round.submits and kept.pop() is some(latest) {
      books.reopen(latest)
      _ = sent.pop()
    }

    if (i == 0 or round.submits) and sent.size < books.periods().size {
      sent.push(copy model.reports(books, sent)[sent.size])
      submit_next(edit books)
      kept.push(books.submitted[kept.size])
    }

    for correction in round.corrections { correct(edit books, correction) }
    expect books.submitted == kept
    expect_as_modeled(reports_of(books), model.reports(books, sent))
  }

  expect_as_if_never_submitted(books)
  expect read(json.encode(books)) == books
}
