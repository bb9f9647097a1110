// The declaration that a member signs for their hours. It may have been submitted, so nothing here
// reads today's books.
import locale
import ../parts/paper { FigureRow, Figures, Paper, Signatures, Weight }
import ../rules/declarations { Declared, DeclaredMonth }
import ../rules/outcome { Outcome }
import ../rules/reporting { Report }
import ../rules/sharing { Split }
import ../rules/spans
import ../rules/units { Euros, Hours }
import ../wording { euros, hours }

pub view Declaration(declared: Declared, report: Report) {
  (name, role) = (declared.person.name, declared.person.role)
  line = report.statement.line(declared.id) else return

  <Paper
    basque="Bazkidearen adierazpena"
    title="Declaration of {name}"
    report={report}
    class="declaration"
  >
    <p>
      "I, " <b>{name}</b> if not role.is_blank() { " ({role})" }
      ", a member of {report.terms.cooperative}, declare that I worked "
      <b class="unbroken">{hours(declared.hours.claimable)}</b>
      " on this project within {wording.the_period(report.statement.period)}, as set out below. None of those hours has been charged to another grant, and in no month do my hours on all projects exceed the hours I worked."
    </p>
    <Figures
      label="Hours of {name}"
      headings={["Month", "Worked", "Other grants", "Other work", "This project"]}
      rows={
        declared.months.map(month => row_of(label_of(month), month.hours, :plain))
          + [row_of("Total hours", declared.hours, :total)]
      }
    />
    <ul class="notes">
      for note in notes(declared, line.outcome) { <li>{note}</li> }
      if line.outcome.over_limit > 0 {
        <li>"The limit on personnel takes off {euros(line.outcome.over_limit)}."</li>
      }
    </ul>
    <p class="conclusion">
      <span>"Claimed for this member"</span><b>{euros(line.outcome.claimed)}</b>
    </p>
    if report.adjustments.first_where(change => change.id == declared.id) is some(change) {
      <p class="adjustment">
        "Apart from that, what was submitted for me in earlier periods is adjusted by "
        <b class="unbroken">{wording.signed_hours(change.hours)}</b> " and "
        <b class="unbroken">{wording.signed_euros(change.amount)}</b> "."
      </p>
    }
    <Signatures signers={[Text(name), "For the cooperative"]}/>
  </Paper>
}

fn row_of(label: Str, split: Split<Hours>, weight: Weight) -> FigureRow {
  figures = [split.total(), split.other_grants + split.twice, split.other_work, split.claimable]
  FigureRow { label, figures: figures.map(count => locale.number(count, decimals: 2)), weight }
}

fn label_of(month: DeclaredMonth) -> Text {
  name = wording.month(month.month)
  days = spans.month(month.month).days()
  if month.days == days { name } else { "{name}, {month.days} of {days} days" }
}

fn notes(declared: Declared, outcome: Outcome) -> List<Text> {
  var all = List<Text>()
  if not declared.other_grants.is_empty() {
    all.push("Other grants: {locale.list(declared.other_grants)}.")
  }

  if declared.left_out > 0 {
    all.push(
      "A further {hours(declared.left_out)} on the timesheet didn't fit in the hours worked, and aren't claimed."
    )
  }

  if not declared.estimated.is_empty() {
    all.push("{wording.estimate(declared.estimated)}, counted by the days within the grant period.")
  }

  if outcome.no_hours > 0 {
    all.push(
      "No hours were entered for {wording.months(declared.without_hours)}, so {euros(outcome.no_hours)} of pay and contributions isn't claimed."
    )
  }

  all + sums(declared, outcome.claimed + outcome.over_limit)
}

// The sums that lead to `claimed`, which is the claim before limits.
fn sums(declared: Declared, claimed: Euros) -> List<Text> {
  paid_hours = declared.paid_hours()
  if paid_hours.count == 0 { return [] }

  var all = List<Text>()
  if paid_hours.are_from_contract and declared.person.contract_hours is some(yearly) {
    all.push(
      "A twelfth of {wording.contract_hours(yearly)} a year for each month with hours scheduled, by its days in the period, comes to {hours(paid_hours.count)}."
    )
  }

  paid = euros(declared.cost_with_hours)
  capped = if declared.rate < declared.hourly_cost { ", at the funder's ceiling" } else { "" }
  wanted = declared.held_to_pay?.wanted else claimed
  all.push(
    "Hourly cost: {paid} ÷ {wording.paid_hours(paid_hours)} = {euros(declared.hourly_cost)}."
  )
  all.push("{hours(declared.hours.claimable)} × {euros(declared.rate)} = {euros(wanted)}{capped}.")

  held = declared.held_to_pay else return all
  elsewhere = declared.hours.other_grants + declared.hours.twice
  all.push(
    if elsewhere == 0 {
      "That's more than was paid, so the claim is held to {euros(claimed)}."
    } else {
      "Other grants come first, with {hours(elsewhere)} × {euros(declared.hourly_cost)} = {euros(held.elsewhere)}. That leaves {euros(claimed)} of the {paid} paid, and the claim is held to that."
    }
  )

  all
}
