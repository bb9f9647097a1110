// The declaration that a member signs for their hours.
import locale
import ../parts/paper { FigureRow, Figures, Paper, Signatures, Weight }
import ../rules/members { Member }
import ../rules/personnel { MemberWorking, MonthWorking }
import ../rules/sharing { Split }
import ../rules/spans
import ../rules/units { Hours }
import ../store
import ../tracing
import ../wording { euros, hours }

pub view Declaration(member: Member) {
  live working = store.working_for(member)
  live months = tracing.months_where(@working, month => month.days > 0)
  (name, role) = (member.person.name, member.person.role)
  line = store.drawn_up.line(member.id) else return

  <Paper
    basque="Bazkidearen adierazpena"
    title="Declaration of {name}"
    report={store.report}
    class="declaration"
  >
    <p>
      "I, " <b>{name}</b> if not role.is_blank() { " ({role})" }
      ", a member of {store.terms.cooperative}, declare that I worked "
      <b class="unbroken">{hours(@working.hours.claimable)}</b>
      " on this project within {wording.the_period(store.period)}, as set out below. None of those hours has been charged to another grant, and in no month do my hours on all projects exceed the hours I worked."
    </p>
    <Figures
      label="Hours of {name}"
      headings={["Month", "Worked", "Other grants", "Other work", "This project"]}
      rows={
        @months.map(month => row_of(label_of(month), month.hours, :plain))
          + [row_of("Total hours", @working.hours, :total)]
      }
    />
    <ul class="notes">
      for note in notes(@working, @months) { <li>{note}</li> }
      if line.outcome.over_limit > 0 {
        <li>"The limit on personnel takes off {euros(line.outcome.over_limit)}."</li>
      }
    </ul>
    <p class="conclusion">
      <span>"Claimed for this member"</span><b>{euros(line.outcome.claimed)}</b>
    </p>
    <Signatures signers={[Text(name), "For the cooperative"]}/>
  </Paper>
}

fn row_of(label: Str, split: Split<Hours>, weight: Weight) -> FigureRow {
  figures = [split.total(), split.other_grants + split.twice, split.other_work, split.claimable]
  FigureRow { label, figures: figures.map(count => locale.number(count, decimals: 2)), weight }
}

fn label_of(month: MonthWorking) -> Text {
  name = wording.month(month.sheet.month)
  days = spans.month(month.sheet.month).days()
  if month.days == days { name } else { "{name}, {month.days} of {days} days" }
}

fn notes(working: MemberWorking, months: [MonthWorking]) -> List<Text> {
  var all = List<Text>()
  grants = store.current.other_grants.filter(
    grant => months.any(month => month.sheet.hours_on(grant.id) > 0)
  )
  if not grants.is_empty() {
    all.push("Other grants: {locale.list(grants.map(grant => Text(grant.name)))}.")
  }

  left_out = working.left_out()
  if left_out > 0 {
    all.push(
      "A further {hours(left_out)} on the timesheet didn't fit in the hours worked, and aren't claimed."
    )
  }

  if tracing.estimate_in(working) is some(estimate) {
    all.push("{estimate}, counted by the days within the grant period.")
  }

  if working.outcome.no_hours > 0 {
    all.push(
      "No hours were entered for {tracing.months_without_hours(working)}, so {euros(working.outcome.no_hours)} of pay and contributions isn't claimed."
    )
  }

  if working.hours.total() > 0 {
    all.push(
      "Hourly cost: {euros(working.cost_with_hours)} ÷ {hours(working.hours.total())} = {euros(working.hourly_cost)}."
    )
    capped = if working.rate < working.hourly_cost { ", at the funder's ceiling" } else { "" }
    all.push(
      "{hours(working.hours.claimable)} × {euros(working.rate)} = {euros(working.outcome.claimed)}{capped}."
    )
  }

  all
}
