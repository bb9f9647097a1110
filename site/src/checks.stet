// What the finance team should look at before they send the statement.
import locale
import ./address
import ./rules/books { Books }
import ./rules/members { Member }
import ./rules/names
import ./rules/periods { Period }
import ./rules/personnel { MemberWorking, MonthWorking }
import ./rules/purchases { Purchase }
import ./rules/tally { Entry }
import ./rules/units { Euros, Hours }
import ./tracing { Finding }
import ./wording { hours }

// A cut has a negative amount, and what's said of an entry has none.
pub data Check { link: Href, name: Text, summary: Text, color: Text, amount: Euros? }

// Returns the cuts, largest first, then the claims that are held to the pay, the names that were
// entered twice, the shares that have stopped counting, the slips, and last the estimates.
pub fn list(books: Books, period: Period, findings: [Finding]) -> List<Check> {
  cuts = findings.filter(finding => finding.cause.is_cut).sorted_by(finding => -finding.amount)
  var holds = List<Check>(), slips = List<Check>(), estimates = List<Check>()
  for member in books.members {
    working = personnel.work_out(member, period, books.terms.hourly_ceiling)
    if tracing.hold_in(working) is some(summary) {
      holds.push(of_timesheet(member, summary, "claimed"))
    }

    for slip in [slips_in(working), misfits_in(working)] {
      if slip is some(summary) { slips.push(of_timesheet(member, summary, "rounding")) }
    }

    if tracing.estimate_in(working) is some(summary) {
      estimates.push(of_timesheet(member, summary, "outside_period"))
    }
  }

  lapses = books.purchases.filter_map(purchase => of_lapse(purchase, period))
  cuts.map(of_cut) + holds + twins_in(books) + lapses + slips + estimates
}

// `carrier` is the first open period.
pub fn of_adjustment(change: Entry, carrier: Period?) -> Check {
  kind = if carrier is some(period) {
    "Adjustment in {wording.period_name(period)}"
  } else {
    "Unsettled adjustment"
  }

  in_hours = if change.category == :personnel {
    ", {wording.signed_hours(change.hours)}"
  } else {
    ""
  }

  Check {
    link: address.of_line(change.category, change.id),
    name: change.name,
    summary: "{kind}: {change.category.label}{in_hours}",
    color: "adjustment",
    amount: change.amount,
  }
}

fn of_cut(cut: Finding) -> Check {
  Check {
    link: address.of_line(cut.category, cut.id),
    name: cut.name,
    summary: cut.cause.label,
    color: cut.cause.name,
    amount: -cut.amount,
  }
}

fn of_timesheet(member: Member, summary: Str, color: Str) -> Check {
  Check {
    link: address.of_record(:members, member.id),
    name: member.person.name,
    summary,
    color,
    amount: none,
  }
}

fn of_lapse(machine: Purchase, period: Period) -> Check? {
  summary = try tracing.lapse_in(machine, period)
  Check {
    link: address.of_record(:machines, machine.id),
    name: machine.item.name(),
    summary,
    color: "other_period",
    amount: none,
  }
}

data Named { link: Href, name: Text }

fn twins_in(books: Books) -> List<Check> {
  members = books.members.map(it => Named {
    link: address.of_record(:members, it.id),
    name: it.person.name,
  })

  purchases = books.purchases.map(it => Named {
    link: address.of_line(it.item.category(), it.id),
    name: it.item.name(),
  })

  grants = books.other_grants.map(it => Named { link: address.of(:other_grants), name: it.name })
  of_twins(members) + of_twins(purchases) + of_twins(grants)
}

fn of_twins(records: [Named]) -> List<Check> {
  var found = List<Check>()
  for twins in names.twins_among(records.map(record => record.name)) {
    for place in twins {
      others = twins.filter(other => other != place).map(other => "“{records[other].name}”")
      found.push(Check {
        link: records[place].link,
        name: records[place].name,
        summary: "Has the same name as {locale.list(others)}, so rename or remove one",
        color: "claimed_twice",
        amount: none,
      })
    }
  }

  found
}

// Returns the months whose slips are spelled out, and how many more have one.
fn slipped_months(working: MemberWorking) -> (List<MonthWorking>, Int) {
  all = tracing.months_where(working, month => slip_in(month) is not none)
  if all.size > 2 { (all[..1].list(), all.size - 1) } else { (all, 0) }
}

fn slips_in(working: MemberWorking) -> Text? {
  (months, more) = slipped_months(working)
  slips = months.filter_map(month => "{try slip_in(month)} in {wording.month(month.sheet.month)}")
  if slips.is_empty() { return none }

  if more > 0 { "{slips[0]}, and {more} more months" } else { slips.join("; ") }
}

// Gives the project hours that didn't fit, in each month that the list doesn't otherwise account
// for. A cut accounts for hours that are booked twice, and a slip for those that weren't worked.
fn misfits_in(working: MemberWorking) -> Text? {
  has_cut = working.outcome.claimed_twice > 0
  has_slip = slipped_months(working).0.any(month => month.unworked() > 0)
  months = tracing.months_where(working, month => {
    unworked: Hours = if has_slip { month.unworked() } else { 0 }
    (month.hours.twice > 0 and not has_cut) or month.left_out > month.hours.twice + unworked
  })

  if months.is_empty() { return none }

  misfits = months.map(month => "{hours(month.left_out)} in {wording.month(month.sheet.month)}")
  "{locale.list(misfits)} didn't fit in the hours worked"
}

// A slip is a wrong entry that has no disallowed amount to show for it.
pub fn slip_in(month: MonthWorking) -> Text? {
  sheet = month.sheet
  if month.days == 0 { return none }
  if month.unworked() > 0 { return "{hours(month.unworked())} not worked" }
  if sheet.cost() == 0 and sheet.worked() > 0 { return "Hours but no pay" }
  none
}
