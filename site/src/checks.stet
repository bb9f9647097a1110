// Needs a look: what the finance team should see before they send the statement.
import locale
import ./address
import ./rules/books { Books }
import ./rules/members { Member }
import ./rules/monthly { MonthWorking }
import ./rules/names
import ./rules/outcome { Cause }
import ./rules/periods { Period }
import ./rules/personnel { MemberWorking }
import ./rules/purchases { Purchase }
import ./rules/tally { Entry }
import ./rules/units { Amount, Euros, Hours }
import ./tracing { Finding }
import ./wording { dates, euros, hours, percent }

// The lines are listed in this order.
pub type Kind = adjustment | cut | held_claim | twin | lapsed_share | slip | estimate

pub data Check {
  kind: Kind,
  link: Href,
  name: Text,
  summary: Text,
  amount: Euros? = none,  // An adjustment has one, and a cut has a negative one.
  cause: Cause? = none,   // Only a cut has one.
}

// `carrier` is the first open period, which carries the adjustments.
pub fn list(
  books: Books,
  period: Period,
  findings: [Finding],
  adjustments: [Entry],
  carrier: Period?,
) -> List<Check> {
  cuts = findings.filter(finding => finding.cause.is_cut).sorted_by(finding => -finding.amount)
  var all = adjustments.map(change => of_adjustment(change, carrier))
    + cuts.map(of_cut)
    + books.members.flat_map(member => of_member(member, period, books.terms.hourly_ceiling))
    + books.purchases.filter_map(purchase => of_lapse(purchase, period))
    + twins_in(books)
  all.sort_by(check => Int(check.kind))
  all
}

fn of_adjustment(change: Entry, carrier: Period?) -> Check {
  kind = if carrier is some(period) {
    "Adjustment in {wording.period_name(period)}"
  } else {
    "Unsettled adjustment"
  }

  in_hours = if change.category == :personnel {
    ", {wording.signed_hours(change.hours)}"
  } else {
    ""
  }

  Check {
    kind: :adjustment,
    link: address.of_line(change.category, change.id),
    name: change.name,
    summary: "{kind}: {change.category.label}{in_hours}",
    amount: change.amount,
  }
}

fn of_cut(cut: Finding) -> Check {
  Check {
    kind: :cut,
    link: address.of_line(cut.category, cut.id),
    name: cut.name,
    summary: cut.cause.label,
    amount: -cut.amount,
    cause: cut.cause,
  }
}

fn of_member(member: Member, period: Period, ceiling: Amount?) -> List<Check> {
  working = personnel.work_out(member, period, ceiling)
  slips = slips_in(working)
  summaries = [
    (Kind.held_claim, hold_in(working)),
    (Kind.slip, slips.summary()),
    (Kind.slip, misfits_in(working, slips)),
    (Kind.estimate, estimate_in(working)),
  ]

  (link, name) = (address.of_record(:members, member.id), member.person.name)
  summaries.filter_map(((kind, summary)) => Check { kind, link, name, summary: try summary })
}

// Returns none unless the claim is held to the pay.
pub fn hold_in(working: MemberWorking) -> Text? {
  held = try working.held_to_pay()
  "Hours on grants exceed the contract hours, so {euros(held.wanted)} is held to the {euros(working.outcome.claimed)} of pay that's left"
}

// A slip is a wrong entry that has no disallowed amount to show for it.
pub fn slip_in(month: MonthWorking) -> Text? {
  sheet = month.sheet
  if month.days == 0 { return none }
  if month.unworked() > 0 { return "{hours(month.unworked())} not worked" }
  if sheet.cost() == 0 and sheet.worked() > 0 { return "Hours but no pay" }
  none
}

// A member's slips share one line, which spells out these months' and only counts the rest.
data Slips { spelled_out: List<MonthWorking>, more: Int = 0 }

fn slips_in(working: MemberWorking) -> Slips {
  all = working.months_where(month => slip_in(month) is not none)
  if all.size <= 2 { return Slips { spelled_out: all } }
  Slips { spelled_out: all[..1].list(), more: all.size - 1 }
}

fn Slips.summary(self) -> Text? {
  slips =
    @spelled_out.filter_map(month => "{try slip_in(month)} in {wording.month(month.sheet.month)}")
  if slips.is_empty() { return none }

  if @more > 0 { "{slips[0]}, and {@more} more months" } else { slips.join("; ") }
}

fn Slips.says_not_worked(self) -> Bool { @spelled_out.any(month => month.unworked() > 0) }

// Gives the project hours that didn't fit, in each month that no other line accounts for. A cut
// accounts for hours that are booked twice. The slips account for those that weren't worked, but
// only if the reader sees those words: "10 h not worked in Jan 2026, and 2 more months" sends them
// to look for more, while "Hours but no pay in Jan 2026, and 2 more months" would hide them.
fn misfits_in(working: MemberWorking, slips: Slips) -> Text? {
  has_cut = working.outcome.claimed_twice > 0
  says_not_worked = slips.says_not_worked()
  months = working.months_where(month => {
    in_slips: Hours = if says_not_worked { month.unworked() } else { 0 }
    (month.hours.twice > 0 and not has_cut) or month.left_out > month.hours.twice + in_slips
  })

  if months.is_empty() { return none }

  misfits = months.map(month => "{hours(month.left_out)} in {wording.month(month.sheet.month)}")
  "{locale.list(misfits)} didn't fit in the hours worked"
}

// Returns none if no month's hours are an estimate.
fn estimate_in(working: MemberWorking) -> Text? {
  months = working.months_where(month => month.is_estimate())
  if months.is_empty() { none } else { wording.estimate(months.map(month => month.sheet.month)) }
}

fn of_lapse(machine: Purchase, period: Period) -> Check? {
  summary = try lapse_in(machine, period)
  Check {
    kind: :lapsed_share,
    link: address.of_record(:machines, machine.id),
    name: machine.item.name(),
    summary,
  }
}

// Returns none unless a share that was entered for some of the period's days has stopped counting.
pub fn lapse_in(purchase: Purchase, period: Period) -> Text? {
  lapsed = purchase.lapsed_shares(period.days).sorted_by(own => (own.days.first, own.days.last))
  if lapsed.is_empty() { return none }
  sentences =
    lapsed.map(own => "The {percent(own.share)} entered for {dates(own.days)} no longer counts.")
  "{sentences.join(" ")} This period has the usual share of {percent(purchase.share_for(period.days))}"
}

data Named { link: Href, name: Text }

fn twins_in(books: Books) -> List<Check> {
  members = books.members.map(it => Named {
    link: address.of_record(:members, it.id),
    name: it.person.name,
  })

  purchases = books.purchases.map(it => Named {
    link: address.of_line(it.item.category(), it.id),
    name: it.item.name(),
  })

  grants = books.other_grants.map(it => Named { link: address.of(:other_grants), name: it.name })
  of_twins(members) + of_twins(purchases) + of_twins(grants)
}

fn of_twins(records: [Named]) -> List<Check> {
  var found = List<Check>()
  for twins in names.twins_among(records.map(record => record.name)) {
    for place in twins {
      others = twins.filter(other => other != place).map(other => "“{records[other].name}”")
      found.push(Check {
        kind: :twin,
        link: records[place].link,
        name: records[place].name,
        summary: "Has the same name as {locale.list(others)}, so rename or remove one",
      })
    }
  }

  found
}
