// Puts into words why each disallowed amount was disallowed.
import fields
import locale
import ./rules/books { Books }
import ./rules/members { Member }
import ./rules/names { Id }
import ./rules/outcome { Cause }
import ./rules/periods { Period }
import ./rules/personnel { MemberWorking }
import ./rules/pricing { PaidHours }
import ./rules/purchases { Purchase }
import ./rules/spans { Span }
import ./rules/spreading
import ./rules/statement { Line, Section, Statement }
import ./rules/terms { Category }
import ./rules/units { Euros, cost_of }
import ./wording { dates, euros, hours, percent }

pub data Finding {
  id: Id,
  name: Text,
  category: Category,
  cause: Cause,
  amount: Euros,
  reason: Text,
}

pub Finding is fields.Fields

// There's one finding for each cause of each line, unless its amount is zero.
pub fn findings(books: Books, statement: Statement) -> List<Finding> {
  var found = List<Finding>()
  for section in statement.sections {
    for line in section.lines {
      for cause in Cause.all {
        amount = line.outcome.amount_for(cause)
        if amount == 0 { continue }
        reason = reason_for(cause, line, section, books, statement.period)
        found.push(Finding {
          id: line.id,
          name: line.name,
          category: section.category,
          cause,
          amount,
          reason,
        })
      }
    }
  }

  found
}

fn reason_for(cause: Cause, line: Line, section: Section, books: Books, period: Period) -> Text {
  if cause == :over_limit { return limit_reason(section) }
  if books.member(line.id) is some(member) { return member_reason(cause, member, books, period) }
  purchase = books.purchase(line.id) else panic("a line has no source")
  purchase_reason(cause, purchase, books, period, line.earlier)
}

fn limit_reason(section: Section) -> Text {
  before = euros(section.total.claimed + section.total.over_limit)
  most = section.most else panic("only a limit can cut a category")
  var limit = euros(section.earlier + most)
  if section.earlier > 0 { limit += ", of which earlier periods left {euros(most)}" }
  shared = if section.lines.count(line => line.outcome.over_limit > 0) > 1 {
    " The cut is shared in proportion."
  } else {
    ""
  }

  "{section.category.label} came to {before}, and its limit is {limit}.{shared}"
}

fn member_reason(cause: Cause, member: Member, books: Books, period: Period) -> Text {
  working = personnel.work_out(member, period, books.terms.hourly_ceiling)
  (split, hourly_cost, rate) = (working.hours, working.hourly_cost, working.rate)
  (amount, paid_hours) = (working.outcome.amount_for(cause), working.paid_hours())
  at_cost = "at {euros(hourly_cost)} an hour"
  basis = basis_note(paid_hours)
  match cause {
    :claimed_twice => {
      short = shortfall_note(amount, cost_of(split.twice, hourly_cost))
      "Other grants already have {hours(split.twice)} of this project's hours, {at_cost}: {clashes_in(working)}.{short}{basis}"
    }
    :over_ceiling => {
      in_full = cost_of(split.claimable, hourly_cost) - cost_of(split.claimable, rate)
      short = shortfall_note(amount, in_full)
      "An hour costs {euros(hourly_cost)} and the ceiling is {euros(rate)}, so {euros(hourly_cost - rate)} comes off each of {hours(split.claimable)}.{short}{basis}"
    }
    :no_hours => "Pay for {months_without_hours(working)}, with no hours scheduled."
    :other_grants => {
      short = shortfall_note(amount, cost_of(split.other_grants, hourly_cost))
      "{hours(split.other_grants)} on {grants_in(working, books)}, {at_cost}.{short}{basis}"
    }
    :other_work if paid_hours.are_from_contract => "{hours(pricing.unused_of(paid_hours.count, split))} that neither this project nor another grant has, {at_cost}.{basis}"
    :other_work if paid_hours.count == 0 => "No hours were worked in {wording.the_period(period)}."
    :other_work => "{hours(split.other_work)} on the cooperative's other work, {at_cost}."
    :other_period => "Pay for {times_paid(working, month => days_in_other_periods(month, period))}."
    :outside_period =>
      "Pay for {times_paid(working, month => month.days() - month.days_within(period.grant))}."
    :rounding => "The hourly cost and each amount are rounded down to the cent.{basis}"
    :over_limit => panic("a limit belongs to a category")
  }
}

// The hours worked are the usual basis for an hourly cost, so only contract hours get a note.
fn basis_note(paid_hours: PaidHours) -> Text {
  if not paid_hours.are_from_contract { return "" }
  " The hourly cost is from {wording.paid_hours(paid_hours)}."
}

// Hours beyond a contract's can come to more, `in_full`, than the pay has left for their cause.
fn shortfall_note(amount: Euros, in_full: Euros) -> Text {
  if amount < in_full { " The pay covers only {euros(amount)} of that." } else { "" }
}

fn clashes_in(working: MemberWorking) -> Text {
  months = working.months_where(month => month.hours.twice > 0)
  locale.list(months.map(it => "{hours(it.hours.twice)} in {wording.month(it.sheet.month)}"))
}

fn grants_in(working: MemberWorking, books: Books) -> Text {
  months = working.months_where(month => month.hours.other_grants + month.hours.twice > 0)
  grants = books.other_grants.filter(grant => months.any(it => it.sheet.hours_on(grant.id) > 0))
  locale.list(grants.map(grant => Text(grant.name)))
}

fn months_without_hours(working: MemberWorking) -> Text {
  months = working.months_where(month => month.cost_without_hours() > 0)
  wording.months(months.map(month => month.sheet.month))
}

fn days_in_other_periods(span: Span, period: Period) -> Int {
  span.days_within(period.grant) - span.days_within(period.days)
}

// Names the months that have pay, as far as `days_of` counts their days.
fn times_paid(working: MemberWorking, days_of: fn(Span) -> Int) -> Text {
  var whole = List<Text>(), partial = List<Text>()
  for month in working.months_where(month => month.sheet.cost() > 0) {
    span = spans.month(month.sheet.month)
    days = days_of(span)
    if days == 0 { continue }
    name = wording.month(month.sheet.month)
    if days == span.days() {
      whole.push(name)
    } else {
      partial.push("{days.with_noun("day", "days")} of {name}")
    }
  }

  locale.list(
    if whole.size > 3 { ["{whole.size} whole months"] + partial } else { whole + partial }
  )
}

fn purchase_reason(
  cause: Cause,
  purchase: Purchase,
  books: Books,
  period: Period,
  earlier: Euros,
) -> Text {
  working = spreading.work_out(purchase, period, earlier)
  is_price_the_cause = working.taken > spreading.charged_within(purchase, period)
  to_blame = purchase.charges.filter(
    charge => charge.amount > 0
      and (is_price_the_cause or purchase.days_charged(charge).days_within(period.days) > 0)
  )
  names = books.other_grants.filter(grant => to_blame.any(charge => charge.grant == grant.id))
  others = locale.list(names.map(grant => Text(grant.name)))
  had = if is_price_the_cause {
    "{euros(purchase.charged())} of its {euros(purchase.item.price())} price has been charged to {others}"
  } else {
    "{euros(working.taken)} of its {euros(working.cost_in_period)} in the period has been charged to {others}"
  }

  left = "That leaves {euros(working.outcome.claimed)} of this project's {euros(working.wanted)}."
  span = purchase.item.span()
  days_outside = working.days - span.days_within(period.grant)
  the_grant = if period.is_whole_grant() { "the period" } else { "the grant period" }
  match cause {
    :claimed_twice if working.over_price > 0 => "Of its {euros(purchase.item.price())} price, other grants have been charged {euros(purchase.charged())} and earlier periods claim {euros(earlier)}. {left}"
    :claimed_twice => "{had}. {left}"
    :other_grants if working.outcome.claimed_twice > 0 =>
      "{had}. This is the part outside this project's share."
    :other_grants => "{had}."
    :other_work => "This project has {percent(purchase.share_for(period.days))} of its use, and no grant has been charged for this part."
    :other_period if working.days_in_period + days_outside == 0 =>
      "It falls on {dates(span)}, within the grant but not this period."
    :other_period => "{days_in_other_periods(span, period).with_commas()} of its {working.days.with_commas()} days are within the grant but not this period."
    :outside_period if days_outside == working.days =>
      "It falls on {dates(span)}, wholly outside {the_grant}."
    :outside_period => "{days_outside.with_commas()} of its {working.days.with_commas()} days are outside {the_grant}."
    :over_ceiling | :no_hours | :rounding | :over_limit =>
      panic("a purchase's own working has no such cause")
  }
}
