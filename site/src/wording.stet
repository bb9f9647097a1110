// How figures and dates are written on the page.
import locale
import time
import ./rules/periods { Period }
import ./rules/pricing { PaidHours }
import ./rules/spans { Span }
import ./rules/units { Euros, Hours, Percent }

pub fn euros(amount: Euros) -> Text { locale.money(amount, "EUR") }
pub fn hours(count: Hours) -> Text { "{locale.number(count)} h" }
pub fn contract_hours(count: Hours) -> Text { "{locale.number(count)} contract hours" }
pub fn percent(share: Percent) -> Text { "{locale.number(share)}%" }

pub fn paid_hours(paid: PaidHours) -> Text {
  if paid.are_from_contract { contract_hours(paid.count) } else { hours(paid.count) }
}

pub fn signed_euros(change: Euros) -> Text { "{sign(change.units)}{euros(max(change, -change))}" }
pub fn signed_hours(change: Hours) -> Text { "{sign(change.units)}{hours(max(change, -change))}" }

fn sign(change: Int) -> Str {
  if change < 0 { "−" } else if change > 0 { "+" } else { "" }
}

pub fn request(amount: Euros) -> Text {
  if amount < 0 { "{euros(-amount)} to repay" } else { euros(amount) }
}

pub fn date(day: time.Date) -> Text { "{day.day} {month(day.year_month())}" }

pub fn month(month: time.YearMonth) -> Text {
  "{locale.month_name(month.month, short: true)} {month.year}"
}

pub fn months(all: [time.YearMonth]) -> Text { locale.list(all.map(month)) }

pub fn estimate(estimated: [time.YearMonth]) -> Text {
  "Project hours in {months(estimated)} are an estimate"
}

pub fn dates(span: Span) -> Text {
  if span.days() == 1 { date(span.first) } else { "{date(span.first)} – {date(span.last)}" }
}

pub fn period_name(period: Period) -> Text { "Period {period.place + 1}" }
pub fn period_with_dates(period: Period) -> Text { "{period_name(period)}: {dates(period.days)}" }

pub fn the_period(period: Period) -> Text {
  if period.is_whole_grant() { "the grant period" } else { "this reporting period" }
}
