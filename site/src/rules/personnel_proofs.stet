// The proof that compares two members, kept apart from the sums that it's about.
part of personnel

// Months with no hours scheduled make no difference to a claim, whatever was paid in them.
pub proof fn only_months_with_hours_count(a: Member, b: Member, period: Period, ceiling: Amount?) {
  require with_hours(a.sheets) == with_hours(b.sheets)
  require a.person.contract_hours == b.person.contract_hours
  claim if work_out(a, period, ceiling) returns first
      and work_out(b, period, ceiling) returns second {
    first.outcome.claimed == second.outcome.claimed
  }

  if work_out(a, period, ceiling) returns first and work_out(b, period, ceiling) returns second {
    add_no_hours(a.sheets, first.months, period.days)
    add_no_hours(b.sheets, second.months, period.days)
    prove first.hours == second.hours
    prove first.cost_with_hours == second.cost_with_hours
    prove first.contract_hours == second.contract_hours
    prove first.hourly_cost == second.hourly_cost
  }
}

// The months that have no hours scheduled add nothing to any kind of hour.
proof fn add_no_hours(sheets: [Timesheet], months: [MonthWorking], period_days: Span) {
  require months.size == sheets.size
  require every i, month in months {
    sheets[i].is_possible() and month == work_out_month(sheets[i], period_days)
  }

  spec kept = with_hours(sheets)
  claim months.sum(month => month.hours.claimable.units)
    == kept.sum(sheet => work_out_month(sheet, period_days).hours.claimable.units)
  claim months.sum(month => month.hours.twice.units)
    == kept.sum(sheet => work_out_month(sheet, period_days).hours.twice.units)
  claim months.sum(month => month.hours.other_grants.units)
    == kept.sum(sheet => work_out_month(sheet, period_days).hours.other_grants.units)
  claim months.sum(month => month.hours.other_work.units)
    == kept.sum(sheet => work_out_month(sheet, period_days).hours.other_work.units)

  if sheets.size > 0 { add_no_hours(sheets[1..], months[1..], period_days) }
}
