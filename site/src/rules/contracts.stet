// The part of a member's yearly contract hours that falls in a period.
import ./members { Timesheet }
import ./spans { Span }
import ./units { ContractHours, Hours }

// Every month's length divides this, so the parts of several months add up exactly.
const parts_in_month = 377_580

// A twelfth for each month that has hours scheduled, by its days in the period. Only the sum is
// rounded.
pub fn hours_within(yearly: ContractHours, sheets: [Timesheet], period_days: Span) -> Hours {
  claim result >= 0
  claim result.units
    == yearly.units
      * sheets.filter(sheet => sheet.scheduled > 0).sum(sheet => parts_within(sheet, period_days))
      / (12 * parts_in_month)

  parts = sheets.filter(sheet => sheet.scheduled > 0).sum(sheet => parts_within(sheet, period_days))
  Hours.units(yearly.units * parts / (12 * parts_in_month))
}

fn parts_within(sheet: Timesheet, period_days: Span) -> Int {
  spec span = spans.month(sheet.month)
  claim 0 <= result <= parts_in_month
  claim result * span.days() == span.days_within(period_days) * parts_in_month

  month = spans.month(sheet.month)
  month.days_within(period_days) * (parts_in_month / month.days())
}
