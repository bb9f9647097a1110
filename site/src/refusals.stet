// What the person is told when the books turn down a change.
import widgets/toasts
import ./rules/books { PeriodRefusal, Refusal }
import ./rules/members { Timesheet }
import ./rules/purchases { Overcharged }
import ./wording { euros, hours, month }

// A form shows its own refusal. Any other is shown here, for long enough to read its advice.
pub fn show(problem: Str) { toasts.show(problem, kind: :error, duration: 12s) }

pub fn of_record(refusal: Refusal) -> Text {
  match refusal {
    :name_taken => "That name is already in the books. Nothing may be entered twice."
    :gone => "This has been changed or removed in the meantime, so nothing was saved."
  }
}

pub fn of_period(refusal: PeriodRefusal) -> Text {
  match refusal {
    :empty_period => "That would leave a reporting period with no days, so nothing was changed."
    :dates_fixed =>
      "A submitted period's dates are fixed until it's reopened, so nothing was changed."
    :out_of_order =>
      "Periods are submitted in order, and an earlier one is still open, so nothing was changed."
    :changed => of_record(:gone)
  }
}

pub fn of_month(sheet: Timesheet) -> Text {
  "In {month(sheet.month)}, absences and other grants' hours would come to more than the hours scheduled, so nothing was saved."
}

pub fn of_hours_within(sheet: Timesheet) -> Text {
  "This project has {hours(sheet.project)} in {month(sheet.month)}. Enter from 0 to that, with at most two decimals. Nothing was saved."
}

pub fn of_charges(excess: Overcharged) -> Text {
  "Other grants would be charged {euros(excess.charged)}, which is more than the price of {euros(excess.price)}."
}
