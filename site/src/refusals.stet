// What the person is told when the books turn down a change.
import ./rules/books { Refusal }
import ./rules/members { Timesheet }
import ./rules/purchases { Overcharged }
import ./wording { euros, hours }

pub fn of_record(refusal: Refusal) -> Text {
  match refusal {
    :name_taken => "That name is already in the books. Nothing may be entered twice."
    :gone => "This has been changed or removed in the meantime, so nothing was saved."
  }
}

pub fn of_month(sheet: Timesheet) -> Text {
  month = wording.month(sheet.month)
  if sheet.absent > sheet.scheduled {
    "Nothing was changed. In {month}, {hours(sheet.absent)} of absence would be more than the {hours(sheet.scheduled)} scheduled."
  } else {
    "Nothing was changed. In {month}, other grants would have {hours(sheet.elsewhere())} of only {hours(sheet.worked())} worked. If they were overcharged, correct their hours first."
  }
}

pub fn of_charges(excess: Overcharged) -> Text {
  "Other grants would be charged {euros(excess.charged)}, which is more than the price of {euros(excess.price)}."
}
