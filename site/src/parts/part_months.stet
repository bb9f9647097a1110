// The fields for this project's hours within the period, in the months that it partly covers. They
// aren't a column of the grid, where a pasted block of months could run into them.
import unicode
import ../refusals
import ../rules/books { Refusal }
import ../rules/members { ImpossibleMonth, OverProjectHours }
import ../rules/monthly { MonthWorking }
import ../rules/names { Id }
import ../rules/personnel
import ../rules/spans { Span }
import ../store
import ../wording { dates, hours }
import ./typed_numbers { TypedHours }

pub view PartMonths(member: Id, months: [MonthWorking]) {
  <div class="pair part-months">
    for month in months key "{month.sheet.month}" {
      days = month.part else continue
      // If another tab moves the grant's dates, what was being typed for the old days is dropped.
      <HoursField key={dates(days)} member={member} month={month} days={days}/>
    }
  </div>
}

view HoursField(member: Id, month: MonthWorking, days: Span) {
  live saved = if month.sheet.within is some(entry) and entry.days == days {
    "{entry.hours}"
  } else {
    ""
  }

  fn enter(text: Str) {
    typed = TypedHours.read(text)?.hours
    if typed is none and not unicode.trim(text).is_empty() {
      refusals.show(refusals.of_hours_within(month.sheet))
      return
    }

    (id, covered) = (member, days)
    store.change(books => {
      newest = books.member(id) else fail Refusal.gone
      var sheet = newest.sheet_for(covered.first.year_month())
      sheet.enter_within(covered, typed)
      books.enter_sheets(id, [sheet])
    }) catch e {
      refusals.show(match e {
        OverProjectHours(over) => refusals.of_hours_within(over.sheet)
        ImpossibleMonth(impossible) => refusals.of_month(impossible.sheet)
        Refusal(refusal) => refusals.of_record(refusal)
      })
    }
  }

  <div>
    <label>
      "Project hours within {dates(days)}"
      <input
        inputmode="decimal"
        aria-describedby="part-{days.first.day_number()}"
        value={@saved}
        on.change={enter(value)}
      />
    </label>
    <small id="part-{days.first.day_number()}" class="muted">{hint_for(month)}</small>
  </div>
}

fn hint_for(month: MonthWorking) -> Text {
  sheet = month.sheet
  if sheet.project == 0 {
    return "The month has no project hours, so it needs no entry."
  }

  basis = if month.is_estimate() { ", as an estimate by days" } else { "" }
  var hint =
    "Of the month's {hours(sheet.project)}, {hours(month.hours.claimable)} are claimed{basis}."
  if month.left_out > 0 {
    hint += " A further {hours(month.left_out)} don't fit in the hours worked."
  }

  entry = sheet.within else return hint
  if month.entered_hours is none {
    hint += " The {hours(entry.hours)} entered for {dates(entry.days)} no longer count."
  } else if entry.hours > sheet.project {
    hint += " The entry counts as {hours(sheet.project)}."
  }

  hint
}
