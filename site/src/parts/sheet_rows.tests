import messages
import ../testing/dates { month_of, span, undivided }
import ../testing/example_books { small_books }

with Intl = messages.English {}

// Types the timesheet into a blank row, in a month that has only the hours with no column.
fn typed_in(sheet: Timesheet, grants: [Id]) -> Timesheet {
  period_days = span("2026-01-01", "2026-12-31")
  blank = Timesheet { month: sheet.month }
  hidden = sheet.bookings.filter(booking => not grants.has(booking.grant))
  row(monthly.work_out_month(sheet, period_days), grants).over(
    Timesheet { ..blank, bookings: hidden },
    row(monthly.work_out_month(blank, period_days), grants),
  )
}

test "a row keeps the hours of a grant that has no column" {
  sheet = copy small_books().members[0].sheets[0]
  expect typed_in(sheet, []) == sheet
  expect typed_in(sheet, [9, 1]) == sheet
}

test "a month stays on the timesheet after the period has moved away from it" {
  shown = months_to_show(small_books().members[0], undivided("2027-11-05", "2028-01-01"))
  expect shown.size == 25
  expect shown[..2].map(month => month.sheet.month) == [month_of("2026-03"), month_of("2027-01")]
}

type SomeHours = Int where 0 <= it <= 100

test "each of seven grants keeps its own hours, however many have a column" (
  booked_hours: [SomeHours; 7],
) {
  bookings = List.filled_by(7, i => Booking { grant: i + 1, hours: Hours(booked_hours[i]) })
  sheet = Timesheet {
    month: month_of("2026-03"),
    pay: 3200,
    contributions: 1000,
    scheduled: 744,
    absent: 40,
    project: 90,
    bookings: bookings.filter(booking => booking.hours > 0),
  }

  for count in 0..=most_grants {
    grants = List.filled_by(count, place => Id(7 - place))
    var entered = typed_in(sheet, grants)
    entered.bookings.sort_by(booking => booking.grant)
    expect entered == sheet
  }
}
