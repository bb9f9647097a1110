import messages
import ../rules/books { small_books }
import ../rules/members { month_of }
import ../rules/spans { span }

with Intl = messages.English {}

test "a row keeps the hours of a grant that has no column" {
  sheet = copy small_books().members[0].sheets[0]
  working = personnel.work_out_month(sheet, span("2026-01-01", "2026-12-31"))
  expect row(working, []).over(sheet, []) == sheet
  expect row(working, [9, 1]).over(sheet, [9, 1]) == sheet
}

test "a month stays on the timesheet after the period has moved away from it" {
  shown = months_to_show(small_books().members[0], span("2027-11-05", "2028-01-01"))
  expect shown.size == 25
  expect shown[..2].map(month => month.sheet.month) == [month_of("2026-03"), month_of("2027-01")]
}
