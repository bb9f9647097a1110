import ../testing/dates { month_of }
import ../testing/example_books { member_with }

fn march() -> Timesheet {
  bookings: List<Booking> = [Booking { grant: 7, hours: 60 }, Booking { grant: 8, hours: 40 }]
  Timesheet { month: month_of("2026-03"), pay: 3000, scheduled: 140, absent: 40, bookings }
}

test "entering a month again replaces it, and a blank one removes it" {
  expect member_with([march(), Timesheet { ..march(), pay: 10 }]).total_cost() == 10
  expect member_with([march(), Timesheet { month: month_of("2026-03") }]).sheets.is_empty()
}

test "other grants can't be charged for more hours than were worked" {
  var member = member_with([march()])
  expect member.enter(Timesheet { ..march(), absent: 40.01 }) fails ImpossibleMonth { .. }
  expect member.sheets == [march()]
}

test "nobody is absent for longer than they were scheduled" {
  expect not Timesheet { month: month_of("2026-03"), scheduled: 8, absent: 9 }.is_possible()
}

test "forgetting a grant leaves the hours on the others" {
  var member = member_with([march()])
  member.forget_grant(7)
  expect (member.hours_on(7), member.hours_on(8)) == (0, 40)
}
