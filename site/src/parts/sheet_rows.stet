// Turns a member's timesheets into the rows of a grid, and back.
import fields
import time
import ../checks
import ../rules/members { Booking, Member, Timesheet }
import ../rules/monthly { MonthWorking }
import ../rules/names { Id }
import ../rules/periods { Period }
import ../rules/personnel
import ../rules/spans
import ../rules/units { Amount, Hours, MonthHours }
import ../wording { hours }
import ./typed_numbers { TypedEuros, TypedHours }

// A grid can only edit a field that has a fixed name, so a row has this many places for other
// grants.
pub const most_grants = 6

// A zero is none here, so that its cell is blank and can be cleared.
pub data Row {
  month: time.YearMonth,
  pay: TypedEuros?,
  contributions: TypedEuros?,
  scheduled: TypedHours?,
  absent: TypedHours?,
  project: TypedHours?,
  grants: List<Id>,  // Whose hours are in the places below.
  grant_0: TypedHours?,
  grant_1: TypedHours?,
  grant_2: TypedHours?,
  grant_3: TypedHours?,
  grant_4: TypedHours?,
  grant_5: TypedHours?,
  worked: Hours,
  claimed: Hours,
  problem: Text,
  coverage: Text,
}
  // The books would refuse such a month too, but this way the grid keeps the entry to be corrected.
  where total([absent, grant_0, grant_1, grant_2, grant_3, grant_4, grant_5]) <= total([scheduled]),
    "Absences and other grants' hours can't come to more than the hours scheduled."

pub Row is fields.Fields { writes_null = true }

fn total(cells: [TypedHours?]) -> Hours { cells.sum(cell => cell?.hours else 0) }

// Returns each month of the grant's calendar years, as a payroll export has, and any other month
// that has been entered.
pub fn months_to_show(member: Member, period: Period) -> List<MonthWorking> {
  var months = Set.of(member.sheets.map(sheet => sheet.month))
  january = time.YearMonth { year: period.grant.first.year, month: 1 }
  december = time.YearMonth { year: period.grant.last.year, month: 12 }
  for month in january.through(december) { months.add(month) }
  months.keys().sorted().map(month => monthly.work_out_month(member.sheet_for(month), period.days))
}

// `grants` are the other grants that have a column.
pub fn row(working: MonthWorking, grants: [Id]) -> Row {
  sheet = working.sheet
  Row {
    month: sheet.month,
    pay: euros_cell(sheet.pay),
    contributions: euros_cell(sheet.contributions),
    scheduled: hours_cell(sheet.scheduled),
    absent: hours_cell(sheet.absent),
    project: hours_cell(sheet.project),
    grants,
    grant_0: booked(sheet, grants.get(0)),
    grant_1: booked(sheet, grants.get(1)),
    grant_2: booked(sheet, grants.get(2)),
    grant_3: booked(sheet, grants.get(3)),
    grant_4: booked(sheet, grants.get(4)),
    grant_5: booked(sheet, grants.get(5)),
    worked: sheet.worked(),
    claimed: working.hours.claimable,
    problem: problem_in(working),
    coverage: coverage_of(working),
  }
}

fn euros_cell(amount: Amount) -> TypedEuros? {
  if amount == 0 { none } else { TypedEuros { amount } }
}

fn hours_cell(count: MonthHours) -> TypedHours? {
  if count == 0 { none } else { TypedHours { hours: count } }
}

fn booked(sheet: Timesheet, grant: Id?) -> TypedHours? { hours_cell(sheet.hours_on(try grant)) }

fn problem_in(working: MonthWorking) -> Text {
  var problems = List<Text>()
  if working.hours.twice > 0 { problems.push("{hours(working.hours.twice)} booked twice") }
  if checks.slip_in(working) is some(slip) {
    problems.push(slip)
  } else if working.cost_without_hours() > 0 {
    problems.push("Pay but no hours")
  }

  if working.is_estimate() { problems.push("Estimate by days") }
  problems.join(", ")
}

fn coverage_of(working: MonthWorking) -> Text {
  days = spans.month(working.sheet.month).days()
  if working.days == 0 { return "Outside the period" }
  if working.days < days { "{working.days} of {days} days count" } else { "" }
}

// Returns the timesheet with the entries that were changed from `before` to make this row. The rest
// of the row isn't written back, since another tab may have changed the timesheet meanwhile.
pub fn Row.over(self, take sheet: Timesheet, before: Row) -> Timesheet {
  if @pay != before.pay { sheet.pay = @pay?.amount else 0 }
  if @contributions != before.contributions { sheet.contributions = @contributions?.amount else 0 }
  if @scheduled != before.scheduled { sheet.scheduled = @scheduled?.hours else 0 }
  if @absent != before.absent { sheet.absent = @absent?.hours else 0 }
  if @project != before.project { sheet.project = @project?.hours else 0 }
  for place, grant in @grants {
    cell = @grant_cells()[place]
    if cell == before.grant_cells()[place] { continue }
    sheet.bookings.retain(booking => booking.grant != grant)
    if cell?.hours is some(charged) and charged > 0 {
      sheet.bookings.push(Booking { grant, hours: charged })
    }
  }

  sheet
}

fn Row.grant_cells(self) -> List<TypedHours?> {
  [@grant_0, @grant_1, @grant_2, @grant_3, @grant_4, @grant_5]
}
