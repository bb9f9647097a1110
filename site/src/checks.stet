// What the finance team should look at before they send the statement.
import ./rules/books { Books }
import ./rules/members { Member }
import ./rules/names { Id }
import ./rules/personnel { MemberWorking, MonthWorking }
import ./rules/terms { Category }
import ./rules/units { Euros }
import ./tracing { Finding }
import ./wording { hours }

// An estimate or a slip in a timesheet has no amount.
pub data Check {
  id: Id,
  category: Category,
  name: Text,
  summary: Text,
  color: Text,
  amount: Euros?,
}

// Returns the cuts, largest first, and then each member's estimates and slips.
pub fn list(books: Books, findings: [Finding]) -> List<Check> {
  cuts = findings.filter(finding => finding.cause.is_cut).sorted_by(finding => -finding.amount)
  cuts.map(of_cut) + books.members.flat_map(member => of_timesheets(member, books))
}

fn of_cut(cut: Finding) -> Check {
  Check {
    id: cut.id,
    category: cut.category,
    name: cut.name,
    summary: cut.cause.label,
    color: cut.cause.name,
    amount: cut.amount,
  }
}

// An estimate has a line of its own, so that a long list of slips can't hide it.
fn of_timesheets(member: Member, books: Books) -> List<Check> {
  working = personnel.work_out(member, books.terms.period(), books.terms.hourly_ceiling)
  [(tracing.estimate_in(working), "outside_period"), (slips_in(working), "rounding")].filter_map(
    ((summary, color)) => Check {
      id: member.id,
      category: :personnel,
      name: member.person.name,
      summary: try summary,
      color,
      amount: none,
    }
  )
}

fn slips_in(working: MemberWorking) -> Text? {
  slips = tracing
    .months_where(working, month => month.days > 0)
    .filter_map(month => "{try slip_in(month)} in {wording.month(month.sheet.month)}")
  if slips.is_empty() { return none }

  if slips.size > 2 { "{slips[0]}, and {slips.size - 1} more months" } else { slips.join("; ") }
}

// A slip is a wrong entry that has no disallowed amount to show for it.
pub fn slip_in(month: MonthWorking) -> Text? {
  sheet = month.sheet
  if month.days == 0 { return none }
  if month.unworked() > 0 { return "{hours(month.unworked())} not worked" }
  if sheet.cost() == 0 and sheet.worked() > 0 { return "Hours but no pay" }
  none
}
