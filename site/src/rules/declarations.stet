// The facts that a member's declaration gives, set apart from the books so that they can be kept.
import time
import ./books { Books }
import ./members { Member, Person }
import ./names { Id }
import ./periods { Period }
import ./personnel { HeldToPay }
import ./sharing { Split }
import ./units { Euros, Hours }

// `days` counts the month's days in the period.
pub data DeclaredMonth { month: time.YearMonth, days: Int, hours: Split<Hours> }

// The amount claimed is on the member's line of the statement.
pub data Declared {
  key id: Id,
  person: Person,
  months: List<DeclaredMonth>,
  hours: Split<Hours>,
  other_grants: List<Text>,
  left_out: Hours,
  estimated: List<time.YearMonth>,
  without_hours: List<time.YearMonth>,
  cost_with_hours: Euros,
  hourly_cost: Euros,
  rate: Euros,
  contract_hours: Hours? = none,  // Those in the period.
  held_to_pay: HeldToPay? = none,
}

pub fn of(member: Member, books: Books, period: Period) -> Declared {
  working = personnel.work_out(member, period, books.terms.hourly_ceiling)
  months = working.months.filter(month => month.days > 0).sorted_by(month => month.sheet.month)
  grants =
    books.other_grants.filter(grant => months.any(month => month.sheet.hours_on(grant.id) > 0))
  Declared {
    id: member.id,
    person: member.person,
    months: months.map(it => DeclaredMonth {
      month: it.sheet.month,
      days: it.days,
      hours: it.hours,
    }),
    hours: working.hours,
    other_grants: grants.map(grant => Text(grant.name)),
    left_out: working.left_out(),
    estimated: months.filter(it => it.is_estimate()).map(it => it.sheet.month),
    without_hours: months.filter(it => it.cost_without_hours() > 0).map(it => it.sheet.month),
    cost_with_hours: working.cost_with_hours,
    hourly_cost: working.hourly_cost,
    rate: working.rate,
    contract_hours: working.contract_hours,
    held_to_pay: working.held_to_pay(),
  }
}
