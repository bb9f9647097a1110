// The facts that a member's declaration gives, set apart from the books so that they can be kept.
import time
import ./books { Books }
import ./members { Member, Person }
import ./names { Id }
import ./periods { Period }
import ./personnel { HeldToPay }
import ./pricing { PaidHours }
import ./sharing { Split }
import ./units { Euros, Hours }

// `days` counts the month's days in the period.
pub data DeclaredMonth { month: time.YearMonth, days: Int, hours: Split<Hours> }

// The amount claimed is on the member's line of the statement.
pub data Declared {
  key id: Id,
  person: Person,
  months: List<DeclaredMonth>,
  hours: Split<Hours>,
  other_grants: List<Text>,
  left_out: Hours,
  estimated: List<time.YearMonth>,
  without_hours: List<time.YearMonth>,
  cost_with_hours: Euros,
  hourly_cost: Euros,
  rate: Euros,
  contract_hours: Hours? = none,  // Those in the period.
  held_to_pay: HeldToPay? = none,
}

pub fn Declared.paid_hours(self) -> PaidHours { PaidHours(@contract_hours, @hours) }

// The sums that a declaration prints are right, and end at this claim.
spec fn Declared.leads_to(self, claimed: Euros) -> Bool {
  paid_hours = @contract_hours?.units else @hours.total().units
  wanted = @hours.claimable.units * @rate.units / 100
  elsewhere = (@hours.twice.units + @hours.other_grants.units) * @hourly_cost.units / 100
  @hourly_cost.units == (if paid_hours > 0 { @cost_with_hours.units * 100 / paid_hours } else { 0 })
    and if @held_to_pay is some(held) {
      held.wanted.units == wanted
        and held.elsewhere.units == elsewhere
        and claimed.units == max(@cost_with_hours.units - elsewhere, 0)
        and claimed < held.wanted
    } else {
      claimed.units == wanted
    }
}

pub fn of(member: Member, books: Books, period: Period) -> Declared {
  claim result.leads_to(
    personnel.work_out(member, period, books.terms.hourly_ceiling).outcome.claimed
  )
  claim result.person == member.person
  claim (result.contract_hours is none) == (member.person.contract_hours is none)
  claim if member.person.contract_hours is none { result.held_to_pay is none }

  working = personnel.work_out(member, period, books.terms.hourly_ceiling)
  months = working.months_where(month => month.days > 0)
  grants =
    books.other_grants.filter(grant => months.any(month => month.sheet.hours_on(grant.id) > 0))
  Declared {
    id: member.id,
    person: member.person,
    months: months.map(it => DeclaredMonth {
      month: it.sheet.month,
      days: it.days,
      hours: it.hours,
    }),
    hours: working.hours,
    other_grants: grants.map(grant => Text(grant.name)),
    left_out: working.left_out(),
    estimated: months.filter(it => it.is_estimate()).map(it => it.sheet.month),
    without_hours: months.filter(it => it.cost_without_hours() > 0).map(it => it.sheet.month),
    cost_with_hours: working.cost_with_hours,
    hourly_cost: working.hourly_cost,
    rate: working.rate,
    contract_hours: working.contract_hours,
    held_to_pay: working.held_to_pay(),
  }
}
