// Adds up a member's months in a period, from monthly.stet, and has pricing.stet price them.
import ./contracts
import ./members { Member, Timesheet }
import ./monthly { MonthWorking, work_out_month }
import ./outcome { Outcome }
import ./periods { Period }
import ./pricing { PaidHours, Pay, Priced, is_traced, is_traced_within_pay }
import ./sharing { Split }
import ./spans { Span }
import ./units { Amount, Euros, Hours, cost_of }

part personnel_proofs

pub data MemberWorking {
  months: List<MonthWorking>,
  cost_with_hours: Euros,  // The cost in the period of the months that have hours scheduled.
  hours: Split<Hours>,
  contract_hours: Hours?,  // Those in the period, for a member who has them.
  hourly_cost: Euros,
  rate: Euros,  // The hourly cost, or the funder's ceiling if that's lower.
  outcome: Outcome,
}

pub fn MemberWorking.paid_hours(self) -> PaidHours { PaidHours(@contract_hours, @hours) }

pub fn MemberWorking.left_out(self) -> Hours { @months.sum(month => month.left_out) }

// Returns the months that pass the test, from the earliest.
pub fn MemberWorking.months_where(self, test: fn(MonthWorking) -> Bool) -> List<MonthWorking> {
  @months.filter(test).sorted_by(month => month.sheet.month)
}

// The sums behind a claim that's held to the pay. `wanted` is the project's hours at its rate, and
// `elsewhere` is other grants' hours at the hourly cost.
pub data HeldToPay { wanted: Euros, elsewhere: Euros }

pub fn MemberWorking.held_to_pay(self) -> HeldToPay? {
  wanted = cost_of(@hours.claimable, @rate)
  if wanted == @outcome.claimed { return none }
  HeldToPay { wanted, elsewhere: cost_of(@hours.twice + @hours.other_grants, @hourly_cost) }
}

pub fn work_out(member: Member, period: Period, ceiling: Amount?) -> MemberWorking {
  claim result.outcome.entered == member.total_cost()
  claim result.months.size == member.sheets.size
  claim every i, month in result.months {
    work_out_month(member.sheets[i], period.days) returns _
      and month == work_out_month(member.sheets[i], period.days)
  }

  claim result.hours.other_work == result.months.sum(month => month.hours.other_work)
  claim result.hours.twice == result.months.sum(month => month.hours.twice)
  claim result.hours.other_grants == result.months.sum(month => month.hours.other_grants)
  claim result.hours.claimable == result.months.sum(month => month.hours.claimable)
  claim if member.person.contract_hours is some(yearly) {
    result.contract_hours == contracts.hours_within(yearly, member.sheets, period.days)
  } else {
    result.contract_hours is none
  }

  // Only more hours on grants than the contract has can cost more than the pay.
  spec paid_hours = result.contract_hours?.units else result.hours.total().units
  spec elsewhere = result.hours.twice.units + result.hours.other_grants.units
  spec wanted = result.hours.claimable.units * result.rate.units / 100
  spec left = result.cost_with_hours.units - elsewhere * result.hourly_cost.units / 100
  claim result.outcome.claimed.units == min(wanted, max(left, 0))
  claim if member.person.contract_hours is none
      or result.hours.claimable.units + elsewhere <= paid_hours {
    result.outcome.claimed == cost_of(result.hours.claimable, result.rate)
      and is_traced(
        result.outcome, result.cost_with_hours, result.hours, paid_hours, result.hourly_cost,
      )
  }

  claim result.rate == min(result.hourly_cost, ceiling else result.hourly_cost)
  claim result.cost_with_hours == pay_within(with_hours(member.sheets), period.days)
  claim result.cost_with_hours + result.outcome.no_hours == pay_within(member.sheets, period.days)
  claim result.outcome.other_period
    == pay_within(member.sheets, period.grant) - pay_within(member.sheets, period.days)
  claim result.hourly_cost.units
    == if paid_hours > 0 { result.cost_with_hours.units * 100 / paid_hours } else { 0 }

  claim is_traced_within_pay(
    result.outcome, result.cost_with_hours, result.hours, paid_hours, result.hourly_cost,
  )

  // Whatever the rule, the funder never pays for more than the member was paid in the period, nor
  // for a month that has no hours.
  claim result.outcome.claimed <= pay_within(with_hours(member.sheets), period.days)

  // Nor does it pay for any of the pay that other grants' hours account for.
  claim result.outcome.claimed == 0
    or result.outcome.claimed.units + elsewhere * result.hourly_cost.units / 100
      <= pay_within(member.sheets, period.days).units

  var months = List<MonthWorking>(), cost_in_period: Euros = 0, no_hours: Euros = 0
  var cost_in_grant: Euros = 0
  var hours = Split<Hours> { claimable: 0, twice: 0, other_grants: 0, other_work: 0 }
  for done, sheet in member.sheets {
    invariant cost_in_period == pay_within(member.sheets[..done], period.days)
    invariant cost_in_grant == pay_within(member.sheets[..done], period.grant)
    invariant cost_in_period - no_hours
      == pay_within(with_hours(member.sheets[..done]), period.days)

    month = work_out_month(sheet, period.days)
    prove with_hours(member.sheets[..done + 1])
      == with_hours(member.sheets[..done]) + with_hours([sheet])
    cost_in_period += month.cost
    cost_in_grant += spans.month(sheet.month).part_within(period.grant, sheet.cost())
    no_hours += month.cost_without_hours()
    hours = hours.plus(month.hours)
    months.push(month)
  }

  pay = Pay {
    with_hours: cost_in_period - no_hours,
    no_hours,
    other_period: cost_in_grant - cost_in_period,
    outside_period: member.total_cost() - cost_in_grant,
  }

  contract_hours = member.person.contract_hours.map(
    yearly => contracts.hours_within(yearly, member.sheets, period.days)
  )
  Priced { hourly_cost, rate, outcome } =
    pricing.price_hours(pay, hours, PaidHours(contract_hours, hours).count, ceiling)
  MemberWorking {
    months,
    cost_with_hours: pay.with_hours,
    hours,
    contract_hours,
    hourly_cost,
    rate,
    outcome,
  }
}

spec fn with_hours(sheets: [Timesheet]) -> [Timesheet] {
  sheets.filter(sheet => sheet.scheduled > 0)
}

spec fn pay_within(sheets: [Timesheet], days: Span) -> Euros {
  sheets.sum(sheet => spans.month(sheet.month).part_within(days, sheet.cost()))
}
