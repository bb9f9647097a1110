// Prices a member's hours in a period, and puts every cent of their pay down to a cause.
import ./outcome { Outcome }
import ./sharing { Split }
import ./units { Amount, Euros, Hours, cost_of }

// All of a member's pay and contributions, by where they fall.
pub data Pay {
  with_hours: Euros,  // In the period, in the months that have hours scheduled.
  no_hours: Euros,    // In the period's other months.
  other_period: Euros,
  outside_period: Euros,
} where with_hours >= 0 and no_hours >= 0 and other_period >= 0 and outside_period >= 0

// The hours that a member's pay in a period is divided by.
pub data PaidHours { count: Hours, are_from_contract: Bool }

// `contract_hours` are those in the period, for a member who has them.
pub fn PaidHours.new(contract_hours: Hours?, worked: Split<Hours>) -> PaidHours {
  PaidHours {
    count: contract_hours else worked.total(),
    are_from_contract: contract_hours is not none,
  }
}

// `rate` is the hourly cost, or the funder's ceiling if that's lower.
pub data Priced { hourly_cost: Euros, rate: Euros, outcome: Outcome }

pub fn price_hours(pay: Pay, hours: Split<Hours>, paid_hours: Hours, ceiling: Amount?) -> Priced {
  require hours.is_sound() and paid_hours >= 0
  spec hourly = result.hourly_cost
  spec elsewhere = hours.twice.units + hours.other_grants.units
  claim hourly.units
    == if paid_hours > 0 { pay.with_hours.units * 100 / paid_hours.units } else { 0 }
  claim result.rate == min(hourly, ceiling else hourly)
  claim result.outcome.entered
    == pay.with_hours + pay.no_hours + pay.other_period + pay.outside_period
  claim result.outcome.claimed.units == min(
    hours.claimable.units * result.rate.units / 100,
    max(pay.with_hours.units - elsewhere * hourly.units / 100, 0),
  )
  claim result.outcome.claimed <= pay.with_hours
    and result.outcome.no_hours == pay.no_hours
    and result.outcome.other_period == pay.other_period
  claim is_traced_within_pay(result.outcome, pay.with_hours, hours, paid_hours.units, hourly)
  claim if hours.claimable.units + elsewhere <= paid_hours.units {
    result.outcome.claimed == cost_of(hours.claimable, result.rate)
      and is_traced(result.outcome, pay.with_hours, hours, paid_hours.units, hourly)
  }

  paid = pay.with_hours
  hourly_cost = cost_per_hour(paid, paid_hours)
  rate = min(hourly_cost, ceiling else hourly_cost)

  // Hours beyond a contract's can cost more than was paid, and then other grants come first.
  other_grants = min(cost_of(hours.other_grants, hourly_cost), paid)
  claimed_twice = min(cost_of(hours.twice, hourly_cost), paid - other_grants)
  left = max(paid - cost_of(hours.twice + hours.other_grants, hourly_cost), 0)
  at_cost = min(cost_of(hours.claimable, hourly_cost), left)
  claimed = min(cost_of(hours.claimable, rate), left)

  // With no hours to divide it by, none of the pay was used on this project.
  other_work = if paid_hours == 0 {
    paid
  } else {
    cost_of(unused_of(paid_hours, hours), hourly_cost)
  }

  outcome = Outcome(
    entered: paid + pay.no_hours + pay.other_period + pay.outside_period,
    claimed: claimed,
    claimed_twice: claimed_twice,
    over_ceiling: at_cost - claimed,
    no_hours: pay.no_hours,
    other_grants: other_grants,
    other_work: other_work,
    other_period: pay.other_period,
    outside_period: pay.outside_period,
    rounding: paid - at_cost - claimed_twice - other_grants - other_work,
  )
  Priced { hourly_cost, rate, outcome }
}

// It's taken over the whole period, so that a month of holiday doesn't make its few hours dear.
fn cost_per_hour(cost: Euros, hours: Hours) -> Euros {
  require cost >= 0 and hours >= 0
  claim result >= 0 and result.units * hours.units <= cost.units * 100
  claim if hours > 0 { (result.units + 1) * hours.units > cost.units * 100 }

  if hours == 0 { 0 } else { Euros.units(cost.units * 100 / hours.units) }
}

// The paid hours that no grant has. They're the other work, unless they're contract hours.
pub fn unused_of(paid_hours: Hours, hours: Split<Hours>) -> Hours {
  max(paid_hours - hours.claimable - hours.twice - hours.other_grants, 0)
}

// Each kind of hour has its own cause, and is priced at the hourly cost. What's left of the pay for
// those hours is rounding, unless there are no hours to divide it by.
pub spec fn is_traced(
  outcome: Outcome,
  paid: Euros,
  hours: Split<Hours>,
  paid_hours: Int,
  hourly: Euros,
) -> Bool {
  is_traced_within_pay(outcome, paid, hours, paid_hours, hourly)
    and outcome.claimed.units + outcome.over_ceiling.units
      == hours.claimable.units * hourly.units / 100
    and outcome.claimed_twice.units == hours.twice.units * hourly.units / 100
    and outcome.other_grants.units == hours.other_grants.units * hourly.units / 100
}

// The same, as far as the pay goes. Other grants come first.
pub spec fn is_traced_within_pay(
  outcome: Outcome,
  paid: Euros,
  hours: Split<Hours>,
  paid_hours: Int,
  hourly: Euros,
) -> Bool {
  elsewhere = hours.twice.units + hours.other_grants.units
  unused = max(paid_hours - hours.claimable.units - elsewhere, 0)
  left = max(paid.units - elsewhere * hourly.units / 100, 0)
  outcome.other_period.units + outcome.outside_period.units
      == outcome.entered.units - outcome.no_hours.units - paid.units
    and outcome.other_grants.units == min(hours.other_grants.units * hourly.units / 100, paid.units)
    and outcome.claimed_twice.units
      == min(hours.twice.units * hourly.units / 100, paid.units - outcome.other_grants.units)
    and outcome.claimed.units + outcome.over_ceiling.units
      == min(hours.claimable.units * hourly.units / 100, left)
    and outcome.other_work.units
      == (if paid_hours == 0 { paid.units } else { unused * hourly.units / 100 })
    and outcome.over_limit == 0
}
