// Works out how much of a purchase can be claimed, by spreading its price over its days.
import ./outcome { Outcome }
import ./periods { Period }
import ./purchases { Charge, Purchase }
import ./sharing
import ./spans { Span }
import ./units { Euros, percent_of }

pub data PurchaseWorking {
  days: Int,
  days_in_period: Int,
  cost_in_period: Euros,
  wanted: Euros,      // This project's share of the cost in the period.
  taken: Euros,       // The part of the cost in the period that other grants have had.
  over_price: Euros,  // The cut that keeps it within the price, after earlier periods' claims.
  outcome: Outcome,
}

// `earlier` is what earlier periods have claimed for it.
pub fn work_out(purchase: Purchase, period: Period, earlier: Euros) -> PurchaseWorking {
  require 0 <= earlier <= purchase.item.price() - purchase.charged()
  spec span = purchase.item.span()
  spec price = purchase.item.price()
  spec in_grant = price.units * span.days_within(period.grant) / span.days()
  claim result.outcome.entered == price
  claim result.days == span.days() and result.days_in_period == span.days_within(period.days)
  claim result.cost_in_period == period.part_of(price, span)
  claim result.outcome.other_period.units == in_grant - result.cost_in_period.units
  claim result.outcome.outside_period.units == price.units - in_grant

  // The claim is this project's share of the cost in the period, as far as other grants and earlier
  // periods leave room.
  spec room = room_in(result.cost_in_period, purchase, period)
  claim result.wanted.units
    == result.cost_in_period.units
      * (purchase.own_share(period.days) else purchase.item.share()).units / 10_000
  claim result.outcome.claimed.units
    == min(min(result.wanted.units, room), price.units - purchase.charged().units - earlier.units)

  // The rest of that share would be claimed twice, and what no grant has had is other work.
  claim result.outcome.claimed + result.outcome.claimed_twice == result.wanted
  claim result.outcome.claimed.units + result.over_price.units == min(result.wanted.units, room)
  claim result.outcome.other_work.units == max(room - result.wanted.units, 0)
  claim result.outcome.claimed_twice + result.outcome.other_grants
    == result.taken + result.over_price
  claim result.outcome.over_ceiling + result.outcome.over_limit + result.outcome.rounding == 0
  claim result.outcome.no_hours == 0

  // Whatever the rule, no day outside the period is paid for, but for the part of a cent that
  // earlier periods rounded off. Nothing is paid for twice.
  claim (result.outcome.claimed.units - 1) * span.days()
    < price.units * span.days_within(period.days)
  claim if period.days_before(span) == 0 {
    result.outcome.claimed.units * span.days() <= price.units * span.days_within(period.days)
  }

  claim earlier.units + result.outcome.claimed.units + purchase.charged().units <= price.units
  claim result.outcome.claimed.units <= max(
    result.cost_in_period.units - charged_for_period_alone(purchase.charges, span, period.days),
    0,
  )

  entered = purchase.item.price()
  life = purchase.item.span()
  cost_in_grant = life.part_within<Euros>(period.grant, entered)
  cost_in_period = period.part_of(entered, life)
  wanted = percent_of(cost_in_period, purchase.share_for(period.days))

  // A grant that wrote the purchase off faster than we do, or paid for it outright, has had some of
  // this period's cost too, though its dates are all earlier.
  unpaid = entered - purchase.charged()
  taken = min(max(charged_within(purchase, period), cost_in_period - unpaid), cost_in_period)

  parts = sharing.split(cost_in_period, taken, wanted)
  over_price = max(parts.claimable - (unpaid - earlier), 0)
  outcome = Outcome(
    entered: entered,
    claimed: parts.claimable - over_price,
    claimed_twice: parts.twice + over_price,
    other_grants: parts.other_grants,
    other_work: parts.other_work,
    other_period: cost_in_grant - cost_in_period,
    outside_period: entered - cost_in_grant,
  )
  PurchaseWorking {
    days: life.days(),
    days_in_period: life.days_within(period.days),
    cost_in_period,
    wanted,
    taken,
    over_price,
    outcome,
  }
}

// The cents that other grants have left, both of the cost in the period and of the whole price.
spec fn room_in(cost_in_period: Euros, purchase: Purchase, period: Period) -> Int {
  min(
    max(cost_in_period.units - charged_within(purchase, period).units, 0),
    purchase.item.price().units - purchase.charged().units,
  )
}

// The cents that can only have been for days in the period, however a charge is spread.
spec fn charged_for_period_alone(charges: [Charge], life: Span, period_days: Span) -> Int {
  charges.sum(charge => if meet_only_within(charge.span(), life, period_days) {
    charge.amount.units
  } else {
    0
  })
}

spec fn meet_only_within(a: Span, b: Span, period_days: Span) -> Bool {
  first = max(a.first.day_number(), b.first.day_number())
  last = min(a.last.day_number(), b.last.day_number())
  first <= last and period_days.has(first) and period_days.has(last)
}

pub fn charged_within(purchase: Purchase, period: Period) -> Euros {
  claim result.units == purchase.charges.sum(
    charge => period.part_of(charge.amount, purchase.days_charged(charge)).units
  )

  claim result.units
    >= charged_for_period_alone(purchase.charges, purchase.item.span(), period.days)

  var sum: Euros = 0
  for done, charge in purchase.charges {
    invariant sum.units == purchase.charges[..done].sum(
      it => period.part_of(it.amount, purchase.days_charged(it)).units
    )
    invariant sum.units
      >= charged_for_period_alone(purchase.charges[..done], purchase.item.span(), period.days)

    sum += period.part_of(charge.amount, purchase.days_charged(charge))
  }

  sum
}
