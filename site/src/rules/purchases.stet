// What's entered for a machine or an expense, with what other grants have been charged for it.
import json { Json }
import time
import ./names { Id, Name }
import ./spans { Day, Span }
import ./terms { Category }
import ./units { Amount, Euros, Percent }

pub type Life = Int where 1 <= it <= 600, "must be from 1 to 600 months"

// `share` is how much of its use during the grant period is for this project.
pub data Machine { name: Name, price: Amount, in_service: Day, life: Life, share: Percent = 100 }

pub type Kind = materials | travel | subcontracting

pub fn Kind.category(self) -> Category {
  claim result.name == @name

  match self {
    :materials => :materials
    :travel => :travel
    :subcontracting => :subcontracting
  }
}

// An expense with no last day falls on its first.
pub data Expense {
  name: Name,
  kind: Kind,
  price: Amount,
  first_day: Day,
  last_day: Day? = none,
  share: Percent = 100,
} where first_day <= (last_day else first_day), "The last day can't come before the first."

pub type Item = machine(Machine) | expense(Expense)

pub fn Item.name(self) -> Str {
  match self {
    :machine(machine) => machine.name
    :expense(expense) => expense.name
  }
}

pub fn Item.price(self) -> Amount {
  claim if self is :machine(machine) { result == machine.price }
  claim if self is :expense(expense) { result == expense.price }

  match self {
    :machine(machine) => machine.price
    :expense(expense) => expense.price
  }
}

pub fn Item.share(self) -> Percent {
  claim if self is :machine(machine) { result == machine.share }
  claim if self is :expense(expense) { result == expense.share }

  match self {
    :machine(machine) => machine.share
    :expense(expense) => expense.share
  }
}

// The days that its price is spread over.
pub fn Item.span(self) -> Span {
  claim every date: time.Date {
    result.has(date.day_number()) == match self {
      :machine(machine) => spans.is_in_life(date, machine.in_service, machine.life)
      :expense(expense) => if expense.last_day is some(last_day) {
        expense.first_day <= date <= last_day
      } else {
        date == expense.first_day
      }
    }
  }

  match self {
    :machine(machine) => spans.of_months(machine.in_service, machine.life)
    :expense(expense) => Span {
      first: expense.first_day,
      last: expense.last_day else expense.first_day,
    }
  }
}

pub fn Item.category(self) -> Category {
  claim if self is :expense(expense) {
    result.name == expense.kind.name
  } else {
    result == :equipment
  }

  match self {
    :machine(_) => :equipment
    :expense(expense) => expense.kind.category()
  }
}

// What another grant has been charged, and the days that it was charged for.
pub data Charge { grant: Id, amount: Amount, first_day: Day, last_day: Day }
  where first_day <= last_day, "The last day can't come before the first."

pub fn Charge.span(self) -> Span {
  claim every date: time.Date {
    result.has(date.day_number()) == (@first_day <= date <= @last_day)
  }

  Span { first: @first_day, last: @last_day }
}

pub data Overcharged { price: Euros, charged: Euros }

// A machine's own share for the period that has just these days.
pub data PeriodShare { days: Span, share: Percent }

pub type Purchase {
  pub readonly id: Id,
  pub readonly item: Item,
  pub readonly charges: List<Charge>,
  pub readonly shares: List<PeriodShare> = [],
}
  // Other grants are never charged more than it cost.
  claim @charges.sum(charge => charge.amount.units) <= @item.price().units

pub Purchase is Json { omits_defaults = true }

pub fn Purchase.new(
  id: Id,
  take item: Item,
  take charges: List<Charge> = [],
  take shares: List<PeriodShare> = [],
) -> Purchase {
  claim succeeds == ((old charges).sum(charge => charge.amount.units) <= (old item).price().units)
  claim if succeeds {
    result.id == id
      and result.item == old item
      and result.charges == old charges
      and result.shares == old shares
  }

  charged: Euros = charges.sum(charge => charge.amount)
  if charged > item.price() { fail Overcharged { price: item.price(), charged } }
  Purchase { id, item, charges, shares }
}

pub fn Purchase.own_share(self, days: Span) -> Percent? {
  claim if result is some(share) {
    @item is :machine(_) and @shares.has(PeriodShare { days, share })
  } else {
    @item is :expense(_) or every own in @shares { own.days != days }
  }

  if @item is :machine(_) { @shares.first_where(own => own.days == days)?.share } else { none }
}

pub fn Purchase.share_for(self, days: Span) -> Percent { @own_share(days) else @item.share() }

// Returns the shares that were entered for some of these days, if the usual one counts instead.
pub fn Purchase.lapsed_shares(self, days: Span) -> List<PeriodShare> {
  spec has_usual = @item is :machine(_) and every own in @shares { own.days != days }
  claim every own in @shares {
    result.has(own) == (has_usual and own.days.days_within(days) > 0)
  }

  claim every own in result { @shares.has(own) }

  if @item is :expense(_) or @own_share(days) is not none { return [] }
  @shares.filter(own => own.days.days_within(days) > 0)
}

// With no `share`, those days go back to the machine's usual one.
pub fn Purchase.set_share(edit self, days: Span, share: Percent?) {
  claim identical(self, Purchase { ..old self, shares: @shares })
  claim every own: PeriodShare {
    @shares.has(own) == if own.days == days { own.share == share } else { (old @shares).has(own) }
  }

  @shares.retain(own => own.days != days)
  if share is some(percent) { @shares.push(PeriodShare { days, share: percent }) }
}

pub fn Purchase.charged(self) -> Euros {
  claim result.units == @charges.sum(charge => charge.amount.units)

  @charges.sum(charge => charge.amount)
}

// The days that a charge is spread over. It may bear its own grant's dates, but it can't be for a
// day that the purchase doesn't have. One that has none of those days is taken as it's dated.
pub fn Purchase.days_charged(self, charge: Charge) -> Span {
  spec meets = any day: Int { charge.span().has(day) and @item.span().has(day) }
  claim every day: Int {
    result.has(day) == (charge.span().has(day) and (@item.span().has(day) or not meets))
  }

  charge.span().shared_with(@item.span()) else charge.span()
}

pub fn Purchase.charged_to(self, grant: Id) -> Euros {
  @charges.filter(charge => charge.grant == grant).sum(charge => charge.amount)
}

pub fn Purchase.forget_grant(edit self, grant: Id) {
  claim @id == old @id and @item == old @item
  claim @charges == (old @charges).filter(charge => charge.grant != grant)

  @charges.retain(charge => charge.grant != grant)
}
