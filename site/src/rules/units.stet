// The quantities that the books are kept in. All of them are exact, so nothing drifts as it's
// added.

pub type Euros = Decimal(2)
pub type Hours = Decimal(2)
pub type Percentage = Decimal(2)

pub type Amount = Euros where 0 <= it <= 1_000_000_000, "must be from 0 to 1,000,000,000"
pub type MonthHours = Hours where 0 <= it <= 744, "must be from 0 to 744, the hours in 31 days"
pub type ContractHours = Hours where 12 <= it <= 8784, "must be from 12 to 8,784"
pub type Percent = Percentage where 0 <= it <= 100, "must be from 0 to 100"

// Returns `part / whole` of a quantity. It's rounded down, so that rounding never adds to a claim.
pub fn portion<D: Decimal>(quantity: D, part: Int, whole: Int) -> D {
  require quantity.units >= 0 and 0 <= part <= whole and whole > 0
  claim result.units == quantity.units * part / whole
  claim 0 <= result.units <= quantity.units

  D.units(Int(i128(quantity.units) * part / whole))
}

// Rounding two portions down keeps them in order, and can't widen the gap between the quantities.
pub proof fn portions_are_no_further_apart(low: Int, high: Int, part: Int, whole: Int) {
  require 0 <= low <= high and 0 <= part <= whole and whole > 0
  claim 0 <= high * part / whole - low * part / whole <= high - low
}

pub fn percent_of(amount: Euros, percent: Percent) -> Euros {
  portion(amount, percent.units, 10_000)
}

// Returns what some hours cost at a rate for each hour, rounded down to the cent.
pub fn cost_of(hours: Hours, rate: Euros) -> Euros {
  require hours >= 0 and rate >= 0
  claim result.units == hours.units * rate.units / 100

  Euros.units(Int(i128(hours.units) * rate.units / 100))
}

expect portion(Euros(100), 2, 3) == 66.66
expect portion(Euros(1_000_000_000), 99_999_999_999, 100_000_000_000) == 999_999_999.99
expect percent_of(0.99, 50) == 0.49
expect cost_of(7.5, 33.33) == 249.97
