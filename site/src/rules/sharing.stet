// The rule that stops anything being claimed twice. It's the same for a member's hours as for a
// machine's cost: there's only so much, and what other grants have been charged comes first.

// What became of all that there was.
pub data Split<D> {
  claimable: D,     // This project wants it, and nobody else has had it.
  twice: D,         // This project wants it, but another grant has been charged for it.
  other_grants: D,  // Only other grants have been charged for it.
  other_work: D,    // No grant wants it.
}

pub fn Split.total<D: Decimal>(self) -> D {
  claim result.units == @claimable.units + @twice.units + @other_grants.units + @other_work.units

  @claimable + @twice + @other_grants + @other_work
}

pub fn Split.is_sound<D: Decimal>(self) -> Bool {
  [@claimable, @twice, @other_grants, @other_work].all(part => part.units >= 0)
}

pub fn Split.plus<D: Decimal>(self, other: Split<D>) -> Split<D> {
  Split {
    claimable: @claimable + other.claimable,
    twice: @twice + other.twice,
    other_grants: @other_grants + other.other_grants,
    other_work: @other_work + other.other_work,
  }
}

pub fn split<D: Decimal>(available: D, taken: D, wanted: D) -> Split<D> {
  require 0 <= taken.units <= available.units and wanted.units >= 0
  claim result.is_sound() and result.total() == available
  claim result.claimable + taken <= available and result.claimable <= wanted
  claim if wanted <= available - taken {
    result.claimable == wanted
  } else {
    result.claimable + taken == available
  }

  claim result.twice + result.other_grants == taken
  claim result.claimable + result.twice == min(wanted, available)

  free = available - taken
  claimable = min(wanted, free)
  twice = min(wanted, available) - claimable
  Split { claimable, twice, other_grants: taken - twice, other_work: free - claimable }
}
