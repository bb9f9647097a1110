// Holds a category to its limit, and shares the cut among its lines.
import ./terms { Limit }
import ./units { Euros, percent_of, portion }

// Returns the most that a category may claim, or none if it has no limit.
pub fn most_allowed(limit: Limit, personnel: Euros) -> Euros? {
  require personnel >= 0
  claim (result is none) == (limit.budget is none and limit.share_of_personnel is none)

  // It's one of the two limits, and never some lower figure.
  claim if result is some(most) {
    limit.budget == most
      or (limit.share_of_personnel is some(share)
        and most.units == personnel.units * share.units / 10_000)
  }

  share = limit.share_of_personnel else return limit.budget
  by_share = percent_of(personnel, share)
  min(by_share, limit.budget else by_share)
}

// Returns what's kept of each amount, so that they come to no more than `most`. Each takes its
// proportion of the room that's left, so the last one takes up the odd cents.
pub fn hold_to(amounts: [Euros], most: Euros?) -> List<Euros> {
  require amounts.all(amount => amount >= 0) and (most else 0) >= 0
  claim result.size == amounts.size
  claim every i, kept in result { 0 <= kept <= amounts[i] }
  claim result.sum() == min(amounts.sum(), most else amounts.sum())

  var left = amounts.sum()
  var room = min(left, most else left)
  var all_kept = List<Euros>()
  for done, amount in amounts {
    invariant left == amounts[done..].sum() and 0 <= room <= left
    invariant all_kept.sum() + room == min(amounts.sum(), most else amounts.sum())
    invariant all_kept.size == done and every i, kept in all_kept { 0 <= kept <= amounts[i] }

    kept = if left == 0 { 0 } else { portion(room, amount.units, left.units) }
    all_kept.push(kept)
    room -= kept
    left -= amount
  }

  all_kept
}
