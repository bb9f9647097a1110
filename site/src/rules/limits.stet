// Holds a category to its limit, and shares the cut among its lines.
import ./terms { Limit }
import ./units { Euros, percent_of, portion }

// Returns the most that a category may claim, or none if it has no limit.
pub fn most_allowed(limit: Limit, personnel: Euros) -> Euros? {
  require personnel >= 0
  claim (result is none) == (limit.budget is none and limit.share_of_personnel is none)

  // It's the lower of the two limits, and never some other figure.
  claim if result is some(most) and limit.budget is some(budget) { most <= budget }
  claim if result is some(most) and limit.share_of_personnel is some(share) {
    most.units <= personnel.units * share.units / 10_000
  }

  claim if result is some(most) {
    limit.budget == most
      or (limit.share_of_personnel is some(share)
        and most.units == personnel.units * share.units / 10_000)
  }

  share = limit.share_of_personnel else return limit.budget
  by_share = percent_of(personnel, share)
  min(by_share, limit.budget else by_share)
}

// Returns what's kept of each amount, so that they come to no more than `most`. Each takes its
// proportion of the room that's left, so the last one takes up the odd cents.
pub fn hold_to(amounts: [Euros], most: Euros?) -> List<Euros> {
  require amounts.all(amount => amount >= 0) and (most else 0) >= 0
  claim result.size == amounts.size
  claim every i, kept in result { 0 <= kept <= amounts[i] }
  spec wanted = amounts.sum()
  spec allowed = min(wanted, most else wanted)
  claim result.sum() == allowed
  claim if allowed == wanted {
    every i, kept in result { kept == amounts[i] }
  }

  claim every i, kept in result {
    is_in_proportion(kept.units, amounts[i].units, allowed.units, wanted.units, i)
  }

  var left = amounts.sum()
  var room = min(left, most else left)
  var all_kept = List<Euros>()
  for done, amount in amounts {
    invariant left == amounts[done..].sum() and 0 <= room <= left
    invariant all_kept.sum() + room == min(amounts.sum(), most else amounts.sum())
    invariant all_kept.size == done and every i, kept in all_kept { 0 <= kept <= amounts[i] }
    invariant is_in_step(room.units, left.units, allowed.units, wanted.units, done)

    kept = if left == 0 { 0 } else { portion(room, amount.units, left.units) }
    proof stays_in_step(
      kept.units, amount.units, room.units, left.units, allowed.units, wanted.units, done,
    )
    all_kept.push(kept)
    room -= kept
    left -= amount
  }

  all_kept
}

// `kept` is at least `allowed / wanted` of the amount, rounded down. It's over that exact figure by
// at most a cent for each of the `earlier` lines, whose odd cents are passed on.
pub spec fn is_in_proportion(
  kept: Int,
  amount: Int,
  allowed: Int,
  wanted: Int,
  earlier: Int,
) -> Bool {
  wanted == 0 or amount * allowed - wanted < kept * wanted <= amount * allowed + earlier * wanted
}

// The room that's left is the remaining lines' proportion, with the odd cents of those that are
// done.
spec fn is_in_step(room: Int, left: Int, allowed: Int, wanted: Int, done: Int) -> Bool {
  left * allowed <= room * wanted <= left * allowed + done * wanted
}

proof fn stays_in_step(
  kept: Int,
  amount: Int,
  room: Int,
  left: Int,
  allowed: Int,
  wanted: Int,
  done: Int,
) {
  require 0 <= amount <= left and 0 <= room <= left and wanted >= 0 and done >= 0
  require kept == if left == 0 { 0 } else { room * amount / left }
  require is_in_step(room, left, allowed, wanted, done)
  claim is_in_proportion(kept, amount, allowed, wanted, done)
  claim is_in_step(room - kept, left - amount, allowed, wanted, done + 1)

  // Rounding down leaves the rest their proportion of the room, and less than a cent more.
  if left > 0 {
    (rest, room_after) = (left - amount, room - kept)
    prove room * rest <= room_after * left <= room * rest + left
    prove left * allowed * rest <= room * wanted * rest <= (left * allowed + done * wanted) * rest
  }
}
