// Finds the one change to a repair that saves the most, and leaves the frame rigid.
part proofs/change

import ./frame { Frame, Square, all_but, in_reading_order }
import ./links { Links, holds, holds_all, is_rigid }
import ./repair { is_best_buy, is_cheapest, is_repair, total_price }

// Takes one brace out, and moves it into another square unless it's just dropped.
pub data Change { out: Square, into: Square?, saving: Int }

pub spec fn Change.made_to(self, added: [Square]) -> [Square] {
  if @into is some(square) { all_but(added, @out) + [square] } else { all_but(added, @out) }
}

// It takes out one of the added braces, what's left is still a repair, and it saves what it says.
pub spec fn works(frame: Frame, braces: [Square], added: [Square], change: Change) -> Bool {
  added.has(change.out)
    and not (change.into is some(square) and added.has(square))
    and is_repair(frame, braces, change.made_to(added))
    and change.saving == total_price(frame, added) - total_price(frame, change.made_to(added))
    and change.saving > 0
}

pub spec fn is_best(frame: Frame, braces: [Square], added: [Square], change: Change) -> Bool {
  works(frame, braces, added, change) and every rival: Change {
    if rival.beats(change) { not works(frame, braces, added, rival) }
  }
}

// It saves more. In a tie a drop wins, then the earlier square taken out, then the earlier put in.
pub fn Change.beats(self, other: Change) -> Bool {
  if @saving != other.saving { return @saving > other.saving }
  if (@into is none) != (other.into is none) { return @into is none }
  if @out != other.out { return @out.is_before(other.out) }
  @into is some(mine) and other.into is some(theirs) and mine.is_before(theirs)
}

// The later a brace is in this list, the better it is to take out: it's dearer, or else earlier in
// reading order.
fn in_keeping_order(frame: Frame, added: [Square]) -> List<Square> {
  proved require in_reading_order(added)
  claim is_keeping_order(frame, added, result)
  claim total_price(frame, result) == total_price(frame, added)

  var dearest_first = copy added
  dearest_first.sort_by_int(square => -frame.price(square))
  dearest_first.reversed()
}

// Adds the braces in order, and gives each the best change that those before it leave possible: a
// drop if they hold it, or else a move to the best buy among the squares that they don't hold.
fn candidates(frame: Frame, braces: [Square], added: [Square]) -> List<Change> {
  claim are_candidates(frame, braces, added, result)

  offers = repair.cheapest_first(frame, frame.offers())
  var joined = Links.of(braces), next = 0, changes = List<Change>()
  for at, out in added {
    invariant joined.braces == braces + added[..at]
    invariant 0 <= next <= offers.size and holds_all(joined.braces, offers[..next])
    invariant changes.size == at and every k in 0..at {
      is_candidate(frame, braces + added[..k], added[k], changes[k])
    }

    if joined.is_held(out) {
      changes.push(Change { out, into: none, saving: frame.price(out) })
    } else {
      // This stops at `out` itself, if not before.
      while joined.is_held(offers[next]) {
        invariant 0 <= next <= offers.size and holds_all(joined.braces, offers[..next])

        next += 1
      }

      into = offers[next]
      changes.push(Change { out, into, saving: frame.price(out) - frame.price(into) })
    }

    joined.add(out)
  }

  changes
}

fn winner(changes: [Change]) -> Change? {
  claim if result is some(change) {
    is_winner(changes, change)
  } else {
    changes.all(it => it.saving <= 0)
  }

  var leader: Change? = none
  for change in changes {
    if leader is some(other) and not change.beats(other) { continue }
    if change.saving > 0 { leader = change }
  }

  leader
}

// Returns none if no change saves anything.
//
// A candidate's move may leave the frame loose, but the best one's can't: some later brace could
// then make the same move, and would beat it. So no change has to be tried on the frame.
pub fn best(frame: Frame, braces: [Square], added: [Square]) -> Change? {
  proved require in_reading_order(added) and is_repair(frame, braces, added)
  claim if result is some(change) { is_best(frame, braces, added, change) }
  claim (result is none) == is_cheapest(frame, braces, added)

  order = in_keeping_order(frame, added)
  changes = candidates(frame, braces, order)
  found = winner(changes)
  proof if found is some(change) {
    winner_is_best(frame, braces, added, order, changes, change)
  } else {
    no_winner_means_cheapest(frame, braces, added, order, changes)
  }

  found
}
