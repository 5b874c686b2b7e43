// Finds the one change to a repair that saves the most, and leaves the frame rigid.
import ./frame { Frame, Square }
import ./links { Links }
import ./repair

// Takes one brace out, and moves it into another square unless it's just dropped.
pub data Change { out: Square, into: Square?, saving: Int }

// It saves more. In a tie a drop wins, then the earlier square taken out, then the earlier put in.
pub fn Change.beats(self, other: Change) -> Bool {
  if @saving != other.saving { return @saving > other.saving }
  if (@into is none) != (other.into is none) { return @into is none }
  if @out != other.out { return @out.is_before(other.out) }
  @into is some(mine) and other.into is some(theirs) and mine.is_before(theirs)
}

// The later a brace is in this list, the better it is to take out: it's dearer, or else earlier in
// reading order.
fn in_keeping_order(frame: Frame, added: [Square]) -> List<Square> {
  var dearest_first = copy added
  dearest_first.sort_by_int(square => -frame.price(square))
  dearest_first.reversed()
}

// Adds the braces in order, and gives each the best change that those before it leave possible: a
// drop if they hold it, or else a move to the best buy among the squares that they don't hold.
fn candidates(frame: Frame, braces: [Square], added: [Square]) -> List<Change> {
  offers = repair.cheapest_first(frame, frame.offers())
  var joined = Links.of(braces), next = 0, changes = List<Change>()
  for out in added {
    if joined.is_held(out) {
      changes.push(Change { out, into: none, saving: frame.price(out) })
    } else {
      // This stops at `out` itself, if not before.
      while joined.is_held(offers[next]) { next += 1 }
      into = offers[next]
      changes.push(Change { out, into, saving: frame.price(out) - frame.price(into) })
    }

    joined.add(out)
  }

  changes
}

// `added` is a repair, in reading order. Returns none if no change saves anything.
//
// A candidate's move may leave the frame loose, but the best one's can't: some later brace could
// then make the same move, and would beat it. So no change has to be tried on the frame.
pub fn best(frame: Frame, braces: [Square], added: [Square]) -> Change? {
  var winner: Change? = none
  for change in candidates(frame, braces, in_keeping_order(frame, added)) {
    if winner is some(leader) and not change.beats(leader) { continue }
    if change.saving > 0 { winner = change }
  }

  winner
}
