// Brings a puzzle's prices down to a limit, without changing its answer.
import ./frame { Frame, Square }
import ./redundancy
import ./repair

pub type MaxPrice = Int where 2 <= it <= 9

// The squares of this repair that some other repair does without.
fn replaceable(frame: Frame, best: [Square]) -> Set<Square> {
  Set.of(best).difference(redundancy.essential(frame, frame.braces() + frame.offers()))
}

// A square of the cheapest repair is kept below the limit if another could stand in for it.
// Otherwise the two could meet at the limit, and the puzzle would have several cheapest repairs.
pub fn apply(frame: Frame, max_price: MaxPrice) -> Frame {
  best = repair.cheapest(frame, frame.braces()) else panic("a new puzzle has a repair")
  kept_below = replaceable(frame, best.squares)
  var capped = copy frame
  for square in frame.offers() {
    limit = if kept_below.has(square) { max_price - 1 } else { max_price }
    capped.set(square, :priced(min(frame.price(square), limit)))
  }

  capped
}
