// Small frames for tests, and a model of them that knows nothing about links. It treats every pole
// and brace as a bar between two joints, and counts the ways that the joints can start to move.
import random
import ./frame { Cell, Frame, Square }

pub type SmallSide = Int where 1 <= it <= 4

// Draws a frame from a seed, so that braces, blocks and equal prices are all common.
pub fn small_frame(rows: SmallSide, columns: SmallSide, seed: Int) -> Frame {
  var rng = random.new(seed)
  brace_chance = rng.float() * 0.7
  var cells = List<List<Cell>>()
  for _ in 0..rows {
    var row = List<Cell>()
    for _ in 0..columns {
      row.push(
        if rng.chance(brace_chance) {
          :braced(if rng.chance(0.5) { :rising } else { :falling })
        } else if rng.chance(0.3) {
          :blocked
        } else {
          :priced(rng.below(5))
        }
      )
    }

    cells.push(row)
  }

  Frame { rows, columns, cells }
}

pub fn braced_squares(frame: Frame) -> List<Square> {
  var squares = List<Square>()
  for row, cells in frame.cells {
    for column, cell in cells {
      if cell is :braced(_) { squares.push(Square { row, column }) }
    }
  }

  squares
}

// The equation that says that the bar between two joints doesn't stretch.
fn bar(frame: Frame, from: (Int, Int), to: (Int, Int)) -> List<F64> {
  var equation = List.filled(2 * (frame.rows + 1) * (frame.columns + 1), 0.0)
  for (joint, other) in [(from, to), (to, from)] {
    at = 2 * (joint.0 * (frame.columns + 1) + joint.1)
    equation[at] = F64(joint.0 - other.0)
    equation[at + 1] = F64(joint.1 - other.1)
  }

  equation
}

// Gaussian elimination.
fn rank(take equations: List<List<F64>>) -> Int {
  var count = 0
  while equations.pop() is some(equation) {
    pivot = equation.find_where(x => x.abs() > 1e-9) else continue
    count += 1
    for edit other in equations {
      factor = other[pivot] / equation[pivot]
      for at, x in equation { other[at] -= factor * x }
    }
  }

  count
}

// How many independent ways the frame can change shape with just these braces. Sliding and turning
// as a whole are three more, which don't count.
pub fn ways_to_move(frame: Frame, braces: [Square]) -> Int {
  var bars = List<List<F64>>()
  for row in 0..=frame.rows {
    for column in 0..=frame.columns {
      if row < frame.rows { bars.push(bar(frame, (row, column), (row + 1, column))) }
      if column < frame.columns { bars.push(bar(frame, (row, column), (row, column + 1))) }
    }
  }

  for Square { row, column } in braces {
    bars.push(bar(frame, (row, column), (row + 1, column + 1)))
  }

  2 * (frame.rows + 1) * (frame.columns + 1) - 3 - rank(bars)
}

// The lowest cost of making the frame rigid, found by trying every set of priced squares that's
// small enough to have nothing to spare. It's none if no set does it.
pub fn lowest_cost(frame: Frame) -> Int? { repair_costs(frame).min() }

pub fn repair_costs(frame: Frame) -> List<Int> {
  var offers = List<(Square, Int)>()
  for row, cells in frame.cells {
    for column, cell in cells {
      if cell is :priced(price) { offers.push((Square { row, column }, price)) }
    }
  }

  braces = braced_squares(frame)
  costs_from(frame, braces, ways_to_move(frame, braces), offers)
}

fn costs_from(frame: Frame, braces: [Square], ways: Int, offers: [(Square, Int)]) -> List<Int> {
  if ways == 0 { return [0] }
  var costs = List<Int>()
  for at, (square, price) in offers {
    more = braces + [square]
    fewer_ways = ways_to_move(frame, more)
    if fewer_ways == ways { continue }
    for cost in costs_from(frame, more, fewer_ways, offers[at + 1..]) { costs.push(price + cost) }
  }

  costs
}
