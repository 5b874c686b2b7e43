// Pupils' answers for tests, and a slow, obvious marker that calls none of the program's functions.
import random
import ./frame { Frame, Square }
import ./model
import ./plain
import ./pupil { Attempt, Place, Pupil }

// Draws an answer from a seed. Every verdict is common, and so are repeated squares.
pub fn any_squares(frame: Frame, seed: Int) -> List<Square> {
  var rng = random.new(seed)
  start = if rng.chance(0.3) {
    plain.repair(frame) else []
  } else {
    plain.any_purchases(frame, seed)
  }

  var squares = start.map(((square, _)) => square)
  rng.shuffle(edit squares)
  if rng.chance(0.4) { squares.truncate(rng.below(squares.size + 1)) }
  for _ in 0..[0, 0, 0, 1, 4][rng.below(5)] {
    squares.push(Square { row: rng.below(frame.rows + 1), column: rng.below(frame.columns + 1) })
  }

  squares + squares.first_items(rng.below(3))
}

pub fn attempt_with(squares: [Square]) -> Attempt {
  :brace(Set.of(squares.map(square => Place.square(square))))
}

pub fn pupil_with(squares: [Square], name: Str = "Al") -> Pupil {
  Pupil { name, attempt: attempt_with(squares) }
}

// The frame with a brace in each of these squares that has a price.
pub fn braced(frame: Frame, squares: [Square]) -> Frame {
  var cells = copy frame.cells
  for (square, _) in plain.offers(frame) {
    if squares.has(square) { cells[square.row][square.column] = :braced(:rising) }
  }

  Frame { rows: frame.rows, columns: frame.columns, cells }
}

fn faults(frame: Frame, squares: [Square]) -> List<Text> {
  var found = List<Text>()
  for square in squares {
    name = plain.name(square)
    if square.row >= frame.rows or square.column >= frame.columns {
      found.push_unique("{name} is outside the frame")
    } else if frame.cells[square.row][square.column] is :blocked {
      found.push_unique("{name} is blocked")
    } else if frame.cells[square.row][square.column] is :braced(_) {
      found.push_unique("{name} is already braced")
    }
  }

  found
}

fn wasted(frame: Frame, purchases: [(Square, Int)]) -> List<Text> {
  var braces = model.braced_squares(frame), names = List<Text>()
  for (square, _) in purchases.sorted_by(((it, price)) => (price, it.row, it.column)) {
    of_line = plain.labels(frame, braces)
    if of_line[square.row] == of_line[frame.rows + square.column] { names.push(plain.name(square)) }
    braces.push(square)
  }

  names
}

pub fn remark(frame: Frame, squares: [Square]) -> Text {
  refused = faults(frame, squares)
  if refused.size > 0 { return "not allowed: {plain.in_words(refused)}." }

  purchases = plain.offers(frame).filter(((square, _)) => squares.has(square))
  spent = plain.cost(purchases)
  built = braced(frame, squares)
  if plain.ways_to_move(built, model.braced_squares(built)) > 0 {
    var words = "still leans after spending {spent}."
    waste = wasted(frame, purchases)
    if waste.size > 0 { words.add(" Wasted: {plain.in_words(waste)}.") }
    finish = plain.repair(built) else return "{words} It can't be repaired."
    rest = finish.map(((square, price)) => "{plain.name(square)} for {price}")
    return "{words} To finish, brace {plain.in_words(rest)}."
  }

  lowest = plain.cost(plain.repair(frame) else panic("it has been repaired"))
  if spent == lowest { return "right, for {spent}." }
  (out, into, saving) = plain.best_change(frame, purchases) else panic("no change saves anything")
  advice = match into {
    none => "Drop {plain.name(out)}"
    some(square) => "Swap {plain.name(out)} for {plain.name(square)}"
  }

  "rigid for {spent}, which is {spent - lowest} too much. {advice} to save {saving}."
}
