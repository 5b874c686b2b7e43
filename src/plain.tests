// Frames of a printed puzzle's size and more, and slow, obvious answers for them. The bars and
// joints of model.tests are too slow at this size. This calls none of the program's functions.
import random
import ./frame { Cell, Frame, Square }
import ./model

// There can be enough for two digits in a row's name, and two letters in a column's.
pub type Rows = Int where 1 <= it <= 12
pub type Columns = Int where 1 <= it <= 30

// Draws a frame from a seed. Rigid frames, loops, many groups, ties and long prices are all common.
pub fn any_frame(rows: Rows, columns: Columns, seed: Int) -> Frame {
  var rng = random.new(seed)
  brace_chance = rng.float() * 2.5 * F64(rows + columns) / F64(rows * columns)
  block_chance = rng.float() * 0.8
  price_limit = [3, 10, 1000, Int.max_value()][rng.below(4)]
  cells = List.filled_by(rows, _ => List.filled_by(columns, _ => {
    if rng.chance(min(brace_chance, 0.9)) {
      Cell.braced(if rng.chance(0.5) { :rising } else { :falling })
    } else if rng.chance(block_chance) {
      Cell.blocked
    } else {
      Cell.priced(rng.below(price_limit))
    }
  }))

  Frame { rows, columns, cells }
}

pub fn letters(column: Int) -> Text {
  alphabet = "ABCDEFGHIJKLMNOPQRSTUVWXYZ".char_list()
  if column < 26 { "{alphabet[column]}" } else { "A{alphabet[column - 26]}" }
}

pub fn name(square: Square) -> Text { "{letters(square.column)}{square.row + 1}" }

pub fn in_words(items: [Text]) -> Text {
  var words = ""
  for at, item in items {
    if at > 0 {
      words.add(if at == items.size - 1 { " and " } else { ", " })
    }

    words.add(item)
  }

  words
}

// A label for each row and then each column, which is the same for those that are linked.
pub fn labels(frame: Frame, braces: [Square]) -> List<Int> {
  var of_line: List<Int> = List.filled_by(frame.rows + frame.columns, line => line)
  for brace in braces {
    kept = of_line[brace.row]
    lost = of_line[frame.rows + brace.column]
    for edit label in of_line {
      if label == lost { label = kept }
    }
  }

  of_line
}

pub fn ways_to_move(frame: Frame, braces: [Square]) -> Int {
  Set.of(labels(frame, braces)).size - 1
}

// Buys the cheapest loose square, and the first of those that tie, until none is loose.
pub fn repair(frame: Frame) -> List<(Square, Int)>? {
  var braces = model.braced_squares(frame), bought = List<(Square, Int)>()
  while ways_to_move(frame, braces) > 0 {
    of_line = labels(frame, braces)
    var best: (Square, Int)? = none
    for row, cells in frame.cells {
      for column, cell in cells {
        :priced(price) = cell else continue
        if of_line[row] == of_line[frame.rows + column] { continue }
        if best is some((_, lowest)) and lowest <= price { continue }
        best = (Square { row, column }, price)
      }
    }

    purchase = try best
    braces.push(purchase.0)
    bought.push(purchase)
  }

  bought
}

pub fn cost(purchases: [(Square, Int)]) -> i128 { purchases.sum(((_, price)) => i128(price)) }

// The squares of `best` that a repair at the lowest cost can do without, found by blocking each.
pub fn tied(frame: Frame, best: [Square]) -> List<Square> {
  lowest = cost(repair(frame) else panic("it has no repair"))
  best.filter(square => {
    var without = copy frame
    without.cells[square.row][square.column] = :blocked
    repair(without) is some(other) and cost(other) <= lowest
  })
}

pub fn redundant(frame: Frame) -> List<Square> {
  braces = model.braced_squares(frame)
  ways = ways_to_move(frame, braces)
  braces.filter(brace => ways_to_move(frame, braces.filter(other => other != brace)) == ways)
}

// The priced squares, in reading order.
pub fn offers(frame: Frame) -> List<(Square, Int)> {
  var priced = List<(Square, Int)>()
  for row, cells in frame.cells {
    for column, cell in cells {
      if cell is :priced(price) { priced.push((Square { row, column }, price)) }
    }
  }

  priced
}

// Buys squares at random, and now and then a useless one, until the frame is rigid or none is left.
pub fn any_purchases(frame: Frame, seed: Int) -> List<(Square, Int)> {
  var rng = random.new(seed), shuffled = offers(frame), braces = model.braced_squares(frame)
  rng.shuffle(edit shuffled)
  waste_chance = [0.0, 0.05, 0.5][rng.below(3)]
  var ways = ways_to_move(frame, braces)
  for (square, _) in shuffled {
    if ways == 0 { break }
    ways_left = ways_to_move(frame, braces + [square])
    if ways_left < ways or rng.chance(waste_chance) { braces.push(square) }
    ways = ways_left
  }

  offers(frame).filter(((square, _)) => braces.has(square))
}

// Tries every drop and then every move, in reading order, and keeps the first that saves most.
pub fn best_change(frame: Frame, purchases: [(Square, Int)]) -> (Square, Square?, Int)? {
  braces = model.braced_squares(frame) + purchases.map(((square, _)) => square)
  var tries: List<(Square, Square?, Int)> = []
  for (out, price) in purchases { tries.push((out, none, price)) }
  others = offers(frame).filter(offer => not purchases.has(offer))
  for (out, price) in purchases {
    for (into, new_price) in others { tries.push((out, into, price - new_price)) }
  }

  var best: (Square, Square?, Int)? = none, most = 0
  for (out, into, saving) in tries {
    if saving <= most { continue }
    var changed = braces.filter(brace => brace != out)
    if into is some(square) { changed.push(square) }
    if ways_to_move(frame, changed) == 0 {
      best = (out, into, saving)
      most = saving
    }
  }

  best
}

test "links tell how many ways the joints of a printed puzzle can move" (seed: Int) {
  set_time_limit(120s)
  frame = any_frame(6, 7, seed)
  braces = model.braced_squares(frame)
  expect ways_to_move(frame, braces) == model.ways_to_move(frame, braces)
}
