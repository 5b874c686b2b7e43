import ./answer
import ./model { SmallSide }
import ./plain { Columns, Rows }

type Few = Int where 0 <= it <= 7

test "a puzzle follows its recipe, and has just one cheapest repair" (
  rows: SmallSide,
  columns: SmallSide,
  wanted: Few,
  spare: Few,
  blocked: Percent,
  seed: Int,
) {
  set_time_limit(120s)
  missing = wanted % (rows + columns)
  frame = make(Recipe { rows, columns, missing, spare, blocked }, seed)
  braces = model.braced_squares(frame)
  expect model.ways_to_move(frame, braces) == missing
  expect braces.size <= rows + columns - 1 - missing + spare

  costs = model.repair_costs(frame)
  expect costs.count(cost => cost == costs.min()) == 1
}

// Any other repair lacks one of this one's squares, or has them all and more. So it's dearer if
// none of them is tied, and nothing is free.
fn expect_one_cheapest_repair(frame: Frame, missing: Int) {
  expect frame.cells.all(row => row.all(cell => cell is :braced(_) | :blocked | :priced(1..=9)))
  best = plain.repair(frame) else panic("it has no repair")
  expect best.size == missing
  expect plain.tied(frame, best.map(((square, _)) => square)) == []
}

test "a printed puzzle has just one cheapest repair" (seed: Int) {
  frame = make(Recipe { rows: 6, columns: 7, missing: 3, spare: 1, blocked: 20 }, seed)
  expect_one_cheapest_repair(frame, 3)
}

test "a large puzzle follows its recipe, and has just one cheapest repair" (
  rows: Rows,
  columns: Columns,
  wanted: Size,
  spare: Size,
  blocked: Percent,
  seed: Int,
) {
  set_time_limit(120s)
  missing = wanted % (rows + columns)
  frame = make(Recipe { rows, columns, missing, spare, blocked }, seed)
  expect_one_cheapest_repair(frame, missing)

  // It has all the spare braces that were asked for, unless every held square has a brace.
  braces = model.braced_squares(frame)
  of_line = plain.labels(frame, braces)
  held = of_line[..rows].sum(label => of_line[rows..].count(other => other == label))
  expect braces.size == min(rows + columns - 1 - missing + spare, held)
}

test "about as many squares are blocked as the recipe says" (blocked: Percent, seed: Int) {
  set_time_limit(120s)
  frame = make(Recipe { rows: 50, columns: 50, missing: 3, spare: 0, blocked }, seed)
  count = frame.cells.sum(row => row.count(cell => cell is :blocked))

  // 2,400 squares are left to chance. 150 is more than six standard deviations.
  expect (count - 24 * blocked).abs() <= if blocked is 0 | 100 { 0 } else { 150 }
}

test "a usual puzzle has a loop of braces, a lure, and no bare row or column" (seed: Int) {
  frame = make(Recipe { rows: 6, columns: 7, missing: 3, spare: 1, blocked: 20 }, seed)
  solved = answer.solve(frame)
  expect solved.redundancy.removable.size == 1

  // Just buying the cheapest squares doesn't work.
  repair = solved.repair else panic("it has no repair")
  expect repair.squares.size == 3
  expect frame.offers().map(square => frame.price(square)).sorted()[..3].sum() < repair.cost
  expect Set.of(frame.braces().map(brace => brace.row)).size == 6
  expect Set.of(frame.braces().map(brace => brace.column)).size == 7
}

test "with nothing blocked, every square has a brace or a price of one digit" (seed: Int) {
  frame = make(Recipe { rows: 7, columns: 9, missing: 5, spare: 2, blocked: 0 }, seed)
  expect frame.cells.all(row => row.all(cell => cell is :braced(_) | :priced(1..=9)))
}
