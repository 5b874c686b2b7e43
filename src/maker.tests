import ./answer
import ./model { SmallSide }

type Few = Int where 0 <= it <= 7

test "a puzzle follows its recipe, and has just one cheapest repair" (
  rows: SmallSide,
  columns: SmallSide,
  wanted: Few,
  spare: Few,
  blocked: Percent,
  seed: Int,
) {
  set_time_limit(120s)
  missing = wanted % (rows + columns)
  frame = make(Recipe { rows, columns, missing, spare, blocked }, seed)
  braces = model.braced_squares(frame)
  expect model.ways_to_move(frame, braces) == missing
  expect braces.size <= rows + columns - 1 - missing + spare

  costs = model.repair_costs(frame)
  expect costs.count(cost => cost == costs.min()) == 1
}

test "a usual puzzle has a loop of braces, a lure, and no bare row or column" (seed: Int) {
  frame = make(Recipe { rows: 6, columns: 7, missing: 3, spare: 1, blocked: 20 }, seed)
  solved = answer.solve(frame)
  expect solved.redundancy.removable.size == 1

  // Just buying the cheapest squares doesn't work.
  repair = solved.repair else panic("it has no repair")
  expect repair.squares.size == 3
  expect frame.offers().map(square => frame.price(square)).sorted()[..3].sum() < repair.cost
  expect Set.of(frame.braces().map(brace => brace.row)).size == 6
  expect Set.of(frame.braces().map(brace => brace.column)).size == 7
}

test "with nothing blocked, every square has a brace or a price of one digit" (seed: Int) {
  frame = make(Recipe { rows: 7, columns: 9, missing: 5, spare: 2, blocked: 0 }, seed)
  expect frame.cells.all(row => row.all(cell => cell is :braced(_) | :priced(1..=9)))
}
