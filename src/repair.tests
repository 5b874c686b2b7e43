import ./model { SmallSide }
import ./puzzle_text { parse }

fn solved(puzzle: Str, added: [Square] = []) -> Text {
  frame = parse(puzzle)
  repair = cheapest(frame, frame.braces() + added) else return "none"
  "{repair.squares.map(square => square.name()).join(" ")} = {repair.cost}"
}

expect solved("/") == " = 0"
expect solved("x") == "none"
expect solved("/ x\nx /") == "none"
expect solved("5 5\n5 5") == "A1 B1 A2 = 15"

// The cheapest square is no use, since its row and column are linked already.
expect solved("/ / 7\n/ 1 x\n9 8 2") == "C3 C1 = 9"

// A free brace that isn't needed isn't added.
expect solved("/ /\n/ 0") == " = 0"
expect solved("9223372036854775807 9223372036854775807") == "A1 B1 = 18446744073709551614"

// Braces that have been added already are kept, however dear, and aren't paid for again.
expect solved("/ / 7\n/ 1 x\n9 8 2", [Square { row: 2, column: 0 }]) == "C3 = 2"

test "no set of squares beats the repair" (rows: SmallSide, columns: SmallSide, seed: Int) {
  set_time_limit(120s)
  frame = model.small_frame(rows, columns, seed)
  lowest = model.lowest_cost(frame)
  repair = cheapest(frame, frame.braces()) else {
    expect lowest is none
    return
  }

  expect lowest == Int(repair.cost)
  expect model.ways_to_move(frame, model.braced_squares(frame) + repair.squares) == 0
  expect repair.squares.all(square => frame.cells[square.row][square.column] is :priced(_))
}
