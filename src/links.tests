import ./model { SmallSide }
import ./puzzle_text { parse }

expect stands(parse("/"))
expect not stands(parse("1"))
expect stands(parse("/ / /\n/ 1 1\n/ 1 1"))

// Every row and column has a brace, and there are as many as a rigid frame needs.
expect not stands(parse("/ / 1\n/ / 1\n1 1 /"))

test "a frame stands when its joints can't move" (rows: SmallSide, columns: SmallSide, seed: Int) {
  frame = model.small_frame(rows, columns, seed)
  expect stands(frame) == (model.ways_to_move(frame, model.braced_squares(frame)) == 0)
}
