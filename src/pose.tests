import ./model { SmallSide }
import ./puzzle_text { parse }

// Positive for a square that hasn't been flattened or turned inside out.
fn area(pose: Pose, square: Square) -> Int {
  corner = pose.joint(square.row, square.column)
  right = pose.joint(square.row, square.column + 1).minus(corner)
  down = pose.joint(square.row + 1, square.column).minus(corner)
  right.x * down.y - right.y * down.x
}

test "a lone square leans to the right, on a level base" {
  pose = leaning(parse("1")).pose
  expect pose.joint(1, 0) == Point { x: -125, y: 300 }
  expect pose.joint(1, 1) == Point { x: 200, y: 300 }
}

test "a frame is upright just when it's rigid" (rows: SmallSide, columns: SmallSide, seed: Int) {
  frame = model.small_frame(rows, columns, seed)
  is_stiff = model.ways_to_move(frame, model.braced_squares(frame)) == 0
  expect (leaning(frame).pose == upright(frame)) == is_stiff
}

test "no square folds flat, even with more groups than tilts" {
  frame = parse(("1 ".repeat(12) + "\n").repeat(12))
  pose = leaning(frame).pose
  expect frame.squares().all(square => 3 * area(pose, square) > pole_length * pole_length)
}
