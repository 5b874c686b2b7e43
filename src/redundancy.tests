import ./model { SmallSide }
import ./puzzle_text { parse }

fn redundant_in(puzzle: Str) -> Text {
  find(parse(puzzle)).redundant.map(square => square.name()).join(" ")
}

expect redundant_in("1") == ""
expect redundant_in("/ / / /") == ""
expect redundant_in("/ / /\n/ / 1") == "A1 B1 A2 B2"

// A loop of six, which has no four braces in a rectangle.
expect redundant_in("/ / 1\n1 / /\n/ 1 /") == "A1 B1 B2 C2 A3 C3"

// C2 is all that links two loops, so it's needed, though its row and column have other braces.
expect redundant_in("/ / 1 1\n/ / / 1\n1 1 / /\n1 1 / /") == "A1 B1 A2 B2 C3 D3 C4 D4"

test "a brace is redundant when no joint is freed by its loss" (
  rows: SmallSide,
  columns: SmallSide,
  seed: Int,
) {
  frame = model.small_frame(rows, columns, seed)
  braces = model.braced_squares(frame)
  ways = model.ways_to_move(frame, braces)
  found = find(frame)
  expect found.redundant
    == braces.filter(brace => model.ways_to_move(frame, braces.filter(b => b != brace)) == ways)

  // Each brace that's left takes away one way to move, so no larger set could have gone.
  left = braces.filter(brace => not found.removable.has(brace))
  expect model.ways_to_move(frame, left) == ways
  expect left.size == model.ways_to_move(frame, []) - ways
  expect left.size + found.removable.size == braces.size
}

test "a brace is essential when its loss frees a joint, in whatever order the braces come" (
  rows: SmallSide,
  columns: SmallSide,
  seed: Int,
) {
  frame = model.small_frame(rows, columns, seed)
  braces = frame.offers() + model.braced_squares(frame)
  ways = model.ways_to_move(frame, braces)
  needed = braces.filter(brace => model.ways_to_move(frame, braces.filter(b => b != brace)) > ways)
  expect essential(frame, braces) == Set.of(needed)
}
