import ./puzzle_text { parse }

test "the group with the most columns comes first, and the rest follow from the top row" {
  frame = parse("/ 1 1 1\n1 / / 1\n1 1 1 1")
  expect Groups.of(frame, frame.braces())
    == Groups { of_row: [1, 0, 2], of_column: [1, 0, 0, 3], anchor: 1, count: 4 }
}

// A key this long is too large a file for test/large.py. This would run out of time if the work
// grew with the square of a side.
test "a long frame is grouped quickly" {
  set_time_limit(60s)
  frame = parse(each("1 ", "1\n").repeat(300_000))
  expect Groups.of(frame, []).count == 300_001
  expect Groups.of(frame, frame.squares()).count == 1
}
