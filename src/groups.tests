import ./puzzle_text { parse }

test "the group with the most columns comes first, and the rest follow from the top row" {
  frame = parse("/ 1 1 1\n1 / / 1\n1 1 1 1")
  expect Groups.of(frame, frame.braces())
    == Groups { of_row: [1, 0, 2], of_column: [1, 0, 0, 3], anchor: 1, count: 4 }
}
