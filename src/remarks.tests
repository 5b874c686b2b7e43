import ./class_text
import ./model { SmallSide }
import ./plain { Columns, Rows }
import ./plain_marking
import ./puzzle_text

fn marked(puzzle: Str, answers: Str) -> Text {
  report(puzzle_text.parse(puzzle), class_text.parse(answers))
}

test "a class is marked in the file's order" {
  puzzle = """
    # scaffold new --rows 6 --columns 7 --missing 3 --spare 1 --blocked 20 --seed 7
    / / x 5 8 x x
    5 5 8 2 x 8 \\
    7 9 5 8 x / 8
    8 x \\ 7 \\ 3 7
    4 2 x \\ 9 9 \\
    \\ \\ 9 5 6 8 3

    """
  answers = """
    # Year 8
    Zoë Li: e6, b5, F4
    Ben: B5 D2 F4

    Cy: A5 F4 E6
    Di: B5 F4 E6 D2
    Ed: B5 G6 F4 D2  # rushed
    Fay:
    Gus: A3 A4 A2
    Hal: impossible

    """
  expect marked(puzzle, answers) == """
    Zoë Li: right, for 11.
    Ben: still leans after spending 7. Wasted: D2. To finish, brace E6 for 6.
    Cy: rigid for 13, which is 2 too much. Swap A5 for B5 to save 2.
    Di: rigid for 13, which is 2 too much. Drop D2 to save 2.
    Ed: still leans after spending 10. Wasted: D2 and G6. To finish, brace E6 for 6.
    Fay: still leans after spending 0. To finish, brace B5 for 2, F4 for 3 and E6 for 6.
    Gus: rigid for 20, which is 9 too much. Swap A4 for F4 to save 5.
    Hal: wrong, it can be repaired.
    1 of 8 right.

    """
}

test "each square that isn't allowed is given once, in the order written" {
  puzzle = "/ / 4\n/ \\ x\n3 1 2\n"
  answers = "Bo: C2 B3 a1 D9 c2\r\n  Jo Ng : b3,B3,c3\r\nKit: A0\r\nLu: A3 B3\r\n"
  expect marked(puzzle, answers) == """
    Bo: not allowed: C2 is blocked, A1 is already braced and D9 is outside the frame.
    Jo Ng: right, for 3.
    Kit: not allowed: A0 is outside the frame.
    Lu: still leans after spending 4. Wasted: A3. To finish, brace C3 for 2.
    1 of 4 right.

    """
}

test "ties go by reading order, and every cheapest repair is right" {
  puzzle = "/ 2 2\n2 0 0\n2 0 0\n"
  answers = """
    Al: B2 C2 B3 B1
    Bo: C3 C2 B3 A3
    Cy: B2 C2 B3 C3 A2
    Di: B1 C1 A2 A3
    Ed: B2 C2 B3 C1 A3
    Fay: C3 B3 C2 B2
    Gus: B1 C1 A2 A3 C2 C3

    """
  expect marked(puzzle, answers) == """
    Al: right, for 2.
    Bo: right, for 2.
    Cy: right, for 2.
    Di: rigid for 8, which is 6 too much. Swap B1 for B2 to save 2.
    Ed: rigid for 4, which is 2 too much. Drop C1 to save 2.
    Fay: still leans after spending 0. Wasted: C3. To finish, brace B1 for 2.
    Gus: rigid for 8, which is 6 too much. Drop C1 to save 2.
    3 of 7 right.

    """
}

test "a frame that can't be repaired" {
  puzzle = "/ 3 x\n2 4 x\n"
  answers = "Al: impossible\nBo: B2 B1 A2\nCy:\nDi: A2 B1 C1\n"
  expect marked(puzzle, answers) == """
    Al: right, it can't be repaired.
    Bo: still leans after spending 9. Wasted: B2. It can't be repaired.
    Cy: still leans after spending 0. It can't be repaired.
    Di: not allowed: C1 is blocked.
    1 of 4 right.

    """
}

test "a frame that's rigid already" {
  puzzle = "/ / 0\n/ 5 \\\n"
  answers = "Al:\nBo: C1\nCy: B2 C1\nDi: impossible\n"
  expect marked(puzzle, answers) == """
    Al: right, for 0.
    Bo: right, for 0.
    Cy: rigid for 5, which is 5 too much. Drop B2 to save 5.
    Di: wrong, it can be repaired.
    2 of 4 right.

    """
}

expect marked("1", "# Nobody came") == "0 of 0 right.\n"

test "a total can be more than the highest price" {
  most = Int.max_value()
  expect marked("/ {most} {most}\n/ 0 0", "Al: B1 C1").lines()[0]
    == "Al: rigid for 18446744073709551614, which is 18446744073709551614 too much. Swap B1 for B2 to save {most}."
}

fn expect_plain_marks(frame: Frame, seed: Int, pupils: Int) {
  var answers = "", expected = ""
  for number in 0..pupils {
    squares = plain_marking.any_squares(frame, seed +% number)
    answers.add("Pupil {number}: {squares.map(plain.name).join(" ")}\n")
    expected.add("Pupil {number}: {plain_marking.remark(frame, squares)}\n")
  }

  answers.add("Al: impossible")
  expected.add(match plain.repair(frame) {
    none => "Al: right, it can't be repaired.\n"
    some(_) => "Al: wrong, it can be repaired.\n"
  })

  tally = "{expected.count(": right")} of {pupils + 1} right.\n"
  expect report(frame, class_text.parse(answers)) == expected + tally
}

test "a plain marker agrees on small frames" (rows: SmallSide, columns: SmallSide, seed: Int) {
  expect_plain_marks(model.small_frame(rows, columns, seed), seed, pupils: 30)
}

test "a plain marker agrees on large frames" (rows: Rows, columns: Columns, seed: Int) {
  set_time_limit(120s)
  expect_plain_marks(plain.any_frame(rows, columns, seed), seed, pupils: 4)
}
