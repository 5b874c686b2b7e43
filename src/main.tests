// These tests run the real main on a simulated machine.
import server/scenarios { CommandResult, read_file, run_command, write_file }
import ./lettering

pub const shed = "/ / 4\n/ \\ x\n3 1 2\n"

pub fn with_tool(scene: fn()) {
  scenarios.run(main, autostart: false, files: [("shed.txt", shed)], scene)
}

pub fn refusal(message: Str) -> CommandResult {
  CommandResult { exit_code: 2, stderr: "scaffold: {message}\n" }
}

test "solve reads a file or standard input" with scenarios {
  expected = """
    The frame can lean.
    The cheapest repair costs 3: brace B3 for 1 and C3 for 2.
    The redundant braces are A1, B1, A2 and B2. Any one of them can go, but only one.

    """
  with_tool(() => {
    expect run_command("solve shed.txt") == CommandResult { stdout: expected }
    expect run_command("solve -", input: shed) == CommandResult { stdout: expected }
    expect run_command("solve -", input: shed.replace("\n", "\r"))
      == CommandResult { stdout: expected }
  })
}

test "solve answers rigid and hopeless frames, ties and the highest prices" with scenarios {
  most = Int.max_value()
  (puzzle, leaning, fix, spare) = each(
    (
      "/ / /\n/ \\ /\n",
      "The frame is rigid.",
      "It needs no repair.",
      "The redundant braces are A1, B1, C1, A2, B2 and C2. At most 2 can go at once, such as B2 and C2.",
    ),
    (
      "/ 3 X\n2 4 x\n",
      "The frame can lean.",
      "It can't be repaired: too many squares are blocked.",
      "No brace is redundant.",
    ),
    (
      "/ / 5\n/ 0 5\n5 5 5\n",
      "The frame can lean.",
      "The cheapest repair costs 10: brace C1 for 5 and A3 for 5.",
      "No brace is redundant.",
    ),
    (
      "{"/ ".repeat(25)}{most} {most}\n",
      "The frame can lean.",
      "The cheapest repair costs 18446744073709551614: brace Z1 for {most} and AA1 for {most}.",
      "No brace is redundant.",
    ),
  )

  with_tool(() => {
    expect run_command("solve -", input: puzzle)
      == CommandResult { stdout: "{leaning}\n{fix}\n{spare}\n" }
  })
}

test "a puzzle that can't be read is refused, with the reason" with scenarios {
  with_tool(() => {
    expect run_command("solve lost.txt") == refusal("\"lost.txt\": no such file or folder")
    expect run_command("solve -", input: "") == refusal("the puzzle has no squares")
    expect run_command("solve -", input: "1 2\n3")
      == refusal("line 2: this row has 1 square, but the first has 2")
    expect run_command("key -", input: "# Year 8\n/ / 4\n\n3 1\n")
      == refusal("line 4: this row has 2 squares, but the first has 3")
    expect run_command("solve -", input: "1 ?")
      == refusal("line 1, square 2: expected /, \\, x or a price from 0 to 9223372036854775807")
  })
}

test "mark reads either file from standard input, but not both" with scenarios {
  class = "Al: A3 C1\n"
  marks = CommandResult {
    stdout: "Al: rigid for 7, which is 4 too much. Swap C1 for C3 to save 2.\n0 of 1 right.\n",
  }

  with_tool(() => {
    write_file("class.txt", class)
    expect run_command("mark shed.txt class.txt") == marks
    expect run_command("mark - class.txt", input: shed) == marks
    expect run_command("mark shed.txt -", input: class) == marks
    expect run_command("mark - -", input: shed)
      == refusal("the puzzle and the answers can't both come from standard input")
    expect run_command("mark shed.txt lost.txt") == refusal("\"lost.txt\": no such file or folder")
  })
}

test "names that differ in their capitals are different pupils" with scenarios {
  class = "Al: B3 C3\nal: B3 C1\n"
  remark = "al: rigid for 5, which is 2 too much. Swap C1 for C3 to save 2."
  with_tool(() => {
    expect run_command("mark shed.txt -", input: class)
      == CommandResult { stdout: "Al: right, for 3.\n{remark}\n1 of 2 right.\n" }
    expect lettering.has_line(run_command("feedback shed.txt - al", input: class).stdout, remark)
    expect run_command("feedback shed.txt - AL", input: class)
      == refusal("the answers have no pupil called \"AL\"")
  })
}

test "spaces inside a name count, but an answer's capitals and leading zeros don't" with scenarios {
  class = "Al Li: b03 C003\nAl  Li: IMPOSSIBLE\n#3 Cy: B3\n"
  marks = "Al Li: right, for 3.\nAl  Li: wrong, it can be repaired.\n1 of 2 right.\n"
  with_tool(() => {
    expect run_command("mark shed.txt -", input: class) == CommandResult { stdout: marks }
  })
}

test "files that begin with byte-order marks can be joined" with scenarios {
  al = "\u{feff}Al: B3 C3\r\n"
  bo = "\u{feff}Bo: B3\r\n"
  class = "{al}\u{feff}# Table 2\r\nCy: A3 C1\r\n\u{feff}\r\n\u{feff}{bo}"
  puzzle = "\u{feff}# Year 8\n\u{feff}/ / 4\n/ \\ x\r\u{feff}\u{feff}3 1 2\n"
  marks = """
    Al: right, for 3.
    Cy: rigid for 7, which is 4 too much. Swap C1 for C3 to save 2.
    Bo: still leans after spending 1. To finish, brace C3 for 2.
    1 of 3 right.

    """
  with_tool(() => {
    expect run_command("feedback shed.txt - Bo -o bo.svg", input: al + bo) == CommandResult {}
    expect read_file("bo.svg") == run_command("feedback shed.txt - Bo", input: "Bo: B3").stdout
    expect run_command("mark shed.txt -", input: al + al)
      == refusal("line 2 of the answers: this name is already on line 1")
    expect run_command("mark shed.txt -", input: class) == CommandResult { stdout: marks }
    expect run_command("solve -", input: puzzle) == run_command("solve shed.txt")
  })
}

test "a mistake in the answers gives its line, and marks nobody" with scenarios {
  (line, reason) = each(
    ("Al: C1 B3", "this name is already on line 2"),
    ("Cy C1", "expected a name, a colon and then the squares"),
    (": C1", "there's no name before the colon"),
    ("Cy: C1 and B3", "word 2 after the colon isn't a square such as B3, or `impossible` alone"),
  )

  with_tool(() => {
    write_file("class.txt", "# Year 8\nAl: B3 C3\n\nBo: A3\n{line}\n")
    expect run_command("mark shed.txt class.txt") == refusal("line 5 of the answers: {reason}")
  })
}

test "the worksheet says how to name a square, and mark refuses the other way" with scenarios {
  with_tool(() => {
    expect lettering.has_line(
      run_command("sheet shed.txt").stdout,
      "Name a square by its letter and then its number, such as A1.",
    )
    expect run_command("mark shed.txt -", input: "Al: B3 C3\nBo: 3B\n") == refusal(
      "line 2 of the answers: word 1 after the colon isn't a square such as B3, or `impossible` alone"
    )
  })
}

test "feedback draws the page of the pupil who's named, and of nobody else" with scenarios {
  class = "Alf: A3 C1\nZo\u{eb}: B3 C3\n"
  name = each("Zo\u{eb}", "Zoe\u{308}")
  with_tool(() => {
    page = run_command("feedback shed.txt - {name}", input: class).stdout
    expect lettering.has_line(page, "Zo\u{eb}: right, for 3.") and not page.contains("Alf")
    expect run_command("feedback shed.txt - Al -o al.svg", input: class)
      == refusal("the answers have no pupil called \"Al\"")
    expect read_file("al.svg") is none
    expect run_command("feedback shed.txt - Alf", input: class + "Alf:")
      == refusal("line 3 of the answers: this name is already on line 1")
    expect run_command("feedback - - Alf", input: shed)
      == refusal("the puzzle and the answers can't both come from standard input")
  })
}

test "a pupil's page warns of more than eight groups" with scenarios {
  warning = "This frame can lean in so many ways that a loose square may look square."

  // A3 is blocked, so it links nothing.
  (squares, warns) = each(("", true), ("G2 F5", true), ("G2 F5 A3", true), ("G2 F5 A2", false))
  with_tool(() => {
    expect run_command("new --seed 7 --missing 10 -o loose.txt") == CommandResult {}
    drawn = run_command("feedback loose.txt - Al", input: "Al: {squares}")
    expect drawn.exit_code == 0 and lettering.has_line(drawn.stdout, warning) == warns
  })
}

fn expect_first_line_makes(file: Str) {
  expect run_command(file.lines()[0].trim_prefix("# scaffold ")) == CommandResult { stdout: file }
}

test "a new puzzle's first line makes it again" with scenarios {
  with_tool(() => {
    expect run_command("new -o made.txt") == CommandResult {}
    made = read_file("made.txt") else panic("it wasn't saved")
    expect_first_line_makes(made)
    expect run_command("solve made.txt").stdout.contains("The cheapest repair costs")
  })
}

// Some options of `new`, as a teacher might type them, and the file that they make.
data Pinned { options: Text, file: Text }

// Teachers have saved files like these, so a change to the maker mustn't change any of them.
const pinned_puzzles: List<Pinned> = [
  Pinned {
    options: "--seed 7",
    file: """
      # scaffold new --rows 6 --columns 7 --missing 3 --spare 1 --blocked 20 --seed 7
      / / x 5 8 x x
      5 5 8 2 x 8 \\
      7 9 5 8 x / 8
      8 x \\ 7 \\ 3 7
      4 2 x \\ 9 9 \\
      \\ \\ 9 5 6 8 3

      """,
  },
  Pinned {
    options: "--rows 3 --columns 4 --missing 0 --seed -5 --spare 2 --blocked 0",
    file: """
      # scaffold new --rows 3 --columns 4 --missing 0 --spare 2 --blocked 0 --seed -5
      9 \\ \\ 8
      \\ / 5 \\
      / \\ 1 /

      """,
  },
  Pinned {
    options: "--rows 5 --columns 3 --missing 7 --seed 9223372036854775807 --spare 3 --blocked 50",
    file: """
      # scaffold new --rows 5 --columns 3 --missing 7 --spare 3 --blocked 50 --seed 9223372036854775807
      3 5 7
      3 6 8
      9 6 7
      x 4 2
      x x 2

      """,
  },
  Pinned {
    options: "--rows 4 --columns 9 --missing 2 --seed 0 --spare 4 --blocked 100",
    file: """
      # scaffold new --rows 4 --columns 9 --missing 2 --spare 4 --blocked 100 --seed 0
      x x / x x x x \\ x
      / / 4 x x x \\ x /
      x x 2 \\ \\ / x x x
      7 x x / / \\ x x x

      """,
  },
  Pinned {
    options: "--rows 4 --columns 4 --missing 2 --seed 4 --max-price 5",
    file: """
      # scaffold new --rows 4 --columns 4 --missing 2 --spare 1 --blocked 20 --max-price 5 --seed 4
      5 \\ 2 /
      / 5 5 5
      4 x / 4
      5 \\ x \\

      """,
  },
  Pinned {
    options: "--seed 7 --max-price 7",
    file: """
      # scaffold new --rows 6 --columns 7 --missing 3 --spare 1 --blocked 20 --max-price 7 --seed 7
      / / x 5 7 x x
      5 5 7 2 x 7 \\
      7 7 5 7 x / 7
      7 x \\ 7 \\ 3 7
      4 2 x \\ 7 7 \\
      \\ \\ 7 5 6 7 3

      """,
  },
  Pinned {
    options: "--seed 7 --max-price 9",
    file: """
      # scaffold new --rows 6 --columns 7 --missing 3 --spare 1 --blocked 20 --max-price 9 --seed 7
      / / x 5 8 x x
      5 5 8 2 x 8 \\
      7 9 5 8 x / 8
      8 x \\ 7 \\ 3 7
      4 2 x \\ 9 9 \\
      \\ \\ 9 5 6 8 3

      """,
  },
  Pinned {
    options: "--rows 3 --columns 4 --missing 0 --seed 2 --max-price 2",
    file: """
      # scaffold new --rows 3 --columns 4 --missing 0 --spare 1 --blocked 20 --max-price 2 --seed 2
      \\ / / \\
      / x 2 2
      2 \\ / x

      """,
  },
  Pinned {
    options: "--rows 1 --columns 5 --missing 4 --seed 3 --max-price 3",
    file: """
      # scaffold new --rows 1 --columns 5 --missing 4 --spare 1 --blocked 20 --max-price 3 --seed 3
      2 3 3 \\ 3

      """,
  },
  // E6 goes from 6 to 4, since at 5 it would tie with the squares that could stand in for it.
  Pinned {
    options: "--seed 7 --max-price 5",
    file: """
      # scaffold new --rows 6 --columns 7 --missing 3 --spare 1 --blocked 20 --max-price 5 --seed 7
      / / x 5 5 x x
      5 5 5 2 x 5 \\
      5 5 5 5 x / 5
      5 x \\ 5 \\ 3 5
      4 2 x \\ 5 5 \\
      \\ \\ 5 5 4 5 3

      """,
  },
]

test "a saved puzzle's options and its first line still make that puzzle" with scenarios {
  with_tool(() => {
    for Pinned { options, file } in pinned_puzzles {
      expect run_command("new {options}") == CommandResult { stdout: file }
      expect_first_line_makes(file)
    }
  })
}

// This catches a change that only some seeds or sizes would show.
test "300 more seeds still make the puzzles that they always have" {
  var checksum = 0
  for seed in 0..300 {
    rows = Side(1 + seed % 9)
    columns = Side(1 + seed % 11)
    missing = seed % 13 % (rows + columns)
    options = New {
      rows,
      columns,
      missing,
      spare: seed % 4,
      blocked: seed % 101,
      max_price: none,
      seed,
      out: none,
    }

    for byte in new_puzzle(options).bytes { checksum = (checksum * 257 + byte) % 1_000_000_007 }
  }

  expect checksum == 569_358_261
}

test "new refuses a puzzle that can't exist" with scenarios {
  with_tool(() => {
    expect run_command("new --rows 2 --columns 2 --missing 4")
      == refusal("--missing can be at most 3, which is all that this frame needs")
    for options in ["--rows 0", "--columns -1", "--missing -1", "--spare -1", "--blocked 101"] {
      expect run_command("new {options}").exit_code == 2
    }

    expect run_command("new --rows 1 --columns 1").exit_code == 0
  })
}

test "new's help has --max-price" with scenarios {
  with_tool(() => {
    expect run_command("new --help").stdout.contains("--max-price N")
  })
}

test "--max-price has to be a whole number from 2 to 9" with scenarios {
  value = each("1", "10", "0", "-3", "2.5", "five", "99999999999999999999", "")
  with_tool(() => {
    for out in ["", "-o made.txt "] {
      refused = run_command("new --seed 7 {out}--max-price {value}")
      expect refused.exit_code == 2 and refused.stdout == ""
      expect refused.stderr.contains("--max-price") and read_file("made.txt") is none
    }
  })
}
