// These run the real main, to see that a picture is saved, but never over one of its inputs.
// test/run.sh and test/edited_puzzle.py do the same with real links and pipes.
import sim
import tasks
import server/scenarios { CommandResult, read_file, run_command, start_command, write_file }
import ./main { refusal, shed, with_tool }
import ./model
import ./puzzle_text

test "a picture is printed or saved, but never over its puzzle" with scenarios {
  command = each("sheet", "key")
  with_tool(() => {
    printed = run_command("{command} shed.txt").stdout
    expect printed.starts_with("<svg ")
    expect run_command("{command} shed.txt -o shed.svg") == CommandResult {}
    expect read_file("shed.svg") == printed

    write_file("copy.txt", shed)
    for out in ["./shed.txt", "copy.txt"] {
      expect run_command("{command} shed.txt -o {out}")
        == refusal("the picture would replace the puzzle file")
    }

    expect read_file("shed.txt") == shed and read_file("copy.txt") == shed
    expect run_command("{command} shed.txt -o lost/shed.svg").exit_code == 3
  })
}

test "a picture replaces any file but its puzzle, however that's read" (seed: Int) with scenarios {
  set_time_limit(120s)
  command = "{each("sheet", "key")} {each("mine.txt", "-")}"
  puzzle = puzzle_text.format(model.small_frame(2, 3, seed))
  with_tool(() => {
    write_file("mine.txt", puzzle)
    expect run_command("{command} -o mine.txt", input: puzzle)
      == refusal("the picture would replace the puzzle file")
    expect read_file("mine.txt") == puzzle

    picture = run_command(command, input: puzzle).stdout
    others: List<Text> = ["", "?".repeat(puzzle.size), picture + picture]
    for other in others {
      write_file("other.svg", other)
      expect run_command("{command} -o other.svg", input: puzzle) == CommandResult {}
      expect read_file("other.svg") == picture
    }
  })
}

test "a pupil's page is saved, but never over the puzzle or the answers" with scenarios {
  class = "Al: A3 C1\n"
  (files, input) = each(("shed.txt class.txt", ""), ("- class.txt", shed), ("shed.txt -", class))
  command = "feedback {files} Al"
  with_tool(() => {
    write_file("class.txt", class)
    expect run_command("{command} -o al.svg", input: input) == CommandResult {}
    expect read_file("al.svg") == run_command(command, input: input).stdout
    expect run_command("{command} -o class.txt", input: input)
      == refusal("the picture would replace the answers file")
    expect run_command("{command} -o shed.txt", input: input)
      == refusal("the picture would replace the puzzle file")
    expect read_file("class.txt") == class and read_file("shed.txt") == shed
    expect run_command("{command} -o lost/al.svg", input: input).exit_code == 3
  })
}

test "a puzzle that's edited while the answers are awaited is kept" with scenarios {
  with_tool(() => {
    refused = refusal("the picture would replace the puzzle file")
    expect run_command("feedback shed.txt - Al -o ./shed.txt", input: "Al: B3\n") == refused

    waiting = start_command("feedback shed.txt - Al -o shed.txt")
    _ = tasks.sleep(1s)
    write_file("shed.txt", "{shed}# Year 8\n")
    waiting.type_text("Al: B3\n")
    waiting.close_input()
    expect waiting.wait_for_exit(1m) == 2 and waiting.stderr() == refused.stderr
    expect read_file("shed.txt") == "{shed}# Year 8\n"
  })
}

test "no picture is saved over an input, whenever that's edited" with scenarios {
  set_time_limit(120s)
  (command, kind, file) = each(
    ("sheet shed.txt", "puzzle", "shed.txt"),
    ("key shed.txt", "puzzle", "shed.txt"),
    ("feedback shed.txt class.txt Al", "puzzle", "shed.txt"),
    ("feedback shed.txt class.txt Al", "answers", "class.txt"),
  )

  operation = each(1..=30)
  with_tool(() => {
    write_file("class.txt", "Al: B3\n")
    original = read_file(file) else panic("it wasn't written")
    edited = "{original}# Year 8\n"
    (ended, pause) = sim.pause_at_file_operation(
      operation,
      1m,
      () => run_command("{command} -o ./{file}"),
      _ => write_file(file, edited),
    )

    expect ended == refusal("the picture would replace the {kind} file")
    expect read_file(file) == if pause is none { original } else { edited }
    if operation == 30 { expect pause is none }  // So no operation was left out.
  })
}
