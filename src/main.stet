// The command line. This is the only module that reads or writes anything.
import cli
import io
import system
import ./answer
import ./frame { Frame }
import ./pages
import ./puzzle_text

// Makes and solves puzzles about bracing a grid of hinged poles.
//
// A puzzle file has a line for each row and a word for each square: / or \ for a brace, x for a
// blocked square, or the price of adding a brace. Name the file as - to read standard input.
type Command =
  | solve(puzzle: cli.FileOrDash)          // print the answer in words
  | sheet(puzzle: cli.FileOrDash, Output)  // draw the pupils' worksheet, as SVG
  | key(puzzle: cli.FileOrDash, Output)    // draw the leaning frame and the fix, as SVG

data Output {
  out: cli.File?,  // save to this file instead of printing
}

Command is cli.Cli
Output is cli.Cli { out as "-o --out FILE" }

// The ways that a run can fail. Each one holds the message for the user.
type Failure = bad_input(Text) | write_failed(Text)

fn read_frame(puzzle: Path?) -> Frame {
  bytes = io.reader_or_stdin(puzzle).read_all() catch e { fail Failure.bad_input("{e}") }

  // Only a comment may hold anything but ASCII, so its encoding doesn't matter.
  puzzle_text.parse(bytes.utf8_lossy()) catch problem { fail Failure.bad_input(problem.message()) }
}

fn write(out: Path?, text: Str) {
  io.save_or_print(out, add => add(text)) catch e { fail Failure.write_failed("{e}") }
}

fn draw(puzzle: Path?, out: Path?, page: fn(Frame) -> Text) {
  frame = read_frame(puzzle)
  if puzzle is some(input) and out is some(output) {
    is_same = io.is_same_file(input, output) catch e { fail Failure.write_failed("{e}") }
    if is_same {
      fail Failure.bad_input("the picture would replace the puzzle file")
    }
  }

  write(out, page(frame))
}

fn run(command: Command) {
  match command {
    :solve(puzzle) => write(none, answer.report(read_frame(puzzle.path())))
    :sheet(puzzle, output) => draw(puzzle.path(), output.out?.path(), pages.sheet)
    :key(puzzle, output) => draw(puzzle.path(), output.out?.path(), pages.key)
  }
}

fn report_error(exit_code: u8, message: Str) -> u8 {
  io.report(exit_code, "scaffold: {system.unquoted_line(message)}")
}

fn main() -> u8 {
  command = cli.read<Command>("scaffold") catch e { return cli.report(e) }
  run(command) catch failure {
    return match failure {
      :bad_input(message) => report_error(2, message)
      :write_failed(message) => report_error(3, message)
    }
  }

  0
}
