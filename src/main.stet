// The command line. This is the only module that reads or writes anything.
import cli
import io
import system
import ./answer
import ./frame { Frame }
import ./puzzle_text

// Makes and solves puzzles about bracing a grid of hinged poles.
//
// A puzzle file has a line for each row and a word for each square: / or \ for a brace, x for a
// blocked square, or the price of adding a brace. Name the file as - to read standard input.
type Command =
  | solve(puzzle: cli.FileOrDash)  // print the answer in words

Command is cli.Cli

// The ways that a run can fail. Each one holds the message for the user.
type Failure = bad_input(Text) | write_failed(Text)

fn read_frame(puzzle: Path?) -> Frame {
  bytes = io.reader_or_stdin(puzzle).read_all() catch e { fail Failure.bad_input("{e}") }

  // Only a comment may hold anything but ASCII, so its encoding doesn't matter.
  puzzle_text.parse(bytes.utf8_lossy()) catch problem { fail Failure.bad_input(problem.message()) }
}

fn print(text: Str) {
  io.with_stdout(add => add(text)) catch e { fail Failure.write_failed("{e}") }
}

fn run(command: Command) {
  match command {
    :solve(puzzle) => print(answer.report(read_frame(puzzle.path())))
  }
}

fn report_error(exit_code: u8, message: Str) -> u8 {
  io.report(exit_code, "scaffold: {system.unquoted_line(message)}")
}

fn main() -> u8 {
  command = cli.read<Command>("scaffold") catch e { return cli.report(e) }
  run(command) catch failure {
    return match failure {
      :bad_input(message) => report_error(2, message)
      :write_failed(message) => report_error(3, message)
    }
  }

  0
}
