// The command line, and a function for each command. Files go through input.stet and output.stet.
import cli
import io
import system
import ./answer
import ./class_text
import ./failure { Failure }
import ./frame { Frame, Side }
import ./input
import ./maker { Percent, Recipe }
import ./output
import ./pages
import ./price_cap { MaxPrice }
import ./pupil { Pupil }
import ./puzzle_text
import ./remarks

// Makes, solves and marks puzzles about bracing a grid of hinged poles.
//
// A puzzle file has a line for each row and a word for each square: / or \ for a brace, x for a
// blocked square, or the price of adding a brace. Name the file as - to read standard input.
//
// A class's answers have a line for each pupil, such as "Al: B3, C3" or "Bo: impossible".
type Command =
  | new(New)                               // make a puzzle file
  | solve(puzzle: cli.FileOrDash)          // print the answer in words
  | sheet(puzzle: cli.FileOrDash, Output)  // draw the pupils' worksheet, as SVG
  | key(puzzle: cli.FileOrDash, Output)    // draw the leaning frame and the fix, as SVG
  // mark a class's repairs
  | mark(puzzle: cli.FileOrDash, answers: cli.FileOrDash)
  // draw a page to hand back to one pupil, as SVG
  | feedback(puzzle: cli.FileOrDash, answers: cli.FileOrDash, name: Text, Output)

data New {
  rows: Side = 6,         // how many squares high
  columns: Side = 7,      // how many squares wide
  missing: Size?,         // braces that the repair adds: 3 by default, 0 for a rigid frame
  spare: Size = 1,        // braces that do no extra work, as far as they fit
  blocked: Percent = 20,  // roughly what percentage of the open squares to block
  max_price: MaxPrice?,   // lower the prices to N or less, keeping the same frame and repair
  seed: Int?,             // the same seed and options give the same puzzle (default: a random one)
  out: cli.File?,         // save to this file instead of printing
}

data Output {
  out: cli.File?,  // save to this file instead of printing
}

Command is cli.Cli
New is cli.Cli { out as "-o --out FILE" }
Output is cli.Cli { out as "-o --out FILE" }

fn parse_puzzle(bytes: [u8]) -> Frame {
  // Only a comment may hold anything but ASCII, so its encoding doesn't matter.
  puzzle_text.parse(bytes.utf8_lossy()) catch problem { fail Failure.bad_input(problem.message()) }
}

fn parse_class(bytes: [u8]) -> List<Pupil> {
  class_text.parse(bytes.utf8_lossy()) catch problem { fail Failure.bad_input(problem.message()) }
}

fn solve(puzzle_path: Path?) {
  frame = parse_puzzle(input.read_bytes(puzzle_path))
  output.write(none, answer.report(frame))
}

fn draw(puzzle_path: Path?, out: Path?, page: fn(Frame) -> Text) {
  puzzle = input.read_puzzle(puzzle_path, out)
  picture = page(parse_puzzle(puzzle.bytes))
  output.write_picture(out, picture, made_from: [take puzzle])
}

fn mark(puzzle_path: Path?, answers_path: Path?) {
  (puzzle, answers) = input.read_bytes_of_both(puzzle_path, answers_path)
  output.write(none, remarks.report(parse_puzzle(puzzle), parse_class(answers)))
}

fn feedback(puzzle_path: Path?, answers_path: Path?, name: Str, out: Path?) {
  (puzzle, answers) = input.read_both(puzzle_path, answers_path, out)
  frame = parse_puzzle(puzzle.bytes)
  pupil = class_text.find(parse_class(answers.bytes), name)
    else fail Failure.bad_input("the answers have no pupil called \"{name}\"")
  output.write_picture(out, pages.feedback(frame, pupil), made_from: [take puzzle, take answers])
}

// The file begins with a comment that says how to make it again.
fn new_puzzle(options: New) -> Text {
  New { rows, columns, spare, blocked, .. } = options
  most_missing = rows + columns - 1
  missing = options.missing else min(3, most_missing)
  if missing > most_missing {
    fail Failure.bad_input(
      "--missing can be at most {most_missing}, which is all that this frame needs"
    )
  }

  seed = options.seed else Random.below(1_000_000)
  recipe = Recipe { rows, columns, missing, spare, blocked }
  (frame, prices) = match options.max_price {
    some(limit) => (maker.make_capped(recipe, seed, limit), " --max-price {limit}")
    none => (maker.make(recipe, seed), "")
  }

  size = "--rows {rows} --columns {columns}"
  braces = "--missing {missing} --spare {spare} --blocked {blocked}"
  "# scaffold new {size} {braces}{prices} --seed {seed}\n{puzzle_text.format(frame)}"
}

fn run(command: Command) {
  match command {
    :new(options) => output.write(options.out?.path(), new_puzzle(options))
    :solve(puzzle) => solve(puzzle.path())
    :sheet(puzzle, options) => draw(puzzle.path(), options.out?.path(), pages.sheet)
    :key(puzzle, options) => draw(puzzle.path(), options.out?.path(), pages.key)
    :mark(puzzle, answers) => mark(puzzle.path(), answers.path())
    :feedback(puzzle, answers, name, options) =>
      feedback(puzzle.path(), answers.path(), name, options.out?.path())
  }
}

fn report_error(exit_code: u8, message: Str) -> u8 {
  io.report(exit_code, "scaffold: {system.unquoted_line(message)}")
}

fn main() -> u8 {
  command = cli.read<Command>("scaffold") catch e { return cli.report(e) }
  run(command) catch failure {
    return match failure {
      :bad_input(message) => report_error(2, message)
      :write_failed(message) => report_error(3, message)
    }
  }

  0
}
