// The command line. This is the only module that reads or writes anything.
import cli
import io
import system
import ./answer
import ./class_text
import ./frame { Frame, Side }
import ./maker { Percent, Recipe }
import ./pages
import ./price_cap { MaxPrice }
import ./pupil { Pupil }
import ./puzzle_text
import ./remarks

// Makes, solves and marks puzzles about bracing a grid of hinged poles.
//
// A puzzle file has a line for each row and a word for each square: / or \ for a brace, x for a
// blocked square, or the price of adding a brace. Name the file as - to read standard input.
//
// A class's answers have a line for each pupil, such as "Al: B3, C3" or "Bo: impossible".
type Command =
  | new(New)                               // make a puzzle file
  | solve(puzzle: cli.FileOrDash)          // print the answer in words
  | sheet(puzzle: cli.FileOrDash, Output)  // draw the pupils' worksheet, as SVG
  | key(puzzle: cli.FileOrDash, Output)    // draw the leaning frame and the fix, as SVG
  // mark a class's repairs
  | mark(puzzle: cli.FileOrDash, answers: cli.FileOrDash)
  // draw a page to hand back to one pupil, as SVG
  | feedback(puzzle: cli.FileOrDash, answers: cli.FileOrDash, name: Text, Output)

data New {
  rows: Side = 6,         // how many squares high
  columns: Side = 7,      // how many squares wide
  missing: Size?,         // braces that the repair adds: 3 by default, 0 for a rigid frame
  spare: Size = 1,        // braces that do no extra work, as far as they fit
  blocked: Percent = 20,  // roughly what percentage of the open squares to block
  max_price: MaxPrice?,   // lower the prices to N or less, keeping the same frame and repair
  seed: Int?,             // the same seed and options give the same puzzle (default: a random one)
  out: cli.File?,         // save to this file instead of printing
}

data Output {
  out: cli.File?,  // save to this file instead of printing
}

Command is cli.Cli
New is cli.Cli { out as "-o --out FILE" }
Output is cli.Cli { out as "-o --out FILE" }

// The ways that a run can fail. Each one holds the message for the user.
type Failure = bad_input(Text) | write_failed(Text)

fn read(puzzle: Path?) -> List<u8> {
  io.reader_or_stdin(puzzle).read_all() catch e { fail Failure.bad_input("{e}") }
}

fn parse(bytes: [u8]) -> Frame {
  // Only a comment may hold anything but ASCII, so its encoding doesn't matter.
  puzzle_text.parse(bytes.utf8_lossy()) catch problem { fail Failure.bad_input(problem.message()) }
}

fn read_both(puzzle: Path?, answers: Path?) -> [List<u8>; 2] {
  if puzzle is none and answers is none {
    fail Failure.bad_input("the puzzle and the answers can't both come from standard input")
  }

  [read(puzzle), read(answers)]
}

fn parse_class(bytes: [u8]) -> List<Pupil> {
  class_text.parse(bytes.utf8_lossy()) catch problem { fail Failure.bad_input(problem.message()) }
}

fn write(out: Path?, text: Str) {
  io.save_or_print(out, add => add(text)) catch e { fail Failure.write_failed("{e}") }
}

fn has_contents(path: Path, bytes: [u8]) -> Bool {
  stat = io.stat(path) else return false
  stat.kind is :file and stat.size == bytes.size and io.read(path) == bytes
}

// A pipe doesn't say which file it's fed from, so this goes by what's in the file.
fn refuse_to_replace(out: Path?, kind: Str, input: [u8]) {
  output = out else return
  is_input = has_contents(output, input) catch e { fail Failure.write_failed("{e}") }
  if is_input {
    fail Failure.bad_input("the picture would replace the {kind} file")
  }
}

fn draw(puzzle: Path?, out: Path?, page: fn(Frame) -> Text) {
  bytes = read(puzzle)
  frame = parse(bytes)
  refuse_to_replace(out, "puzzle", bytes)
  write(out, page(frame))
}

fn mark(puzzle: Path?, answers: Path?) {
  [puzzle_bytes, class_bytes] = read_both(puzzle, answers)
  write(none, remarks.report(parse(puzzle_bytes), parse_class(class_bytes)))
}

fn feedback(puzzle: Path?, answers: Path?, name: Str, out: Path?) {
  [puzzle_bytes, class_bytes] = read_both(puzzle, answers)
  frame = parse(puzzle_bytes)
  pupil = class_text.find(parse_class(class_bytes), name)
    else fail Failure.bad_input("the answers have no pupil called \"{name}\"")
  refuse_to_replace(out, "puzzle", puzzle_bytes)
  refuse_to_replace(out, "answers", class_bytes)
  write(out, pages.feedback(frame, pupil))
}

// The file begins with a comment that says how to make it again.
fn new_puzzle(options: New) -> Text {
  New { rows, columns, spare, blocked, .. } = options
  most_missing = rows + columns - 1
  missing = options.missing else min(3, most_missing)
  if missing > most_missing {
    fail Failure.bad_input(
      "--missing can be at most {most_missing}, which is all that this frame needs"
    )
  }

  seed = options.seed else Random.below(1_000_000)
  recipe = Recipe { rows, columns, missing, spare, blocked }
  (frame, prices) = match options.max_price {
    some(limit) => (maker.make_capped(recipe, seed, limit), " --max-price {limit}")
    none => (maker.make(recipe, seed), "")
  }

  size = "--rows {rows} --columns {columns}"
  braces = "--missing {missing} --spare {spare} --blocked {blocked}"
  "# scaffold new {size} {braces}{prices} --seed {seed}\n{puzzle_text.format(frame)}"
}

fn run(command: Command) {
  match command {
    :new(options) => write(options.out?.path(), new_puzzle(options))
    :solve(puzzle) => write(none, answer.report(parse(read(puzzle.path()))))
    :sheet(puzzle, output) => draw(puzzle.path(), output.out?.path(), pages.sheet)
    :key(puzzle, output) => draw(puzzle.path(), output.out?.path(), pages.key)
    :mark(puzzle, answers) => mark(puzzle.path(), answers.path())
    :feedback(puzzle, answers, name, output) =>
      feedback(puzzle.path(), answers.path(), name, output.out?.path())
  }
}

fn report_error(exit_code: u8, message: Str) -> u8 {
  io.report(exit_code, "scaffold: {system.unquoted_line(message)}")
}

fn main() -> u8 {
  command = cli.read<Command>("scaffold") catch e { return cli.report(e) }
  run(command) catch failure {
    return match failure {
      :bad_input(message) => report_error(2, message)
      :write_failed(message) => report_error(3, message)
    }
  }

  0
}
