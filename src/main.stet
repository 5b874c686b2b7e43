// The command line. This is the only module that reads or writes anything.
import cli
import io
import system
import ./answer
import ./class_text
import ./frame { Frame, Side }
import ./maker { Percent, Recipe }
import ./pages
import ./price_cap { MaxPrice }
import ./pupil { Pupil }
import ./puzzle_text
import ./remarks

// Makes, solves and marks puzzles about bracing a grid of hinged poles.
//
// A puzzle file has a line for each row and a word for each square: / or \ for a brace, x for a
// blocked square, or the price of adding a brace. Name the file as - to read standard input.
//
// A class's answers have a line for each pupil, such as "Al: B3, C3" or "Bo: impossible".
type Command =
  | new(New)                               // make a puzzle file
  | solve(puzzle: cli.FileOrDash)          // print the answer in words
  | sheet(puzzle: cli.FileOrDash, Output)  // draw the pupils' worksheet, as SVG
  | key(puzzle: cli.FileOrDash, Output)    // draw the leaning frame and the fix, as SVG
  // mark a class's repairs
  | mark(puzzle: cli.FileOrDash, answers: cli.FileOrDash)
  // draw a page to hand back to one pupil, as SVG
  | feedback(puzzle: cli.FileOrDash, answers: cli.FileOrDash, name: Text, Output)

data New {
  rows: Side = 6,         // how many squares high
  columns: Side = 7,      // how many squares wide
  missing: Size?,         // braces that the repair adds: 3 by default, 0 for a rigid frame
  spare: Size = 1,        // braces that do no extra work, as far as they fit
  blocked: Percent = 20,  // roughly what percentage of the open squares to block
  max_price: MaxPrice?,   // lower the prices to N or less, keeping the same frame and repair
  seed: Int?,             // the same seed and options give the same puzzle (default: a random one)
  out: cli.File?,         // save to this file instead of printing
}

data Output {
  out: cli.File?,  // save to this file instead of printing
}

Command is cli.Cli
New is cli.Cli { out as "-o --out FILE" }
Output is cli.Cli { out as "-o --out FILE" }

// The ways that a run can fail. Each one holds the message for the user.
type Failure = bad_input(Text) | write_failed(Text)

fn read(puzzle: Path?) -> List<u8> {
  io.reader_or_stdin(puzzle).read_all() catch e { fail Failure.bad_input("{e}") }
}

fn parse(bytes: [u8]) -> Frame {
  // Only a comment may hold anything but ASCII, so its encoding doesn't matter.
  puzzle_text.parse(bytes.utf8_lossy()) catch problem { fail Failure.bad_input(problem.message()) }
}

fn read_both(puzzle: Path?, answers: Path?) -> [List<u8>; 2] {
  if puzzle is none and answers is none {
    fail Failure.bad_input("the puzzle and the answers can't both come from standard input")
  }

  [read(puzzle), read(answers)]
}

fn parse_class(bytes: [u8]) -> List<Pupil> {
  class_text.parse(bytes.utf8_lossy()) catch problem { fail Failure.bad_input(problem.message()) }
}

fn write(out: Path?, text: Str) {
  io.save_or_print(out, add => add(text)) catch e { fail Failure.write_failed("{e}") }
}

// Looks at standard input if there's no path. A pipe or a terminal gives none, since writing to
// one replaces nothing.
fn regular_file(path: Path?) -> io.Stat? {
  if path is some(named) {
    stat = try io.stat(named)
    if stat.kind is :file { stat } else { none }
  } else {
    if Stdin.stat_file() is :ok(stat) { stat } else { none }
  }
}

fn is_same(first: io.Stat?, second: io.Stat?) -> Bool {
  first is some(one) and second is some(other) and one.is_same_file(other)
}

// Where a picture's puzzle or answers came from when the run began. An editor may since have
// changed that file, moved it or put another in its place.
type Source {
  kind: Str,
  path: Path?,
  original: io.Stat?,
  was_output: Bool = false,
  held: io.File? = none,  // While the original is open, no new file can be given its identity.
}

fn Source.new(kind: Str, path: Path?, out: Path?) -> Source {
  original = regular_file(path) catch e { fail Failure.bad_input("{e}") }
  var source = Source { kind, path, original }
  if original is none or out is none { return source }
  if path is some(named) {
    source.held = io.open(named) catch e { fail Failure.bad_input("{e}") }
  }

  target = regular_file(out) catch e { fail Failure.write_failed("{e}") }
  source.was_output = is_same(original, target)
  source
}

fn Source.is_at(self, out: Path, contents: [u8]) -> Bool {
  if @was_output { return true }
  target = regular_file(out) else return false
  if is_same(@original, target) or is_same(regular_file(@path), target) { return true }

  // A pipe doesn't say which file it's fed from, so an exact copy counts too.
  target.size == contents.size and io.read(out) == contents
}

fn refuse_to_replace(out: Path?, source: Source, contents: [u8]) {
  output = out else return
  is_input = source.is_at(output, contents) catch e { fail Failure.write_failed("{e}") }
  if is_input {
    fail Failure.bad_input("the picture would replace the {source.kind} file")
  }
}

fn draw(puzzle: Path?, out: Path?, page: fn(Frame) -> Text) {
  source = Source("puzzle", puzzle, out)
  bytes = read(puzzle)
  picture = page(parse(bytes))
  refuse_to_replace(out, source, bytes)
  write(out, picture)
}

fn mark(puzzle: Path?, answers: Path?) {
  [puzzle_bytes, class_bytes] = read_both(puzzle, answers)
  write(none, remarks.report(parse(puzzle_bytes), parse_class(class_bytes)))
}

fn feedback(puzzle: Path?, answers: Path?, name: Str, out: Path?) {
  puzzle_source = Source("puzzle", puzzle, out)
  class_source = Source("answers", answers, out)
  [puzzle_bytes, class_bytes] = read_both(puzzle, answers)
  frame = parse(puzzle_bytes)
  pupil = class_text.find(parse_class(class_bytes), name)
    else fail Failure.bad_input("the answers have no pupil called \"{name}\"")
  picture = pages.feedback(frame, pupil)
  refuse_to_replace(out, puzzle_source, puzzle_bytes)
  refuse_to_replace(out, class_source, class_bytes)
  write(out, picture)
}

// The file begins with a comment that says how to make it again.
fn new_puzzle(options: New) -> Text {
  New { rows, columns, spare, blocked, .. } = options
  most_missing = rows + columns - 1
  missing = options.missing else min(3, most_missing)
  if missing > most_missing {
    fail Failure.bad_input(
      "--missing can be at most {most_missing}, which is all that this frame needs"
    )
  }

  seed = options.seed else Random.below(1_000_000)
  recipe = Recipe { rows, columns, missing, spare, blocked }
  (frame, prices) = match options.max_price {
    some(limit) => (maker.make_capped(recipe, seed, limit), " --max-price {limit}")
    none => (maker.make(recipe, seed), "")
  }

  size = "--rows {rows} --columns {columns}"
  braces = "--missing {missing} --spare {spare} --blocked {blocked}"
  "# scaffold new {size} {braces}{prices} --seed {seed}\n{puzzle_text.format(frame)}"
}

fn run(command: Command) {
  match command {
    :new(options) => write(options.out?.path(), new_puzzle(options))
    :solve(puzzle) => write(none, answer.report(parse(read(puzzle.path()))))
    :sheet(puzzle, output) => draw(puzzle.path(), output.out?.path(), pages.sheet)
    :key(puzzle, output) => draw(puzzle.path(), output.out?.path(), pages.key)
    :mark(puzzle, answers) => mark(puzzle.path(), answers.path())
    :feedback(puzzle, answers, name, output) =>
      feedback(puzzle.path(), answers.path(), name, output.out?.path())
  }
}

fn report_error(exit_code: u8, message: Str) -> u8 {
  io.report(exit_code, "scaffold: {system.unquoted_line(message)}")
}

fn main() -> u8 {
  command = cli.read<Command>("scaffold") catch e { return cli.report(e) }
  run(command) catch failure {
    return match failure {
      :bad_input(message) => report_error(2, message)
      :write_failed(message) => report_error(3, message)
    }
  }

  0
}
