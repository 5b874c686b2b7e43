// Reads the puzzle and the answers, and remembers their files so that no picture replaces them.
//
// A read can wait a long time, as when the answers are being typed in. Meanwhile an editor may
// change a file, move it or put another in its place. So every input's file is noted before any
// input is read.
import io
import ./failure { Failure }

pub type Kind = puzzle | answers

pub type Input { pub readonly kind: Kind, origin: Origin, bytes: List<u8> }

// Where an input came from. It has no path if it's standard input.
type Origin {
  path: Path?,
  // The regular file that it was when the run began.
  original: io.Stat? = none,
  // While the original is open, no new file can be given its identity.
  kept_open: io.File? = none,
  // The output's path led to the original when the run began. After `- < p.txt -o p.txt`, that's
  // the only way to know a new p.txt that an editor has put in its place.
  began_as_output: Bool = false,
}

// Looks at standard input if there's no path. A pipe or a terminal gives none, since writing to
// one replaces nothing.
fn regular_file(path: Path?) -> io.Stat? {
  if path is some(named) {
    stat = try io.stat(named)
    if stat.kind is :file { stat } else { none }
  } else {
    if Stdin.stat_file() is :ok(stat) { stat } else { none }
  }
}

fn is_same(first: io.Stat?, second: io.Stat?) -> Bool {
  first is some(one) and second is some(other) and one.is_same_file(other)
}

fn Origin.note(path: Path?, out: Path?) -> Origin {
  var origin = Origin { path }
  if out is none { return origin }
  origin.original = regular_file(path) catch e { fail Failure.bad_input("{e}") }
  if origin.original is none { return origin }
  if path is some(named) {
    origin.kept_open = io.open(named) catch e { fail Failure.bad_input("{e}") }
  }

  target = regular_file(out) catch e { fail Failure.write_failed("{e}") }
  origin.began_as_output = is_same(origin.original, target)
  origin
}

fn read(kind: Kind, take origin: Origin) -> Input {
  bytes = io.reader_or_stdin(origin.path).read_all() catch e { fail Failure.bad_input("{e}") }
  Input { kind, origin, bytes }
}

// Here and in `read_both`, `out` is where a picture will be saved, if one will be.
pub fn read_puzzle(path: Path?, out: Path?) -> Input { read(:puzzle, Origin.note(path, out)) }

pub fn read_both(puzzle: Path?, answers: Path?, out: Path?) -> (Input, Input) {
  // Both are noted before either is read, since the first read may wait.
  puzzle_origin = Origin.note(puzzle, out)
  answers_origin = Origin.note(answers, out)
  if puzzle is none and answers is none {
    fail Failure.bad_input("the puzzle and the answers can't both come from standard input")
  }

  (read(:puzzle, puzzle_origin), read(:answers, answers_origin))
}

// Another encoding isn't an error in itself, since it may only affect a comment or a pupil's name.
pub fn Input.text(self) -> Text { @bytes.utf8_lossy() }

// Whether saving to `out` now would replace this input.
pub fn Input.is_at(self, out: Path) -> Bool {
  if @origin.began_as_output { return true }
  target = regular_file(out) else return false
  if is_same(@origin.original, target) or is_same(regular_file(@origin.path), target) {
    return true
  }

  // A pipe doesn't say which file it's fed from, so an exact copy counts too.
  target.size == @bytes.size and io.read(out) == @bytes
}
