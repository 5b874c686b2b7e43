// Reads the puzzle and the answers. No path means standard input.
import io
import ./failure { Failure }

pub fn read_bytes(path: Path?) -> List<u8> {
  io.reader_or_stdin(path).read_all() catch e { fail Failure.bad_input("{e}") }
}

pub fn read_bytes_of_both(puzzle: Path?, answers: Path?) -> (List<u8>, List<u8>) {
  if puzzle is none and answers is none {
    fail Failure.bad_input("the puzzle and the answers can't both come from standard input")
  }

  (read_bytes(puzzle), read_bytes(answers))
}

pub type Kind = puzzle | answers

// What a picture is made from. It knows its file, so that the picture isn't saved over that.
pub type Input { pub readonly kind: Kind, pub readonly bytes: List<u8>, origin: Origin }

// Where an input came from. A read can wait a long time, as when the answers are being typed in,
// and meanwhile an editor may change a file, move it or put another in its place. So every origin
// is noted before anything is read.
type Origin {
  path: Path?,
  // The regular file that it was when the run began.
  original: io.Stat?,
  // While the original is open, no new file can be given its identity.
  kept_open: io.File? = none,
  // The output's path led to the original when the run began. After `- < p.txt -o p.txt`, that's
  // the only way to know a new p.txt that an editor has put in its place.
  began_as_output: Bool = false,
}

// Here and in `read_both`, `out` is where the picture will be saved.
pub fn read_puzzle(path: Path?, out: Path?) -> Input {
  origin = Origin.note(path, out)
  Input { kind: :puzzle, bytes: read_bytes(path), origin }
}

pub fn read_both(puzzle: Path?, answers: Path?, out: Path?) -> (Input, Input) {
  // Both are noted first, since either file may change while the other is awaited.
  puzzle_origin = Origin.note(puzzle, out)
  answers_origin = Origin.note(answers, out)
  (puzzle_bytes, answers_bytes) = read_bytes_of_both(puzzle, answers)
  (
    Input { kind: :puzzle, bytes: puzzle_bytes, origin: puzzle_origin },
    Input { kind: :answers, bytes: answers_bytes, origin: answers_origin },
  )
}

// Looks at standard input if there's no path. A pipe or a terminal gives none, since writing to
// one replaces nothing.
fn regular_file(path: Path?) -> io.Stat? {
  if path is some(named) {
    stat = try io.stat(named)
    if stat.kind is :file { stat } else { none }
  } else {
    if Stdin.stat_file() is :ok(stat) { stat } else { none }
  }
}

fn is_same(first: io.Stat?, second: io.Stat?) -> Bool {
  first is some(one) and second is some(other) and one.is_same_file(other)
}

fn Origin.note(path: Path?, out: Path?) -> Origin {
  original = regular_file(path) catch e { fail Failure.bad_input("{e}") }
  var origin = Origin { path, original }
  if original is none or out is none { return origin }
  if path is some(named) {
    origin.kept_open = io.open(named) catch e { fail Failure.bad_input("{e}") }
  }

  target = regular_file(out) catch e { fail Failure.write_failed("{e}") }
  origin.began_as_output = is_same(origin.original, target)
  origin
}

// Whether saving to `out` now would replace this input.
pub fn Input.is_at(self, out: Path) -> Bool {
  if @origin.began_as_output { return true }
  target = regular_file(out) else return false
  if is_same(@origin.original, target) or is_same(regular_file(@origin.path), target) {
    return true
  }

  // A pipe doesn't say which file it's fed from, so an exact copy counts too.
  target.size == @bytes.size and io.read(out) == @bytes
}
