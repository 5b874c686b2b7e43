import ./model { SmallSide }
import ./plain { Columns, Rows }
import ./puzzle_text { parse }

fn advice(puzzle: Str, names: Str) -> Text {
  frame = parse(puzzle)
  added = frame.offers().filter(square => names.words().has(square.name()))
  Change { out, into, saving } = best(frame, frame.braces(), added) else return "none"
  "{out.name()} to {into?.name() else "nowhere"} saves {saving}"
}

expect advice("/", "") == "none"
expect advice("/ /\n/ 0", "B2") == "none"
expect advice("/ /\n/ 4", "B2") == "B2 to nowhere saves 4"

// The dearest brace is the only one that can hold its column.
expect advice("/ / 9\n1 3 x", "C1 B2") == "B2 to A2 saves 2"

// A move can save more than a drop, but loses a tie.
expect advice("/ / 5\n/ 2 2", "C1 B2") == "C1 to C2 saves 3"
expect advice("/ / 5\n/ 3 2", "C1 B2") == "B2 to nowhere saves 3"

// Reading order settles a tie, even against a dearer square.
expect advice("/ 3 9\n/ 1 7\n/ 1 7", "B1 C1") == "B1 to B2 saves 2"

fn expect_best_change(frame: Frame, seed: Int) {
  key = plain.repair(frame) else return
  purchases = plain.any_purchases(frame, seed)
  found = best(frame, frame.braces(), purchases.map(((square, _)) => square))
  expect found.map(it => (it.out, it.into, it.saving)) == plain.best_change(frame, purchases)
  expect (found is none) == (plain.cost(purchases) == plain.cost(key))
}

test "it's the best of all changes to a small frame" (
  rows: SmallSide,
  columns: SmallSide,
  seed: Int,
) {
  frame = model.small_frame(rows, columns, seed)
  for attempt in 0..20 { expect_best_change(frame, attempt) }
}

test "it's the best of all changes to a large frame" (rows: Rows, columns: Columns, seed: Int) {
  set_time_limit(120s)
  expect_best_change(plain.any_frame(rows, columns, seed), seed)
}
