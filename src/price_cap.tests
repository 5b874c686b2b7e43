import ./maker { Percent, Recipe }
import ./model { SmallSide }
import ./plain { Columns, Rows }
import ./puzzle_text

fn capped_text(puzzle: Str, max_price: MaxPrice) -> Text {
  puzzle_text.format(apply(puzzle_text.parse(puzzle), max_price))
}

// B2 could stand in for A2, so A2 has to stay cheaper.
expect capped_text("/ \\\n6 8", 7) == "/ \\\n6 7\n"
expect capped_text("/ \\\n6 8", 6) == "/ \\\n5 6\n"
expect capped_text("/ \\\n6 8", 2) == "/ \\\n1 2\n"

// Nothing could stand in for C1, and B2 is no use.
expect capped_text("/ / 6\n/ 8 x", 3) == "/ / 3\n/ 3 x\n"

// B2 could stand in for any of the other three.
expect capped_text("2 4\n5 7", 4) == "2 3\n3 4\n"

fn plain_answer(frame: Frame) -> List<Square> {
  (plain.repair(frame) else panic("it has no repair")).map(((square, _)) => square)
}

// Cuts every price to the limit, and then takes 1 more off each square of the answer that's tied.
fn plain_cap(frame: Frame, max_price: Int) -> Frame {
  var cut = cut_to(frame, max_price)
  for square in plain.tied(cut, plain_answer(frame)) {
    cut.set(square, :priced(cut.price(square) - 1))
  }

  cut
}

fn cut_to(frame: Frame, max_price: Int) -> Frame {
  var cut = copy frame
  for (square, price) in plain.offers(frame) {
    if price > max_price { cut.set(square, :priced(max_price)) }
  }

  cut
}

test "a large puzzle is capped as the plain way does it, and keeps its one cheapest repair" (
  rows: Rows,
  columns: Columns,
  wanted: Size,
  spare: Size,
  blocked: Percent,
  max_price: MaxPrice,
  seed: Int,
) {
  set_time_limit(120s)
  missing = wanted % (rows + columns)
  frame = maker.make(Recipe { rows, columns, missing, spare, blocked }, seed)
  capped = apply(frame, max_price)
  expect capped == plain_cap(frame, max_price)
  expect plain.offers(capped).all(((_, price)) => 1 <= price <= max_price)
  expect plain.tied(capped, plain_answer(frame)) == []
}

test "bars and joints find just one cheapest repair of a capped puzzle" (
  rows: SmallSide,
  columns: SmallSide,
  wanted: Size,
  blocked: Percent,
  max_price: MaxPrice,
  seed: Int,
) {
  set_time_limit(120s)
  missing = wanted % (rows + columns)
  frame = maker.make(Recipe { rows, columns, missing, spare: 1, blocked }, seed)
  costs = model.repair_costs(apply(frame, max_price))
  expect costs.count(cost => cost == costs.min()) == 1
}

// Tries every way to take less than `amount` off these squares in all, whichever repair then wins.
fn can_untie_for_less(frame: Frame, squares: [Square], amount: Int) -> Bool {
  if amount == 0 { return false }
  if plain.tied(frame, plain_answer(frame)).is_empty() { return true }
  for at, square in squares {
    if frame.price(square) == 1 { continue }
    var lowered = copy frame
    lowered.set(square, :priced(frame.price(square) - 1))
    if can_untie_for_less(lowered, squares[at..], amount - 1) { return true }
  }

  false
}

test "no smaller cut in the prices leaves just one cheapest repair" (
  wanted: Size,
  blocked: Percent,
  max_price: MaxPrice,
  seed: Int,
) {
  set_time_limit(120s)
  frame = maker.make(Recipe { rows: 3, columns: 3, missing: wanted % 6, spare: 0, blocked }, seed)
  cut = cut_to(frame, max_price)
  extra = Int(plain.cost(plain.offers(cut)) - plain.cost(plain.offers(apply(frame, max_price))))
  expect not can_untie_for_less(cut, cut.offers(), extra)
  expect can_untie_for_less(cut, cut.offers(), extra + 1)
}
