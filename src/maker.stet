// Makes a puzzle by planning its answer first, and then pricing every other square to lose to it.
part proofs/maker

import random { Rng }
import ./frame { Cell, Frame, Price, Side, Square }
import ./links { Links, holds, has_no_spare, is_rigid }
import ./price_cap { MaxPrice }
import ./repair { cheaper_than, undercuts_the_rest }

pub type Percent = Int where 0 <= it <= 100

// `missing` is how many braces the repair adds. `spare` is the most that can be taken out at once:
// there are fewer if the groups have no room for them. `blocked` is each open square's chance.
pub data Recipe { rows: Side, columns: Side, missing: Size, spare: Size, blocked: Percent }
  where missing < rows + columns

// A square that could stand in for a planned one costs up to `price_spread` more, so every price is
// one digit. The planned prices have to be in rising order.
const planned_prices: List<Price> = [2, 3, 4, 5, 6]
const highest_price = 9
const price_spread = 3
const highest_lure = 2

fn shuffled<T: Copy>(edit rng: Rng, items: [T]) -> List<T> {
  var mixed = copy items
  rng.shuffle(edit mixed)
  mixed
}

// Shuffles the squares, and puts first those whose row and column are in the same team. Braces that
// are taken in this order leave no row or column bare if they can help it, since a bare one would
// give the answer away.
fn in_team_order(edit rng: Rng, frame: Frame, missing: Size) -> List<Square> {
  claim every square: Square { result.has(square) == frame.has(square) }

  teams = Side(min(missing + 1, min(frame.rows, frame.columns)))

  // Rows and columns join a team in pairs. The first pairs start the teams, and each later one
  // makes room for a spare brace or a lure.
  pairs = List.filled_by(max(frame.rows, frame.columns), at => if at < teams {
    at
  } else {
    rng.below(teams)
  })

  row_teams = shuffled(edit rng, pairs[..frame.rows])
  column_teams = shuffled(edit rng, pairs[..frame.columns])
  var squares = frame.squares()
  rng.shuffle(edit squares)
  squares.sort_by_int(square => Int(row_teams[square.row] != column_teams[square.column]))
  squares
}

fn any_brace(edit rng: Rng) -> Cell {
  :braced(if rng.chance(0.5) { :rising } else { :falling })
}

// The same recipe and seed always give the same puzzle.
pub fn make(recipe: Recipe, seed: Int) -> Frame {
  claim result.rows == recipe.rows and result.columns == recipe.columns
  claim price_cap.has_nothing_free(result)

  // It can be solved, by adding `missing` braces, and any other repair costs more.
  claim if result.braces() returns braces {
    any best: List<Square> {
      best.size == recipe.missing
        and best.all_distinct(square => square)
        and repair.is_only_cheapest(result, braces, best)
    }
  }

  Recipe { rows, columns, missing, spare, blocked } = recipe
  var rng = random.new(seed)

  // A square stays blocked unless it's given a brace or a price below.
  var frame = Frame { rows, columns, cells: List.filled(rows, List.filled(columns, Cell.blocked)) }
  squares = in_team_order(edit rng, frame, missing)

  // These would make the frame rigid with nothing to spare. The last few are left for the pupil.
  skeleton = links.needed([], squares)
  given = skeleton[..skeleton.size - missing]
  planned = skeleton[skeleton.size - missing..]
  prove given + planned == skeleton
  proof splits_into_a_plan(frame, given, planned)
  for at, square in given {
    invariant frame.rows == rows and frame.columns == columns
    invariant is_braced_as(frame, given, given[..at])
    invariant every other: Square { not frame.is_for_sale(other) }

    frame.set(square, any_brace(edit rng))
  }

  var joined = Links.of(given), spare_left = spare, open = List<Square>()
  in_skeleton = Set.of(skeleton)
  for square in squares {
    invariant is_braced_as(frame, given, given) and are_open(open, given, planned)
    invariant every other: Square { not frame.is_for_sale(other) }

    if in_skeleton.has(square) { continue }
    if spare_left > 0 and joined.is_held(square) {
      frame.set(square, any_brace(edit rng))
      spare_left -= 1
    } else if open.is_empty() or rng.below(100) >= blocked {
      // The first is never blocked, since it's the likeliest lure.
      open.push(square)
    }
  }

  // A square that's held already is no use, so a low price there is a lure. In a rigid frame they
  // all are, and a page of low prices would give that away.
  highest = if missing == 0 { highest_price } else { highest_lure }
  price_held(edit frame, edit joined, edit open, edit rng, 1, highest)
  prove is_braced_as(frame, given, given)

  price_planned(edit frame, edit rng, planned)
  proof lures_lose(frame, given, planned)
  price_rivals(edit frame, edit joined, open, edit rng, planned)
  proof plan_is_the_answer(frame, given, planned)
  frame
}

// The same puzzle as `make` gives, with its prices brought down to fit.
pub fn make_capped(recipe: Recipe, seed: Int, max_price: MaxPrice) -> Frame {
  claim every square: Square {
    if result.cell(square) is some(:priced(price)) { 1 <= price <= max_price }
  }

  // Nothing changes but prices, and none of them goes up.
  claim if make(recipe, seed) returns usual {
    price_cap.only_prices_differ(usual, result)
      and every square: Square { result.price(square) <= usual.price(square) }
  }

  // An older class and a younger one have the same right answer, and no other.
  claim if make(recipe, seed) returns usual and usual.braces() returns braces {
    any best: List<Square> {
      price_cap.just_keeps_answer(usual, result, braces, best, max_price)
    }
  }

  price_cap.apply(make(recipe, seed), max_price)
}

// The planned prices differ as far as they can, so that some of the squares that lose to a cheap
// one undercut a dear one.
fn price_planned(edit frame: Frame, edit rng: Rng, planned: [Square]) {
  claim frame.rows == (old frame).rows and frame.columns == (old frame).columns
  claim every square: Square {
    if planned.has(square) {
      frame.is_for_sale(square) and frame.price(square) >= 1
    } else {
      frame.cell(square) == (old frame).cell(square)
    }
  }

  prices = shuffled(edit rng, planned_prices)
  for at, square in planned { frame.set(square, :priced(prices[at % prices.size])) }
}

// Makes every open square cost more than each planned one that it could stand in for.
fn price_rivals(
  edit frame: Frame,
  edit joined: Links,
  take open: List<Square>,
  edit rng: Rng,
  planned: [Square],
) {
  proved require is_priced_for(frame, joined.braces, planned)
    and are_open(open, joined.braces, planned)
  claim frame.rows == (old frame).rows and frame.columns == (old frame).columns
  claim is_priced_for(frame, (old joined).braces, planned)

  spec given = joined.braces
  for step, price in planned_prices {
    invariant is_priced_for(frame, given, planned) and are_open(open, given, planned)
    invariant step == planned_prices.size
      or is_bought_by(frame, given, planned, joined.braces, planned_prices[step])

    for square in planned {
      if frame.price(square) == price { joined.add(square) }
    }

    spec before = frame
    price_held(edit frame, edit joined, edit open, edit rng, price + 1, price + price_spread)
    proof dearer_squares_lose(before, frame, given, planned, joined.braces, price)
  }
}

// Gives a price to each open square that the links now hold, and takes it off the list.
fn price_held(
  edit frame: Frame,
  edit joined: Links,
  edit open: List<Square>,
  edit rng: Rng,
  low: Price,
  high: Price,
) {
  claim frame.rows == (old frame).rows and frame.columns == (old frame).columns
  claim joined.braces == (old joined).braces and every square in open { (old open).has(square) }
  claim every square: Square {
    frame.cell(square) == (old frame).cell(square)
      or ((old open).has(square)
        and holds(joined.braces, square)
        and frame.is_for_sale(square)
        and frame.price(square) >= low)
  }

  var loose = List<Square>()
  for square in open {
    if joined.is_held(square) {
      frame.set(square, :priced(rng.between(low, high)))
    } else {
      loose.push(square)
    }
  }

  open = loose
}
