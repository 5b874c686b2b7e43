// Decides what a pupil's answer is worth, and how it could be better.
import ./change { Change }
import ./frame { Frame, Square, in_reading_order }
import ./links { Links, holds, is_rigid }
import ./pupil { Attempt, Place }
import ./repair { Repair, in_order_of_preference, is_cheapest, is_repair, total_price }

pub table Fault | words: Str {
  blocked       | "is blocked"
  braced        | "is already braced"
  outside       | "is outside the frame"
}

pub type Verdict =
  | rightly_gave_up
  | wrongly_gave_up
  | not_allowed(List<(Place, Fault)>)
  | leans(spent: i128, wasted: List<Square>, finish: Repair?)
  | too_dear(spent: i128, excess: i128, change: Change)
  | right(spent: i128)

pub fn Verdict.is_right(self) -> Bool { self is :rightly_gave_up | :right(_) }

// The pupil's braces that are wasted, or that should be dropped or swapped.
pub fn Verdict.unwanted(self) -> List<Square> {
  match self {
    :leans(_, squares, _) => squares
    :too_dear(_, _, advice) => [advice.out]
    :rightly_gave_up | :wrongly_gave_up | :not_allowed(_) | :right(_) => []
  }
}

fn fault(frame: Frame, place: Place) -> Fault? {
  :square(square) = place else return :outside
  match frame.cell(square) {
    none => :outside
    some(:blocked) => :blocked
    some(:braced(_)) => :braced
    some(:priced(_)) => none
  }
}

fn faults(frame: Frame, places: [Place]) -> List<(Place, Fault)> {
  places.filter_map(place => (copy place, try fault(frame, place)))
}

// The braces that are up when this square's turn comes, if the bought ones go up cheapest first.
spec fn up_before(frame: Frame, braces: [Square], bought: [Square], square: Square) -> [Square] {
  braces + bought.filter(other => repair.is_preferred(frame, other, square))
}

spec fn is_the_waste(frame: Frame, braces: [Square], bought: [Square], waste: [Square]) -> Bool {
  in_order_of_preference(frame, waste) and every square: Square {
    waste.has(square)
      == (bought.has(square) and holds(up_before(frame, braces, bought, square), square))
  }
}

fn wasted(frame: Frame, braces: [Square], bought: [Square]) -> List<Square> {
  proved require in_reading_order(bought)
  claim is_the_waste(frame, braces, bought, result)

  in_turn = repair.cheapest_first(frame, bought)
  var joined = Links.of(braces), waste = List<Square>()
  for at, square in in_turn {
    invariant joined.braces == braces + in_turn[..at]
    invariant every other: Square {
      waste.has(other)
        == (in_turn[..at].has(other) and holds(up_before(frame, braces, bought, other), other))
    }

    invariant in_order_of_preference(frame, waste)

    proof links.more_hold_as_much(joined.braces, up_before(frame, braces, bought, square))
    proof links.more_hold_as_much(up_before(frame, braces, bought, square), joined.braces)
    if joined.is_held(square) { waste.push(square) }
    joined.add(square)
  }

  waste
}

spec fn can_be_repaired(frame: Frame, braces: [Square]) -> Bool {
  any added: List<Square> { is_repair(frame, braces, added) }
}

// All that the verdict says about these squares is true, and its advice works.
spec fn is_true_of(frame: Frame, braces: [Square], bought: [Square], verdict: Verdict) -> Bool {
  total = total_price(frame, bought)
  match verdict {
    :leans(spent, waste, finish) => spent == total
      and not is_rigid(frame, braces + bought)
      and is_the_waste(frame, braces, bought, waste)
      and match finish {
        some(fix) => is_cheapest(frame, braces + bought, fix.squares)
          and repair.is_greedy(frame, braces + bought, fix.squares)
          and every square in fix.squares { not bought.has(square) }
        none => not can_be_repaired(frame, braces)
      }
    :too_dear(spent, excess, advice) => spent == total
      and is_rigid(frame, braces + bought)
      and change.is_best(frame, braces, bought, advice)
      and any key: List<Square> {
        is_cheapest(frame, braces, key) and excess == total - total_price(frame, key)
      }
    :right(spent) => spent == total and is_cheapest(frame, braces, bought)
    :rightly_gave_up | :wrongly_gave_up | :not_allowed(_) => false
  }
}

fn mark_purchases(frame: Frame, braces: [Square], bought: [Square]) -> Verdict {
  proved require in_reading_order(bought) and every square in bought { frame.is_for_sale(square) }
  claim is_true_of(frame, braces, bought, result)

  spent = repair.cost_of(frame, bought)
  var joined = Links.of(braces + bought)
  if not joined.stiffens(frame) {
    // Any repair of the puzzle would finish the pupil's too.
    prove every added: List<Square> {
      if is_repair(frame, braces, added) { is_repair(frame, braces + bought, added) }
    } by {
      links.more_hold_as_much(braces + bought + added, braces + added)
    }

    finish = repair.cheapest(frame, braces + bought)
    proof if finish is some(fix) {
      repair.greedy_adds_only_new(frame, braces + bought, fix.squares)
    }

    return :leans(spent, wasted(frame, braces, bought), finish)
  }

  // A repair that no single change improves is as cheap as any.
  improvement = change.best(frame, braces, bought) else return :right(spent)
  key = repair.cheapest(frame, braces) else panic("the pupil has found a repair")
  :too_dear(spent, spent - key.cost, improvement)
}

pub fn mark(frame: Frame, attempt: Attempt) -> Verdict {
  spec given = frame.braces()
  spec bought = attempt.bought(frame)
  claim result.is_right() == match attempt {
    :impossible => not can_be_repaired(frame, given)
    :brace(_) => attempt.is_all_priced(frame) and is_cheapest(frame, given, bought)
  }

  claim (result is :rightly_gave_up | :wrongly_gave_up) == (attempt is :impossible)
  claim (result is :not_allowed(_)) == (attempt is :brace(_) and not attempt.is_all_priced(frame))
  claim if attempt.is_all_priced(frame) { is_true_of(frame, given, bought, result) }

  // Nobody is told to buy a square that they already have. `is_true_of` says so too, but the harm
  // is claimed by itself so that a slip in that long definition couldn't let it through.
  claim if result is :leans(_, _, some(fix)) {
    every square in fix.squares { not bought.has(square) }
  }

  // Nobody is promised a saving of more than they overspent.
  claim if result is :too_dear(_, excess, advice) { 0 < advice.saving <= excess }

  braces = frame.braces()
  :brace(places) = attempt else {
    return if repair.cheapest(frame, braces) is none { :rightly_gave_up } else { :wrongly_gave_up }
  }

  refused = faults(frame, places.keys())
  if not refused.is_empty() { return :not_allowed(refused) }
  mark_purchases(frame, braces, attempt.bought(frame))
}
