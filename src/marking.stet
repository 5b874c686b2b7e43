// Decides what a pupil's answer is worth, and how it could be better.
import ./change { Change }
import ./frame { Frame, Square, in_reading_order }
import ./links
import ./pupil { Attempt, Place }
import ./repair { Repair }

pub table Fault | words: Str {
  blocked       | "is blocked"
  braced        | "is already braced"
  outside       | "is outside the frame"
}

pub type Verdict =
  | rightly_gave_up
  | wrongly_gave_up
  | not_allowed(List<(Place, Fault)>)
  | leans(spent: i128, wasted: List<Square>, finish: Repair?)
  | too_dear(spent: i128, excess: i128, change: Change)
  | right(spent: i128)

pub fn Verdict.is_right(self) -> Bool { self is :rightly_gave_up | :right(_) }

// The pupil's braces that are wasted, or that should be dropped or swapped.
pub fn Verdict.unwanted(self) -> List<Square> {
  match self {
    :leans(_, squares, _) => squares
    :too_dear(_, _, advice) => [advice.out]
    :rightly_gave_up | :wrongly_gave_up | :not_allowed(_) | :right(_) => []
  }
}

fn fault(frame: Frame, place: Place) -> Fault? {
  :square(square) = place else return :outside
  match frame.cell(square) {
    none => :outside
    some(:blocked) => :blocked
    some(:braced(_)) => :braced
    some(:priced(_)) => none
  }
}

fn faults(frame: Frame, places: [Place]) -> List<(Place, Fault)> {
  places.filter_map(place => (copy place, try fault(frame, place)))
}

// The squares that are already held when their turn comes, cheapest first.
fn wasted(frame: Frame, braces: [Square], bought: [Square]) -> List<Square> {
  proved require in_reading_order(bought)

  in_turn = repair.cheapest_first(frame, bought)
  useful = Set.of(links.needed(braces, in_turn))
  in_turn.filter(square => not useful.has(square))
}

fn mark_purchases(frame: Frame, braces: [Square], bought: [Square]) -> Verdict {
  proved require in_reading_order(bought) and every square in bought { frame.is_for_sale(square) }

  spent = repair.cost_of(frame, bought)
  var joined = links.Links.of(braces + bought)
  if not joined.stiffens(frame) {
    return :leans(spent, wasted(frame, braces, bought), repair.cheapest(frame, braces + bought))
  }

  // A repair that no single change improves is as cheap as any.
  improvement = change.best(frame, braces, bought) else return :right(spent)
  key = repair.cheapest(frame, braces) else panic("the pupil has found a repair")
  :too_dear(spent, spent - key.cost, improvement)
}

pub fn mark(frame: Frame, attempt: Attempt) -> Verdict {
  braces = frame.braces()
  :brace(places) = attempt else {
    return if repair.cheapest(frame, braces) is none { :rightly_gave_up } else { :wrongly_gave_up }
  }

  refused = faults(frame, places.keys())
  if not refused.is_empty() { return :not_allowed(refused) }
  mark_purchases(frame, braces, attempt.bought(frame))
}
