// The answer to a puzzle, and how it's put in words.
import ./frame { Frame, Square, all_but }
import ./links { is_rigid }
import ./redundancy { Redundancy, can_go, is_as_stiff, is_most }
import ./repair { Repair, is_repair, needs_each, total_price }
import ./wording

pub data Answer { stands: Bool, repair: Repair?, redundancy: Redundancy }

// The words and the key both show this answer. Its claims are the rules about rigidity, the repair
// and redundant braces. The leaning shape, marking and new puzzles have claims of their own, in
// pose.stet, marking.stet and maker.stet.
pub fn solve(frame: Frame) -> Answer {
  spec braces = frame.braces()
  claim result.stands == is_rigid(frame, braces)

  // The repair works, uses only squares for sale, and needs each. Its cost is their prices' sum.
  claim if result.repair is some(fix) {
    is_repair(frame, braces, fix.squares)
      and needs_each(frame, braces, fix.squares)
      and fix.cost == total_price(frame, fix.squares)
  }

  // If a pupil finds a repair, the answer has one that costs no more.
  claim every rival: List<Square> {
    if is_repair(frame, braces, rival) {
      result.repair is some(fix) and fix.cost <= total_price(frame, rival)
    }
  }

  claim every square: Square {
    result.redundancy.redundant.has(square)
      == (braces.has(square) and is_as_stiff(all_but(braces, square), braces))
  }

  claim can_go(braces, result.redundancy.removable)
    and is_most(braces, result.redundancy.removable.size)

  // The parts never contradict each other, as in "The frame can lean. It needs no repair."
  claim result.stands == (result.repair is some(fix) and fix.squares.is_empty())
  claim result.redundancy.removable.is_empty() == result.redundancy.redundant.is_empty()

  // Ties and the order of each list are as those two functions claim.
  claim result.repair == repair.cheapest(frame, frame.braces())
    and result.redundancy == redundancy.find(frame)

  Answer {
    stands: links.stands(frame),
    repair: repair.cheapest(frame, frame.braces()),
    redundancy: redundancy.find(frame),
  }
}

pub fn Answer.about_leaning(self) -> Text {
  if @stands { "The frame is rigid." } else { "The frame can lean." }
}

pub fn Answer.about_repair(self, frame: Frame) -> Text {
  some(fix) = @repair else return "It can't be repaired: too many squares are blocked."
  if fix.squares.is_empty() { return "It needs no repair." }
  "The cheapest repair costs {fix.cost}: brace {wording.purchases(frame, fix.squares)}."
}

pub fn Answer.about_redundancy(self) -> Text {
  Redundancy { redundant, removable } = @redundancy
  if redundant.is_empty() { return "No brace is redundant." }
  limit = if removable.size == 1 {
    "Any one of them can go, but only one."
  } else {
    "At most {removable.size} can go at once, such as {wording.names(removable)}."
  }

  "The redundant braces are {wording.names(redundant)}. {limit}"
}

pub fn report(frame: Frame) -> Text {
  answer = solve(frame)
  "{answer.about_leaning()}\n{answer.about_repair(frame)}\n{answer.about_redundancy()}\n"
}
