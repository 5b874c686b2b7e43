// The answer to a puzzle, and how it's put in words.
import ./frame { Frame, Square }
import ./links
import ./redundancy { Redundancy }
import ./repair { Repair }

pub data Answer { stands: Bool, repair: Repair?, redundancy: Redundancy }

pub fn solve(frame: Frame) -> Answer {
  Answer {
    stands: links.stands(frame),
    repair: repair.cheapest(frame),
    redundancy: redundancy.find(frame),
  }
}

// Joins words as in "A1, B2 and C3".
fn listed(words: [Text]) -> Text {
  if words.size < 2 { return words.join("") }
  "{words[..words.size - 1].join(", ")} and {words[words.size - 1]}"
}

fn names(squares: [Square]) -> Text { listed(squares.map(square => square.name())) }

pub fn Answer.about_leaning(self) -> Text {
  if @stands { "The frame is rigid." } else { "The frame can lean." }
}

pub fn Answer.about_repair(self, frame: Frame) -> Text {
  some(fix) = @repair else return "It can't be repaired: too many squares are blocked."
  if fix.squares.is_empty() { return "It needs no repair." }
  purchases = fix.squares.map(square => "{square.name()} for {frame.price(square)}")
  "The cheapest repair costs {fix.cost}: brace {listed(purchases)}."
}

pub fn Answer.about_redundancy(self) -> Text {
  Redundancy { redundant, removable } = @redundancy
  if redundant.is_empty() { return "No brace is redundant." }
  limit = if removable.size == 1 {
    "Any one of them can go, but only one."
  } else {
    "At most {removable.size} can go at once, such as {names(removable)}."
  }

  "The redundant braces are {names(redundant)}. {limit}"
}

pub fn report(frame: Frame) -> Text {
  answer = solve(frame)
  "{answer.about_leaning()}\n{answer.about_repair(frame)}\n{answer.about_redundancy()}\n"
}
