// The answer to a puzzle, in words.
import ./frame { Frame, Square }
import ./links
import ./repair { Repair }

// Joins words as in "A1, B2 and C3".
fn listed(words: [Text]) -> Text {
  if words.size < 2 { return words.join("") }
  "{words[..words.size - 1].join(", ")} and {words[words.size - 1]}"
}

fn repair_sentence(frame: Frame, repair: Repair?) -> Text {
  some(fix) = repair else return "It can't be repaired: too many squares are blocked."
  if fix.squares.is_empty() { return "It needs no repair." }
  purchases = fix.squares.map(square => "{square.name()} for {frame.price(square)}")
  "The cheapest repair costs {fix.cost}: brace {listed(purchases)}."
}

pub fn report(frame: Frame) -> Text {
  verdict = if links.stands(frame) { "The frame is rigid." } else { "The frame can lean." }
  "{verdict}\n{repair_sentence(frame, repair.cheapest(frame))}\n"
}
