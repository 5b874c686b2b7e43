// Puts lists in words, for the answer and for the marking.
import ./frame { Frame, Square }

// Joins words as in "A1, B2 and C3".
pub fn listed(words: [Text]) -> Text {
  if words.size < 2 { return words.join("") }
  "{words[..words.size - 1].join(", ")} and {words[words.size - 1]}"
}

pub fn names(squares: [Square]) -> Text { listed(squares.map(square => square.name())) }

pub fn purchases(frame: Frame, squares: [Square]) -> Text {
  listed(squares.map(square => "{square.name()} for {frame.price(square)}"))
}
