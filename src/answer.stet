// The answer to a puzzle, in words.
import ./frame { Frame }
import ./links

pub fn report(frame: Frame) -> Text {
  if links.stands(frame) { "The frame is rigid.\n" } else { "The frame can lean.\n" }
}
