// What a pupil hands in.
import ./frame { Frame, Square }

// A square that a pupil named. One that no frame could have, such as A0, is kept as just its name.
pub type Place = square(Square) | nowhere(Text)

pub fn Place.name(self) -> Text {
  match self {
    :square(square) => square.name()
    :nowhere(name) => name
  }
}

// The places are in the order that they were written.
pub type Attempt = impossible | brace(List<Place>)

pub data Pupil { name: Text, attempt: Attempt }

// The squares where the pupil asked for a brace and can have one, in reading order.
pub fn Attempt.bought(self, frame: Frame) -> List<Square> {
  :brace(places) = self else return []
  named = Set.of(places)
  frame.offers().filter(square => named.has(:square(square)))
}
