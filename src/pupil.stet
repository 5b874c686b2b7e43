// What a pupil hands in.
import ./frame { Frame, Square, in_reading_order }

// A square that a pupil named. One that no frame could have, such as A0, is kept as just its name.
pub type Place = square(Square) | nowhere(Text)

pub fn Place.name(self) -> Text {
  match self {
    :square(square) => square.name()
    :nowhere(name) => name
  }
}

// A set keeps the places in the order that they were first written.
pub type Attempt = impossible | brace(Set<Place>)

pub data Pupil { name: Text, attempt: Attempt }

pub spec fn Attempt.is_all_priced(self, frame: Frame) -> Bool {
  self is :brace(places)
    and every place in places { place is :square(square) and frame.is_for_sale(square) }
}

// The squares where the pupil asked for a brace and can have one, in reading order.
pub fn Attempt.bought(self, frame: Frame) -> List<Square> {
  claim in_reading_order(result)
  claim every square: Square {
    result.has(square)
      == (self is :brace(named) and named.has(:square(square)) and frame.is_for_sale(square))
  }

  :brace(places) = self else return []
  frame.offers().filter(square => places.has(:square(square)))
}
