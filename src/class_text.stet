// Reads a class's answers, which have a line such as `Zoë Li: b3, C3` for each pupil.
import unicode
import ./frame { Index, Square }
import ./pupil { Attempt, Place, Pupil }
import ./text_lines

pub type Mistake = no_colon | no_name | repeated_name(first_line: Int) | bad_word(position: Int)
pub data Problem { line: Int, mistake: Mistake }

pub fn Problem.message(self) -> Text {
  reason = match @mistake {
    :no_colon => "expected a name, a colon and then the squares"
    :no_name => "there's no name before the colon"
    :repeated_name(first_line) => "this name is already on line {first_line}"
    :bad_word(position) =>
      "word {position} after the colon isn't a square such as B3, or `impossible` alone"
  }

  "line {@line} of the answers: {reason}"
}

const letters = ascii_set_where(c => c is 'A'..='Z')
const digits = ascii_set_where(c => c is '0'..='9')

// Returns none if no frame has such a square.
fn square_named(column_name: Str, row_name: Str) -> Square? {
  var column = -1
  for letter in column_name.bytes {
    column = try Index.of((column + 1) * 26 + Int(letter) - Int('A'))
  }

  row_number = try row_name.to_int()
  Square { row: try Index.of(row_number - 1), column: try Index.of(column) }
}

// Returns none unless the word is letters followed by digits.
fn parse_place(word: Str) -> Place? {
  capitals = word.upper_ascii()
  row_name = capitals.trim_start_chars(letters)
  column_name = capitals[..capitals.size - row_name.size]
  is_number = not row_name.is_empty() and row_name.trim_chars(digits).is_empty()
  if column_name.is_empty() or not is_number { return none }
  if square_named(column_name, row_name) is some(square) { return :square(square) }
  :nowhere(column_name + row_name.trim_start_chars("0").pad_start(1, '0'))
}

fn parse_attempt(text: Str, line: Int) -> Attempt {
  spaced = text.replace(",", " ")
  words = unicode.words(spaced)
  if words is [word] and word.equals_no_case_ascii("impossible") { return :impossible }

  var places = Set<Place>()
  for index, word in words {
    places.add(parse_place(word) else fail Problem { line, mistake: :bad_word(index + 1) })
  }

  :brace(places)
}

// An accented letter may be typed as one character or two, which look the same.
fn name_key(name: Str) -> Text { unicode.nfc(unicode.trim(name)) }

pub fn parse(text: Str) -> List<Pupil> {
  var class = List<Pupil>(), line_of = Map<Text, Int>()
  for index, written in text_lines.uncommented(text) {
    line = index + 1
    if unicode.trim(written).is_empty() { continue }
    (before, some(after)) = written.cut(':') else fail Problem { line, mistake: :no_colon }
    name = unicode.trim(before)
    if name.is_empty() { fail Problem { line, mistake: :no_name } }
    first_line = line_of.get_or_insert(name_key(name), line)
    if first_line != line { fail Problem { line, mistake: :repeated_name(first_line) } }
    class.push(Pupil { name, attempt: parse_attempt(after, line) })
  }

  class
}

pub fn find(class: [Pupil], name: Str) -> Pupil? {
  class.first_where(pupil => name_key(pupil.name) == name_key(name))
}
