// Each pupil's name and answer, as they were understood.
fn understood(text: Str) -> List<Text> {
  parse(text).map(pupil => match pupil.attempt {
    :impossible => "{pupil.name} gives up"
    :brace(places) => "{pupil.name} = {places.map(place => place.name()).join("+")}"
  })
}

expect understood("Zoë Li: b3, C3\nAl:\nBo: impossible")
  == ["Zoë Li = B3+C3", "Al = ", "Bo gives up"]

expect understood(" \u{a0}Jo  Ng\t: ,c3,,b3\tC3\u{a0}B03 , ") == ["Jo  Ng = C3+B3"]
expect understood("Al: Impossible,\nal: impossible1") == ["Al gives up", "al = IMPOSSIBLE1"]
expect understood(each("", " \n", "# Al: B3")).is_empty()

test "comments, blank lines and line endings are as in puzzles" {
  ending = each("\n", "\r\n", "\r", "\u{b}", "\u{c}", "\u{85}", "\u{2028}", "\u{2029}")
  file = "\u{feff}Al: A1 # B2\n# Year 8: top set\n \t\nBo: #\n".replace("\n", ending)
  expect understood(file) == ["Al = A1", "Bo = "]
  expect parse(file + "Cy") fails Problem { line: 5, mistake: :no_colon }
}

test "a square that no frame could have keeps its name" {
  word = each("A0", "A1073741825", "A9223372036854775808", "ZZZZZZZZZZZZZZZZZZZZ1")
  expect parse_place(word.lower_ascii()) == Place.nowhere(word)
}

expect understood("Al: a00 A0 zzzzzzzz010 ZZZZZZZZ10") == ["Al = A0+ZZZZZZZZ10"]

test "a square's name reads back, in either case" (square: Square) {
  expect parse_place(square.name()) == Place.square(square)
  expect parse_place(square.name().lower_ascii()) == Place.square(square)
}

test "a word has to be letters followed by digits" {
  word = each("B", "3", "3B", "B3C3", "B3.", "B-3", "B+3", "B3;", "É3", "B٣", ":", "impossible")
  expect parse("\nAl: A1 {word}") fails Problem { line: 2, mistake: :bad_word(2) }
}

expect parse("Al: impossible A1") fails Problem { line: 1, mistake: :bad_word(1) }
expect parse("Al #: A1") fails Problem { line: 1, mistake: :no_colon }
expect parse("Al:\n : A1") fails Problem { line: 2, mistake: :no_name }
expect parse("Al: A1\nBo:\n Al : A1") fails Problem { line: 3, mistake: :repeated_name(1) }
expect parse("Zo\u{eb}:\nZoe\u{308}:") fails Problem { line: 2, mistake: :repeated_name(1) }

test "any text is read or refused, without a panic" (text: Text) {
  _ = parse("{each("", "Al: ", "Al: B")}{text}") catch _ { return }
}
