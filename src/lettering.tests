// Works out where a viewer puts a page's sentences. This calls none of the program's functions.
import ./shapes

// In thousandths of the font's size. Helvetica, Arial and Liberation Sans have the same widths.
const widths: List<(Int, Text)> = [
  (191, "'"),
  (222, "ijl’"),
  (260, "|"),
  (278, " !,./:;I[\\]ft"),
  (333, "()-`r"),
  (334, "\{}"),
  (355, "\""),
  (389, "*"),
  (469, "^"),
  (500, "Jcksvxyz"),
  (556, "#$0123456789?L_abdeghnopquë"),
  (584, "+<=>~"),
  (611, "FTZß"),
  (667, "&ABEKPSVXYÉ"),
  (722, "CDHNRUw"),
  (778, "GOQØ"),
  (833, "Mm"),
  (889, "%"),
  (944, "WœŴẄ"),
  (1000, "ÆŒ—…"),
  (1015, "@"),
  (1057, "Љ"),
  (1094, "₧"),
  (1333, "Ǆ"),
]

pub const alphabet: List<Char> = widths.flat_map(((_, chars)) => chars.char_list())

const by_char: Map<Char, Int> =
  Map.of_pairs(widths.flat_map(((width, chars)) => chars.char_list().map(c => (c, width))))

fn width(escaped: Str) -> F64 {
  words =
    escaped.replace("&lt;", "<").replace("&gt;", ">").replace("&quot;", "\"").replace("&amp;", "&")
  F64(words.char_list().sum(c => by_char[c])) / 1000.0
}

fn number(text: Str) -> F64 { text.to_float() else panic("{text} isn't a number") }

// A line of words, in the page's units.
pub data Line { words: Text, size: F64, left: F64, right: F64, baseline: F64 }

// Every line that isn't part of a figure.
pub fn lines(file: Str) -> List<Line> {
  var found = List<Line>(), depth = 0, scale = 1.0, origin = (0.0, 0.0)
  for element in file.lines() {
    depth += element.count("<svg ") - element.count("</svg>")
    if element == "</g>" { scale = 1.0 }
    if element.starts_with("<g ") {
      transform = shapes.attribute(element, "transform").replace("(", " ").replace(")", "")
      ["translate", x, y, "scale", factor, "translate", _, _] =
        transform.split_text(" ") else panic("{transform} isn't a scaling about a point")
      origin = (number(x), number(y))
      scale = number(factor)
    }

    if depth > 1 or not element.starts_with("<text ") { continue }
    label = shapes.labels(element)[0]
    size = scale * number(shapes.attribute(element, "font-size"))
    left = origin.0 + scale * (F64(label.x) - origin.0)
    baseline = origin.1 + scale * (F64(label.y) - origin.1)

    // A bold letter is at most about a quarter wider.
    weight = if shapes.attribute(element, "font-weight") == "bold" { 1.26 } else { 1.0 }
    right = left + size * weight * width(label.words)
    found.push(Line { words: label.words, size, left, right, baseline })
  }

  found
}
