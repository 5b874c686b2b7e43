// Works out where a viewer puts a page's sentences. This calls none of the program's functions.
import ./shapes

// In thousandths of the font's size. Helvetica, Arial and Liberation Sans have the same widths.
const widths: List<(Int, Text)> = [
  (191, "'"),
  (222, "ijl’"),
  (260, "|"),
  (278, " !,./:;I[\\]ft"),
  (333, "()-`r"),
  (334, "\{}"),
  (355, "\""),
  (389, "*"),
  (469, "^"),
  (500, "Jcksvxyz"),
  (556, "#$0123456789?L_abdeghnopquë"),
  (584, "+<=>~"),
  (611, "FTZß"),
  (667, "&ABEKPSVXYÉ"),
  (722, "CDHNRUw"),
  (778, "GOQØ"),
  (833, "Mm"),
  (889, "%"),
  (944, "WœŴẄ"),
  (1000, "ÆŒ—…"),
  (1015, "@"),
  (1057, "Љ"),
  (1094, "₧"),
  (1333, "Ǆ"),
]

pub const alphabet: List<Char> = widths.flat_map(((_, chars)) => chars.char_list())

const by_char: Map<Char, Int> =
  Map.of_pairs(widths.flat_map(((width, chars)) => chars.char_list().map(c => (c, width))))

fn width(escaped: Str) -> F64 {
  words =
    escaped.replace("&lt;", "<").replace("&gt;", ">").replace("&quot;", "\"").replace("&amp;", "&")
  F64(words.char_list().sum(c => by_char[c])) / 1000.0
}

fn number(text: Str) -> F64 { text.to_float() else panic("{text} isn't a number") }

// How a fitted paragraph is scaled, and about which point.
data Scaling { factor: F64 = 1.0, x: F64 = 0.0, y: F64 = 0.0 }

fn scaling_of(group: Str) -> Scaling {
  transform = shapes.attribute(group, "transform")
  parts = transform.replace("(", " ").replace(")", "")
  [_, x, y, _, factor, ..] = parts.split_text(" ") else panic("{transform} is too short")
  expect transform == "translate({x} {y}) scale({factor}) translate(-{x} -{y})"
  Scaling { factor: number(factor), x: number(x), y: number(y) }
}

// A line of words, in the page's units. It's fitted if it's in a paragraph that may be scaled.
pub data Line { words: Text, size: F64, left: F64, right: F64, baseline: F64, is_fitted: Bool }

// Every line that isn't part of a figure.
pub fn lines(file: Str) -> List<Line> {
  var found = List<Line>(), depth = 0
  var fitting: Scaling? = none
  for element in file.lines() {
    depth += element.count("<svg ") - element.count("</svg>")
    if element.starts_with("<g ") { fitting = scaling_of(element) }
    if element == "</g>" { fitting = none }
    if depth > 1 or not element.starts_with("<text ") { continue }

    Scaling { factor, x, y } = (fitting else Scaling {})
    label = shapes.labels(element)[0]
    size = factor * number(shapes.attribute(element, "font-size"))
    left = x + factor * (F64(label.x) - x)
    baseline = y + factor * (F64(label.y) - y)

    // A bold letter is at most about a quarter wider.
    weight = if shapes.attribute(element, "font-weight") == "bold" { 1.26 } else { 1.0 }
    right = left + size * weight * width(label.words)
    found.push(Line {
      words: label.words,
      size,
      left,
      right,
      baseline,
      is_fitted: fitting is not none,
    })
  }

  found
}

// The sentences that were wrapped to make these lines.
pub fn unwrapped(wrapped: [Line]) -> Text { wrapped.map(line => copy line.words).join(" ") }

pub fn sentences(file: Str) -> Text { unwrapped(lines(file)) }

// These words have a line to themselves.
pub fn has_line(file: Str, words: Str) -> Bool { lines(file).any(line => line.words == words) }
