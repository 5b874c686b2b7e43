// The shapes and the page that the pictures are made of.
import markup
import unicode/wrapping
import ./pose { Point }

pub const ink = "#27313d"
pub const faint = "#b9c0c9"

// The page has the proportions of A4, and grows longer if its words need more room.
const page_width = 840
const page_height = 1188
pub const margin = 50
pub const text_width = page_width - 2 * margin

// Every page begins with a title and a subtitle. It stays A4 if the rest fits in `body_height`.
pub const title_baseline = 76
const subtitle_baseline = 108
const body_top = 124
pub const body_height = page_height - margin - body_top

pub data Box { x: Int, y: Int, width: Int, height: Int }

// The smallest box that has all the points in it, with some padding on each side.
pub fn Box.around(points: [Point], padding: Int) -> Box {
  require not points.is_empty()

  var low = points[0], high = points[0]
  for point in points {
    low = Point { x: min(low.x, point.x), y: min(low.y, point.y) }
    high = Point { x: max(high.x, point.x), y: max(high.y, point.y) }
  }

  size = high.minus(low)
  Box {
    x: low.x - padding,
    y: low.y - padding,
    width: size.x + 2 * padding,
    height: size.y + 2 * padding,
  }
}

// A drawing in units of its own, and the part of the plane that it covers.
pub data Figure { bounds: Box, shapes: Html }

// Scales the figure equally in both directions, to fit in the middle of `space`.
pub fn Figure.placed(self, space: Box) -> Html {
  Box { x, y, width, height } = @bounds
  """
    <svg x="{space.x}" y="{space.y}" width="{space.width}" height="{space.height}" viewBox="{x} {y} {width} {height}">
    {@shapes}</svg>

    """
}

pub data Pen { color: Str, width: Int, dashes: Str = "none" }

pub fn Pen.line(self, kind: Str, from: Point, to: Point) -> Html {
  """
    <line class="{kind}" x1="{from.x}" y1="{from.y}" x2="{to.x}" y2="{to.y}" stroke="{@color}" stroke-width="{@width}" stroke-dasharray="{@dashes}"/>

    """
}

pub fn Pen.ring(self, center: Point, radius: Int, fill: Str = "white") -> Html {
  """
    <circle cx="{center.x}" cy="{center.y}" r="{radius}" fill="{fill}" stroke="{@color}" stroke-width="{@width}"/>

    """
}

pub fn polygon(kind: Str, corners: [Point], fill: Str) -> Html {
  points = corners.map(corner => "{corner.x},{corner.y}").join(" ")
  "<polygon class=\"{kind}\" points=\"{points}\" fill=\"{fill}\"/>\n"
}

pub data Font { size: Int, color: Str = ink, weight: Str = "normal" }

// Writes words that begin at a point on their baseline.
pub fn Font.write(self, start: Point, words: Str) -> Html {
  """
    <text x="{start.x}" y="{start.y}" font-size="{@size}" font-weight="{@weight}" fill="{@color}">{words}</text>

    """
}

// A label's measures, as percentages of the font's size. A typical capital is this wide, and a
// digit is narrower. Both are about 72% high, so the baseline is half of that below their middle.
const label_character_width = 70
const label_baseline_drop = 36

// Centers a few digits or capitals on a point, and shrinks them if they're wider than `room`.
pub fn Font.label(self, center: Point, words: Str, room: Int) -> Html {
  require not words.is_empty()

  size = min(@size, room * 100 / (label_character_width * words.size))
  baseline = center.y + size * label_baseline_drop / 100
  """
    <text x="{center.x}" y="{baseline}" text-anchor="middle" font-size="{size}" font-weight="{@weight}" fill="{@color}">{words}</text>

    """
}

// A page that's filled from the top down. `y` is where the next thing goes.
pub type Page { parts: List<Html>, pub y: Int }

pub fn Page.new(subtitle: Str) -> Page {
  title_font = Font { size: 34, weight: "bold" }
  parts: List<Html> = [
    title_font.write(Point { x: margin, y: title_baseline }, "Will the scaffold stand?"),
    body_font.write(Point { x: margin, y: subtitle_baseline }, subtitle),
  ]

  Page { parts, y: body_top }
}

pub fn Page.add(edit self, take part: Html) { @parts.push(part) }

const body_font = Font { size: 17 }
const line_height = 24

// At least the character's width in Helvetica or Arial, as a percentage of the font's size.
fn room_for(character: Char) -> Int {
  match character {
    'i' | 'j' | 'l' | ',' | '.' | ':' => 28
    'W' => 112
    'm' | 'w' | 'A'..='Z' => 84
    'a'..='z' | '0'..='9' | ' ' | '(' | ')' | '?' | '-' | '\'' => 56
    '\u{0}'..='\u{17f}' | '\u{300}'..='\u{45f}' => 112  // other common Latin, Greek and Cyrillic
    else => 168
  }
}

fn width_of(text: Str) -> F64 {
  var percent = 0
  for character in text.chars { percent += room_for(character) }
  F64(percent * body_font.size) / 100.0
}

// Writes wrapped lines at the left margin, and moves down past them.
pub fn Page.paragraph(edit self, words: Str, width: Int = text_width) {
  for line in wrapping.at_spaces(words, F64(width), width_of) {
    @y += line_height
    @parts.push(body_font.write(Point { x: margin, y: @y }, line))
  }
}

// Writes a paragraph, and shrinks it if it would be too high, or has a word that's too wide.
pub fn Page.fitted_paragraph(edit self, words: Str, max_height: Int) {
  // Shrinking the words is the same as wrapping them to a greater width, and scaling that down to
  // fit the margins. Where the lines break depends on the width, so it's found by trial. Each try
  // is an eighth wider, so a huge text takes few tries, and none is set much smaller than needed.
  var width = text_width
  loop {
    lines = wrapping.at_spaces(words, F64(width), width_of)
    is_low_enough = lines.size * line_height * text_width <= max_height * width
    if is_low_enough and lines.all(line => width_of(line) <= F64(width)) { break }
    width += width / 8
  }

  // The paragraph is written at that width, and scaled about its top left corner.
  top = @y
  scale = F64(text_width) / F64(width)
  @add("<g transform=\"translate({margin} {top}) scale({scale}) translate({-margin} {-top})\">\n")
  @paragraph(words, width)
  @add("</g>\n")
  @y = top + ((@y - top) * text_width).ceil_div(width)
}

pub fn Page.file(self) -> Text {
  height = max(page_height, @y + margin)
  document: Html = """
    <svg xmlns="http://www.w3.org/2000/svg" width="210mm" height="{F64(height) / 4.0}mm" viewBox="0 0 {page_width} {height}" font-family="Helvetica, Arial, sans-serif" stroke-linecap="round">
    <title>Will the scaffold stand?</title>
    <rect width="{page_width}" height="{height}" fill="white"/>
    {@parts}</svg>

    """
  document.xml()
}
