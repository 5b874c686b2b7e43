// Reads shapes back out of the SVG that the program writes, which has an element on each line.

pub fn elements(file: Str, kind: Str) -> List<Str> {
  file.lines().filter(line => line.contains("class=\"{kind}\""))
}

// The words of every text element. The apostrophe is the only character in them that's escaped.
pub fn texts(file: Str) -> List<Text> {
  file.lines().filter_map(line => {
    (_, words) = (try line.strip_suffix("</text>")).cut('>')
    (try words).replace("&#39;", "'")
  })
}

// The figures that are placed on the page, in order.
pub fn figures(file: Str) -> List<Str> {
  file.split_text("\n<svg ")[1..].map(figure => figure.cut_text("</svg>").0)
}

pub fn attribute(element: Str, name: Str) -> Str {
  after = element.cut_text(" {name}=\"").1 else panic("no {name} in {element}")
  after.cut('"').0
}

fn whole(digits: Str) -> Int { digits.to_int() else panic("{digits} isn't whole") }

pub fn point(element: Str, x: Str, y: Str) -> (Int, Int) {
  (whole(attribute(element, x)), whole(attribute(element, y)))
}

pub fn corners(polygon: Str) -> List<(Int, Int)> {
  attribute(polygon, "points").split_text(" ").map(pair => {
    [x, y] = pair.split_text(",") else panic("{pair} isn't a point")
    (whole(x), whole(y))
  })
}

// The left, top, width and height of what a page or a figure shows.
pub fn view(figure: Str) -> (Int, Int, Int, Int) {
  numbers = attribute(figure, "viewBox").split_text(" ").map(whole)
  (numbers[0], numbers[1], numbers[2], numbers[3])
}

pub fn tagged(file: Str, tag: Str) -> List<Str> {
  file.lines().filter(line => line.starts_with("<{tag} "))
}

pub data Label { words: Text, x: Int, y: Int, color: Text }

pub fn labels(file: Str) -> List<Label> {
  tagged(file, "text").map(text => {
    (x, y) = point(text, "x", "y")
    Label { words: texts(text)[0], x, y, color: attribute(text, "fill") }
  })
}

pub fn is_dashed(line: Str) -> Bool { attribute(line, "stroke-dasharray") != "none" }

// The point that a line is drawn from, and the one that it's drawn to.
pub type Segment = ((Int, Int), (Int, Int))

pub fn segment(line: Str) -> Segment { (point(line, "x1", "y1"), point(line, "x2", "y2")) }
pub fn segments(file: Str, kind: Str) -> List<Segment> { elements(file, kind).map(segment) }

pub fn length_squared(line: Segment) -> Int {
  ((x1, y1), (x2, y2)) = line
  (x2 - x1).pow(2) + (y2 - y1).pow(2)
}
