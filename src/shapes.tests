// Reads shapes back out of the SVG that the program writes, which has an element on each line.

pub fn elements(file: Str, kind: Str) -> List<Str> {
  file.lines().filter(line => line.contains("class=\"{kind}\""))
}

// The words of every text element.
pub fn texts(file: Str) -> List<Text> {
  file.lines().filter_map(line => {
    (_, words) = (try line.strip_suffix("</text>")).cut('>')
    "{try words}"
  })
}

// The figures that are placed on the page, in order.
pub fn figures(file: Str) -> List<Str> { file.split_text("\n<svg ").list()[1..] }

fn attribute(element: Str, name: Str) -> Int {
  after = element.cut_text(" {name}=\"").1 else panic("no {name} in {element}")
  after.cut('"').0.to_int() else panic("{name} isn't whole in {element}")
}

// The two ends of each line of this kind.
pub fn segments(file: Str, kind: Str) -> List<(Int, Int, Int, Int)> {
  elements(file, kind).map(line => {
    (attribute(line, "x1"), attribute(line, "y1"), attribute(line, "x2"), attribute(line, "y2"))
  })
}

pub fn length_squared(segment: (Int, Int, Int, Int)) -> Int {
  (segment.2 - segment.0).pow(2) + (segment.3 - segment.1).pow(2)
}
