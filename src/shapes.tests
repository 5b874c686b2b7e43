// Reads shapes back out of the SVG that the program writes, which has an element on each line.

pub fn elements(file: Str, kind: Str) -> List<Str> {
  file.lines().filter(line => line.contains("class=\"{kind}\""))
}

// The words of every text element.
pub fn texts(file: Str) -> List<Text> {
  file.lines().filter_map(line => {
    (_, words) = (try line.strip_suffix("</text>")).cut('>')
    "{try words}"
  })
}
