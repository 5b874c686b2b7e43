// These read the frames back out of the finished pages, so they cover what pages.stet passes in.
import ./pages
import ./plain { Columns, Rows }
import ./shapes

const side = 325

// Something that's drawn in a square, by row and column. The names are in row and column -1.
type Mark = (Int, Int, Text)

fn mark_at(point: (Int, Int), take what: Text) -> Mark {
  (point.1.floor_div(side), point.0.floor_div(side), what)
}

// All that an upright figure shows, apart from its poles and circles.
fn marks(figure: Str) -> List<Mark> {
  var found = shapes.labels(figure).map(label => mark_at((label.x, label.y), label.words))
  for polygon in shapes.tagged(figure, "polygon") {
    outline = shapes.corners(polygon)
    (x, y) = outline[0]
    expect x % side == 0 and y % side == 0
    expect outline == [(x, y), (x + side, y), (x + side, y + side), (x, y + side)]
    found.push(mark_at((x, y), "{shapes.attribute(polygon, "class")} fill"))
  }

  for line in shapes.tagged(figure, "line") {
    kind = shapes.attribute(line, "class")
    [(x1, y1), (x2, y2)] = shapes.ends(line) else panic("a line has two ends")
    if kind == "sign" {
      found.push(mark_at((x1, y1), "sign"))
    } else if kind != "pole" {
      expect x1 % side == 0 and y1 % side == 0 and x2 - x1 == side and (y2 - y1).abs() == side
      slant = if y2 < y1 { "rising" } else { "falling" }
      style = if shapes.is_dashed(line) { "dashed" } else { "solid" }
      found.push(mark_at((x1, min(y1, y2)), "{style} {slant} {kind}"))
    }
  }

  found.sorted()
}

fn marks_for(frame: Frame, bought: [Square], redundant: [Square]) -> List<Mark> {
  var wanted = List<Mark>()
  for column in 0..frame.columns { wanted.push((-1, column, plain.letters(column))) }
  for row, cells in frame.cells {
    wanted.push((row, -1, "{row + 1}"))
    for column, cell in cells {
      square = Square { row, column }
      in_square: List<Text> = match cell {
        :blocked => ["blocked fill", "sign"]
        :braced(slant) if redundant.has(square) => [
          "braced fill",
          "dashed {slant.name} redundant brace",
        ]
        :braced(slant) => ["braced fill", "solid {slant.name} brace"]
        :priced(price) if bought.has(square) => ["bought fill", "solid rising new brace", "{price}"]
        :priced(price) => ["{price}"]
      }

      for what in in_square { wanted.push((row, column, what)) }
    }
  }

  wanted.sorted()
}

fn expect_upright_poles(figure: Str, frame: Frame) {
  var wanted = List<List<(Int, Int)>>()
  for y in 0..=frame.rows * side by side {
    for x in 0..=frame.columns * side by side {
      if y > 0 { wanted.push([(x, y - side), (x, y)]) }
      if x > 0 { wanted.push([(x - side, y), (x, y)]) }
    }
  }

  expect shapes.elements(figure, "pole").map(shapes.ends).sorted() == wanted.sorted()
}

test "the worksheet shows each square as it's given, and no more" (
  rows: Rows,
  columns: Columns,
  seed: Int,
) {
  set_time_limit(120s)
  frame = plain.any_frame(rows, columns, seed)
  file = pages.sheet(frame)
  picture = shapes.figures(file)[0]
  expect marks(picture) == marks_for(frame, [], [])
  expect_upright_poles(picture, frame)
}

test "the fix shows each square as the answer has it" (rows: Rows, columns: Columns, seed: Int) {
  set_time_limit(120s)
  frame = plain.any_frame(rows, columns, seed)
  bought = (plain.repair(frame) else []).map(((square, _)) => square)
  file = pages.key(frame)
  picture = shapes.figures(file)[1]
  expect marks(picture) == marks_for(frame, bought, plain.redundant(frame))
  expect_upright_poles(picture, frame)
}

// What each sample of a legend shows, with the words that follow it.
fn legend(file: Str) -> List<Text> {
  samples = file.split_text("\n<svg ").filter(part => part.contains(`width="32" height="32"`))
  samples.map(part => {
    (sample, some(after)) = part.cut_text("</svg>") else panic("a figure isn't closed")
    "{shapes.texts(after)[0]} = {marks(sample).map(mark => copy mark.2).join(", ")}"
  })
}

test "a legend's words go with its samples" {
  frame = plain.any_frame(1, 1, 0)
  expect legend(pages.sheet(frame)) == [
    "already braced = braced fill, solid rising brace",
    "the price of a new brace = 5",
    "blocked: no brace allowed = blocked fill, sign",
  ]

  expect legend(pages.key(frame)) == [
    "old brace = braced fill, solid rising brace",
    "redundant brace = braced fill, dashed rising redundant brace",
    "new brace, price = 5, bought fill, solid rising new brace",
    "blocked = blocked fill, sign",
  ]
}
