// These read the frames back out of the finished pages, so they cover what pages.stet passes in.
import ./lettering
import ./model
import ./pages
import ./plain { Columns, Rows }
import ./plain_marking { pupil_with }
import ./shapes { Segment }

const side = 325

// Something that's drawn in a square, by row and column. The names are in row and column -1.
type Mark = (Int, Int, Text)

fn mark_at(point: (Int, Int), take what: Text) -> Mark {
  (point.1.floor_div(side), point.0.floor_div(side), what)
}

// All that an upright figure shows, apart from its poles and circles.
fn marks(figure: Str) -> List<Mark> {
  var found = shapes.labels(figure).map(label => mark_at((label.x, label.y), label.words))
  for polygon in shapes.tagged(figure, "polygon") {
    outline = shapes.corners(polygon)
    (x, y) = outline[0]
    expect x % side == 0 and y % side == 0
    expect outline == [(x, y), (x + side, y), (x + side, y + side), (x, y + side)]
    found.push(mark_at((x, y), "{shapes.attribute(polygon, "class")} fill"))
  }

  for line in shapes.tagged(figure, "line") {
    kind = shapes.attribute(line, "class")
    ((x1, y1), (x2, y2)) = shapes.segment(line)
    if kind == "sign" {
      found.push(mark_at((x1, y1), "sign"))
    } else if kind != "pole" {
      expect x1 % side == 0 and y1 % side == 0 and x2 - x1 == side and (y2 - y1).abs() == side
      slant = if y2 < y1 { "rising" } else { "falling" }
      style = if shapes.is_dashed(line) { "dashed" } else { "solid" }
      found.push(mark_at((x1, min(y1, y2)), "{style} {slant} {kind}"))
    }
  }

  found.sorted()
}

fn marks_for(frame: Frame, bought: [Square], redundant: [Square]) -> List<Mark> {
  var wanted = List<Mark>()
  for column in 0..frame.columns { wanted.push((-1, column, plain.letters(column))) }
  for row, cells in frame.cells {
    wanted.push((row, -1, "{row + 1}"))
    for column, cell in cells {
      square = Square { row, column }
      in_square: List<Text> = match cell {
        :blocked => ["blocked fill", "sign"]
        :braced(slant) if redundant.has(square) => [
          "braced fill",
          "dashed {slant.name} redundant brace",
        ]
        :braced(slant) => ["braced fill", "solid {slant.name} brace"]
        :priced(price) if bought.has(square) => ["bought fill", "solid rising new brace", "{price}"]
        :priced(price) => ["{price}"]
      }

      for what in in_square { wanted.push((row, column, what)) }
    }
  }

  wanted.sorted()
}

fn expect_upright_poles(figure: Str, frame: Frame) {
  var wanted = List<Segment>()
  for y in 0..=frame.rows * side by side {
    for x in 0..=frame.columns * side by side {
      if y > 0 { wanted.push(((x, y - side), (x, y))) }
      if x > 0 { wanted.push(((x - side, y), (x, y))) }
    }
  }

  expect shapes.segments(figure, "pole").sorted() == wanted.sorted()
}

test "the worksheet shows each square as it's given, and no more" (
  rows: Rows,
  columns: Columns,
  seed: Int,
) {
  set_time_limit(120s)
  frame = plain.any_frame(rows, columns, seed)
  file = pages.sheet(frame)
  picture = shapes.figures(file)[0]
  expect marks(picture) == marks_for(frame, [], [])
  expect_upright_poles(picture, frame)
}

test "the fix shows each square as the answer has it" (rows: Rows, columns: Columns, seed: Int) {
  set_time_limit(120s)
  frame = plain.any_frame(rows, columns, seed)
  bought = (plain.repair(frame) else []).map(((square, _)) => square)
  file = pages.key(frame)
  picture = shapes.figures(file)[1]
  expect marks(picture) == marks_for(frame, bought, plain.redundant(frame))
  expect_upright_poles(picture, frame)
}

// What each sample of a legend shows, with the words that follow it.
fn legend(file: Str, size: Int = 32) -> List<Text> {
  samples =
    file.split_text("\n<svg ").filter(part => part.contains("width=\"{size}\" height=\"{size}\""))
  samples.map(part => {
    (sample, some(after)) = part.cut_text("</svg>") else panic("a figure isn't closed")
    "{shapes.texts(after)[0]} = {marks(sample).map(mark => copy mark.2).join(", ")}"
  })
}

test "a legend's words go with its samples" {
  frame = plain.any_frame(1, 1, 0)
  expect legend(pages.sheet(frame)) == [
    "already braced = braced fill, solid rising brace",
    "the price of a new brace = 5",
    "blocked: no brace allowed = blocked fill, sign",
  ]

  expect legend(pages.key(frame)) == [
    "old brace = braced fill, solid rising brace",
    "redundant brace = braced fill, dashed rising redundant brace",
    "new brace, price = 5, bought fill, solid rising new brace",
    "blocked = blocked fill, sign",
  ]

  // Without any color, a price tells a pupil's brace from an old one, and dashes an unwanted one.
  expect legend(pages.feedback(frame, pupil_with([])), size: 60) == [
    "old brace = braced fill, solid rising brace",
    "your brace, with its price = 5, bought fill, solid rising new brace",
    "blocked = blocked fill, sign",
    "your brace: wasted, or to drop or swap = 5, dashed rising unwanted brace",
  ]
}

test "the leaning picture is the proved pose, with each brace at its slant" (
  rows: Rows,
  columns: Columns,
  seed: Int,
) {
  set_time_limit(120s)
  frame = plain.any_frame(rows, columns, seed)
  file = pages.key(frame)
  picture = shapes.figures(file)[0]
  expect_pose(picture, shapes.tagged(picture, "circle"), frame, pose.leaning(frame).pose)
}

// The poles, the hinges' rings and the old braces are all where the pose has them.
fn expect_pose(picture: Str, rings: [Str], frame: Frame, leant: Pose) {
  Frame { rows, columns, .. } = frame
  var wanted = List<Segment>(), hinges = List<(Int, Int)>()
  for row in 0..=rows {
    for column in 0..=columns {
      hinges.push(joint(leant, row, column))
      if row < rows {
        wanted.push(between(leant, (row, column), (row + 1, column)))
      }

      if column < columns {
        wanted.push(between(leant, (row, column), (row, column + 1)))
      }
    }
  }

  expect shapes.segments(picture, "pole").sorted() == wanted.sorted()
  expect rings.map(ring => shapes.point(ring, "cx", "cy")) == hinges

  diagonals = model.braced_squares(frame).map(square => {
    Square { row, column } = square
    if frame.cells[row][column] == :braced(:rising) {
      between(leant, (row + 1, column), (row, column + 1))
    } else {
      between(leant, (row, column), (row + 1, column + 1))
    }
  })

  expect shapes.segments(picture, "brace") == diagonals
}

fn joint(leant: Pose, row: Int, column: Int) -> (Int, Int) {
  (leant.side[row].x + leant.top[column].x, leant.side[row].y + leant.top[column].y)
}

fn between(leant: Pose, from: (Int, Int), to: (Int, Int)) -> Segment {
  (joint(leant, from.0, from.1), joint(leant, to.0, to.1))
}

// The name of each row and then each column, with its poles from the frame's edge inward.
fn lines_of(frame: Frame, leant: Pose) -> List<(Text, List<Segment>)> {
  of_rows = List.filled_by(
    frame.rows,
    row => (
      "{row + 1}",
      List.filled_by(frame.columns + 1, at => between(leant, (row, at), (row + 1, at))),
    ),
  )

  of_rows + List.filled_by(
    frame.columns,
    column => (
      plain.letters(column),
      List.filled_by(frame.rows + 1, at => between(leant, (at, column), (at, column + 1))),
    ),
  )
}

test "the leaning picture's names and colors follow the groups" (
  rows: Rows,
  columns: Columns,
  seed: Int,
) {
  set_time_limit(120s)
  frame = plain.any_frame(rows, columns, seed)
  file = pages.key(frame)
  picture = shapes.figures(file)[0]
  stroke_of = Map.of(
    shapes.elements(picture, "pole"),
    pole => (shapes.segment(pole), "{shapes.attribute(pole, "stroke")}"),
  )
  labels = shapes.labels(picture)
  expect labels.size == rows + columns

  // Each name is by the middle of its first pole, and has the color of all its poles.
  var colors = List<Text>()
  for (name, its_poles) in lines_of(frame, pose.leaning(frame).pose) {
    label = try labels.first_where(each_label => each_label.words == name)
    ((x1, y1), (x2, y2)) = its_poles[0]
    expect shapes.length_squared(((2 * label.x, 2 * label.y), (x1 + x2, y1 + y2))) < side * side
    expect its_poles.all(pole => stroke_of[pole] == label.color)

    // The group in ink is the one that's held still.
    expect (x1 == x2 or y1 == y2) == (label.color == ink)
    colors.push(label.color)
  }

  // A group has one color, and shares it only if there are more than eight groups.
  of_line = plain.labels(frame, model.braced_squares(frame))
  count = Set.of(of_line).size
  colored = Set.of(List.filled_by(rows + columns, line => (of_line[line], copy colors[line])))
  expect colored.size == count and Set.of(colors).size == min(count, 8)

  // Just one group is held still, and no other has more columns.
  expect colored.count(((_, color)) => color == ink) == 1
  still = colors[rows..].count(color => color == ink)
  expect of_line.all(group => of_line[rows..].count(other => other == group) <= still)
}

// The squares that a line of marking calls wasted, or says to drop or swap.
fn blamed(remark: Str) -> List<Text> {
  for (opening, closing) in [("Wasted: ", "."), ("Drop ", " "), ("Swap ", " ")] {
    rest = remark.cut_text(opening).1 else continue
    return rest.cut_text(closing).0.words().map(word => word.replace(",", ""))
  }

  []
}

test "a pupil's picture is the proved pose, and agrees with the line of marking" (
  rows: Rows,
  columns: Columns,
  seed: Int,
) {
  set_time_limit(120s)
  frame = plain.any_frame(rows, columns, seed)
  squares = plain_marking.any_squares(frame, seed)
  file = pages.feedback(frame, pupil_with(squares))
  remark = plain_marking.remark(frame, squares)
  expect lettering.sentences(file).contains("Al: {remark}")

  picture = shapes.figures(file)[0]
  bought = plain.offers(frame).map(((square, _)) => square).filter(square => squares.has(square))
  leant = pose.leaning(frame, bought).pose
  rings = shapes.tagged(picture, "circle").filter(ring => shapes.attribute(ring, "stroke") == ink)
  expect_pose(picture, rings, frame, leant)

  blamed_names = blamed(remark)
  for (kind, is_blamed) in [("new brace", false), ("unwanted brace", true)] {
    wanted = bought.filter(square => blamed_names.has(plain.name(square)) == is_blamed)
    drawn = shapes.elements(picture, kind)
    expect drawn.all(line => shapes.is_dashed(line) == is_blamed)
    expect drawn.map(shapes.segment)
      == wanted.map(it => between(leant, (it.row + 1, it.column), (it.row, it.column + 1)))
  }

  prices = plain.offers(frame).map(((_, price)) => "{price}")
  expect shapes.texts(picture) == prices + lines_of(frame, leant).map(line => copy line.0)
}
