// Draws a frame and its parts, in the units of a pose.
import markup
import ./frame { Cell, Frame, Slant, Square, column_name, row_name }
import ./pose { Point, Pose }
import ./svg { Box, Figure, Font, Pen, ink }

const pole_pen = Pen { color: ink, width: 20 }
const brace_pen = Pen { color: "#9a5b1e", width: 20 }
const braced_fill = "#f8e9cf"
const blocked_fill = "#d9dde2"

// How far the name of a row or a column is from the frame, and the room that's left for it.
const name_gap = 120
const padding = 220

// The corners of a square, clockwise from the top left.
fn corners(pose: Pose, square: Square) -> [Point; 4] {
  Square { row, column } = square
  [
    pose.joint(row, column),
    pose.joint(row, column + 1),
    pose.joint(row + 1, column + 1),
    pose.joint(row + 1, column),
  ]
}

fn midpoint(a: Point, b: Point) -> Point { Point { x: (a.x + b.x) / 2, y: (a.y + b.y) / 2 } }

fn center(pose: Pose, square: Square) -> Point {
  [top_left, _, bottom_right, _] = corners(pose, square)
  midpoint(top_left, bottom_right)
}

fn diagonal(pose: Pose, square: Square, slant: Slant, pen: Pen, kind: Str) -> Html {
  [top_left, top_right, bottom_right, bottom_left] = corners(pose, square)
  match slant {
    :rising => pen.line(kind, bottom_left, top_right)
    :falling => pen.line(kind, top_left, bottom_right)
  }
}

fn braced_square(pose: Pose, square: Square, slant: Slant) -> Html {
  fill = svg.polygon("braced", corners(pose, square), braced_fill)
  "{fill}{diagonal(pose, square, slant, brace_pen, "brace")}"
}

// This is a no-entry sign, since a cross would look like a pair of braces.
fn blocked_square(pose: Pose, square: Square) -> Html {
  middle = center(pose, square)
  half_bar = Point { x: 38, y: 0 }
  fill = svg.polygon("blocked", corners(pose, square), blocked_fill)
  sign = Pen { color: "none", width: 0 }.ring(middle, 70, fill: "#7d8793")
  bar = Pen { color: "white", width: 24 }.line(
    "sign",
    middle.minus(half_bar),
    middle.plus(half_bar),
  )
  "{fill}{sign}{bar}"
}

// A square as the puzzle gives it.
fn given_square(frame: Frame, pose: Pose, square: Square) -> Html {
  match frame.cells[square.row][square.column] {
    :braced(slant) => braced_square(pose, square, slant)
    :blocked => blocked_square(pose, square)
    :priced(price) => Font { size: 130 }.label(center(pose, square), "{price}", room: 270)
  }
}

fn poles(frame: Frame, pose: Pose) -> List<Html> {
  var lines = List<Html>()
  for row in 0..=frame.rows {
    for column in 0..=frame.columns {
      joint = pose.joint(row, column)
      if row < frame.rows {
        lines.push(pole_pen.line("pole", joint, pose.joint(row + 1, column)))
      }

      if column < frame.columns {
        lines.push(pole_pen.line("pole", joint, pose.joint(row, column + 1)))
      }
    }
  }

  lines
}

fn joints(pose: Pose) -> List<Point> {
  pose.side.flat_map(start => pose.top.map(offset => start.plus(offset)))
}

fn hinges(pose: Pose) -> List<Html> {
  joints(pose).map(joint => Pen { color: ink, width: 12 }.ring(joint, 22))
}

fn names(frame: Frame, pose: Pose) -> List<Html> {
  font = Font { size: 105, weight: "bold" }
  of_rows = List.filled_by(frame.rows, row => {
    pole = midpoint(pose.joint(row, 0), pose.joint(row + 1, 0))
    font.label(pole.minus(Point { x: name_gap, y: 0 }), row_name(row), room: 170)
  })

  of_columns = List.filled_by(frame.columns, column => {
    pole = midpoint(pose.joint(0, column), pose.joint(0, column + 1))
    font.label(pole.minus(Point { x: 0, y: name_gap }), column_name(column), room: 270)
  })

  of_rows + of_columns
}

// The frame as the puzzle gives it.
pub fn puzzle(frame: Frame) -> Figure {
  upright = pose.upright(frame)
  squares = frame.squares().map(square => given_square(frame, upright, square))
  Figure {
    bounds: Box.around(joints(upright), padding),
    shapes: "{squares}{poles(frame, upright)}{hinges(upright)}{names(frame, upright)}",
  }
}

// One square by itself, for a legend.
pub fn sample(cell: Cell) -> Figure {
  lone = Frame { rows: 1, columns: 1, cells: [[cell]] }
  upright = pose.upright(lone)
  square = given_square(lone, upright, Square { row: 0, column: 0 })
  Figure { bounds: Box.around(joints(upright), 20), shapes: "{square}{poles(lone, upright)}" }
}
