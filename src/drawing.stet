// Draws a frame and its parts, in the units of a pose.
import markup
import ./frame { Cell, Frame, Price, Slant, Square, column_name, row_name }
import ./groups { Groups }
import ./pose { Leaning, Point, Pose, Tilt }
import ./svg { Box, Figure, Font, Pen, ink }

const pole_width = 20
const brace_pen = Pen { color: "#9a5b1e", width: 20 }
const redundant_pen = Pen { ..brace_pen, dashes: "20 46" }
pub const new_brace_color = "#14803c"
const new_brace_fill = "#d3f2dc"
const braced_fill = "#f8e9cf"
const blocked_fill = "#d9dde2"

// A photocopy loses the colors, so these differ from an old brace and each other in their shape
// too.
const new_brace_pen = Pen { color: new_brace_color, width: 38 }
const unwanted_pen = Pen { color: "#a3261c", width: 30, dashes: "1 45" }

// How far the name of a row or a column is from the frame, and the room that's left for it.
const name_gap = 120
const padding = 220

// A group's color goes with its tilt, so the two run out together. Ink is for the one held still.
table tilt_color(tilt: Tilt) -> Str {
  :level    => ink
  :right_23 => "#d1372c"
  :left_16  => "#1769c9"
  :right_37 => "#8e44ad"
  :left_31  => "#d97a00"
  :right_14 => "#0b8f94"
  :left_23  => "#d6409f"
  :right_31 => "#7a8500"
}

fn group_color(group: Size) -> Str { tilt_color(pose.tilt_of(group)) }

// How a square is shown. The worksheet has only the given cells. A pupil's brace is unwanted if
// it's wasted, or should be dropped or swapped.
pub type Look =
  | given(Cell)
  | redundant(Slant)
  | bought(Price)
  | unwanted(Price)
  | passed_over(Price)

// The squares that a figure picks out. An unwanted square is also among the bought ones.
pub data Highlights {
  bought: Set<Square>,
  unwanted: Set<Square> = Set(),
  redundant: Set<Square> = Set(),
}

fn Highlights.look_of(self, frame: Frame, square: Square) -> Look {
  match frame.cells[square.row][square.column] {
    :braced(slant) if @redundant.has(square) => :redundant(slant)
    :priced(price) if @unwanted.has(square) => :unwanted(price)
    :priced(price) if @bought.has(square) => :bought(price)
    :priced(price) => :passed_over(price)
    cell => :given(cell)
  }
}

// The corners of a square, clockwise from the top left.
fn corners(pose: Pose, square: Square) -> [Point; 4] {
  Square { row, column } = square
  [
    pose.joint(row, column),
    pose.joint(row, column + 1),
    pose.joint(row + 1, column + 1),
    pose.joint(row + 1, column),
  ]
}

fn midpoint(a: Point, b: Point) -> Point { Point { x: (a.x + b.x) / 2, y: (a.y + b.y) / 2 } }

fn center(pose: Pose, square: Square) -> Point {
  [top_left, _, bottom_right, _] = corners(pose, square)
  midpoint(top_left, bottom_right)
}

fn diagonal(pose: Pose, square: Square, slant: Slant, pen: Pen, kind: Str) -> Html {
  [top_left, top_right, bottom_right, bottom_left] = corners(pose, square)
  match slant {
    :rising => pen.line(kind, bottom_left, top_right)
    :falling => pen.line(kind, top_left, bottom_right)
  }
}

fn braced_square(pose: Pose, square: Square, slant: Slant, pen: Pen, kind: Str) -> Html {
  fill = svg.polygon("braced", corners(pose, square), braced_fill)
  "{fill}{diagonal(pose, square, slant, pen, kind)}"
}

// A new brace, with its price on a tag.
fn tagged_brace(pose: Pose, square: Square, price: Price, pen: Pen, kind: Str) -> Html {
  middle = center(pose, square)
  brace = diagonal(pose, square, :rising, pen, kind)
  tag = Pen { color: pen.color, width: 14 }.ring(middle, 88)
  "{brace}{tag}{Font { size: 125, weight: "bold" }.label(middle, "{price}", room: 160)}"
}

fn bought_square(pose: Pose, square: Square, price: Price) -> Html {
  fill = svg.polygon("bought", corners(pose, square), new_brace_fill)
  "{fill}{tagged_brace(pose, square, price, new_brace_pen, "new brace")}"
}

// This is a no-entry sign, since a cross would look like a pair of braces.
fn blocked_square(pose: Pose, square: Square) -> Html {
  middle = center(pose, square)
  half_bar = Point { x: 38, y: 0 }
  fill = svg.polygon("blocked", corners(pose, square), blocked_fill)
  sign = Pen { color: "none", width: 0 }.ring(middle, 70, fill: "#7d8793")
  bar = Pen { color: "white", width: 24 }.line(
    "sign",
    middle.minus(half_bar),
    middle.plus(half_bar),
  )
  "{fill}{sign}{bar}"
}

fn draw_square(pose: Pose, square: Square, look: Look) -> Html {
  middle = center(pose, square)
  match look {
    :given(:braced(slant)) => braced_square(pose, square, slant, brace_pen, "brace")
    :given(:blocked) => blocked_square(pose, square)
    :given(:priced(price)) => Font { size: 130 }.label(middle, "{price}", room: 270)
    :redundant(slant) => braced_square(pose, square, slant, redundant_pen, "redundant brace")
    :bought(price) => bought_square(pose, square, price)
    :unwanted(price) => tagged_brace(pose, square, price, unwanted_pen, "unwanted brace")
    :passed_over(price) => Font { size: 110, color: "#7d8793" }.label(middle, "{price}", room: 270)
  }
}

// A color for each row's upright poles, and for each column's level ones.
pub data Colors { of_row: List<Text>, of_column: List<Text> }

pub fn Colors.plain(frame: Frame, color: Str) -> Colors {
  Colors {
    of_row: List.filled(frame.rows, "{color}"),
    of_column: List.filled(frame.columns, "{color}"),
  }
}

pub fn Colors.by_group(groups: Groups) -> Colors {
  Colors {
    of_row: groups.of_row.map(group => "{group_color(group)}"),
    of_column: groups.of_column.map(group => "{group_color(group)}"),
  }
}

fn poles(pose: Pose, colors: Colors) -> List<Html> {
  var lines = List<Html>()
  for row in 0..pose.side.size {
    for column in 0..pose.top.size {
      joint = pose.joint(row, column)
      if colors.of_row.get(row) is some(color) {
        lines.push(
          Pen { color, width: pole_width }.line("pole", joint, pose.joint(row + 1, column))
        )
      }

      if colors.of_column.get(column) is some(color) {
        lines.push(
          Pen { color, width: pole_width }.line("pole", joint, pose.joint(row, column + 1))
        )
      }
    }
  }

  lines
}

fn joints(pose: Pose) -> List<Point> {
  pose.side.flat_map(start => pose.top.map(offset => start.plus(offset)))
}

fn hinges(pose: Pose) -> List<Html> {
  joints(pose).map(joint => Pen { color: ink, width: 12 }.ring(joint, 22))
}

fn names(frame: Frame, pose: Pose, colors: Colors) -> List<Html> {
  of_rows = List.filled_by(frame.rows, row => {
    pole = midpoint(pose.joint(row, 0), pose.joint(row + 1, 0))
    font = Font { size: 105, weight: "bold", color: colors.of_row[row] }
    font.label(pole.minus(Point { x: name_gap, y: 0 }), row_name(row), room: 170)
  })

  of_columns = List.filled_by(frame.columns, column => {
    pole = midpoint(pose.joint(0, column), pose.joint(0, column + 1))
    font = Font { size: 105, weight: "bold", color: colors.of_column[column] }
    font.label(pole.minus(Point { x: 0, y: name_gap }), column_name(column), room: 270)
  })

  of_rows + of_columns
}

fn standing(frame: Frame, look_of: fn(Square) -> Look) -> Figure {
  upright = pose.upright(frame)
  colors = Colors.plain(frame, ink)
  squares = frame.squares().map(square => draw_square(upright, square, look_of(square)))
  Figure {
    bounds: Box.around(joints(upright), padding),
    shapes: "{squares}{poles(upright, colors)}{hinges(upright)}{names(frame, upright, colors)}",
  }
}

// The frame as the puzzle gives it.
pub fn puzzle(frame: Frame) -> Figure {
  standing(frame, square => :given(frame.cells[square.row][square.column]))
}

// The upright frame, with the new braces added and the redundant ones marked.
pub fn repaired(frame: Frame, highlights: Highlights) -> Figure {
  standing(frame, square => highlights.look_of(frame, square))
}

// Draws the frame's poles over its squares, in front of the outline of where it stood.
fn over_outline(frame: Frame, leant: Leaning, colors: Colors, squares: List<Html>) -> Figure {
  // The outline shares the pole at the foot of the anchor's column, which hasn't moved.
  upright = pose.upright(frame)
  moved = leant.pose
  anchor = leant.groups.anchor
  shift = moved.joint(frame.rows, anchor).minus(upright.joint(frame.rows, anchor))
  outline = [(0, 0), (0, frame.columns), (frame.rows, frame.columns), (frame.rows, 0)].map(
    ((row, column)) => upright.joint(row, column).plus(shift)
  )

  shadow = svg.polygon("outline", outline, "#eef1f4")
  Figure {
    bounds: Box.around(joints(moved) + outline, padding),
    shapes: "{shadow}{squares}{poles(moved, colors)}{hinges(moved)}{names(frame, moved, colors)}",
  }
}

// The frame as it leans, with a color for each group.
pub fn leaning(frame: Frame, leant: Leaning) -> Figure {
  braces = frame.braces().map(square => {
    draw_square(leant.pose, square, :given(frame.cells[square.row][square.column]))
  })

  over_outline(frame, leant, Colors.by_group(leant.groups), braces)
}

// The frame with a pupil's braces, which is leaning if it still can.
pub fn attempted(frame: Frame, leant: Leaning, highlights: Highlights) -> Figure {
  squares = frame.squares().map(square => {
    draw_square(leant.pose, square, highlights.look_of(frame, square))
  })

  over_outline(frame, leant, Colors.plain(frame, ink), squares)
}

// One square by itself, for a legend.
pub fn sample(look: Look) -> Figure {
  lone = Frame { rows: 1, columns: 1, cells: [[:blocked]] }
  upright = pose.upright(lone)
  square = draw_square(upright, Square { row: 0, column: 0 }, look)
  Figure {
    bounds: Box.around(joints(upright), pole_width),
    shapes: "{square}{poles(upright, Colors.plain(lone, ink))}",
  }
}
