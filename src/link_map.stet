// Draws the rows and columns as two lines of dots, and each brace as a link between them.
import markup
import ./drawing { Colors, new_brace_color }
import ./frame { Frame, Square, column_name, row_name }
import ./groups { Groups }
import ./pose { Point }
import ./svg { Box, Figure, Font, Pen }

const spacing = 300
const radius = 50

// Both lines of dots are spread over the width that the longer one needs.
fn width(frame: Frame) -> Int { spacing * max(frame.rows, frame.columns) }
fn height(frame: Frame) -> Int { max(spacing, width(frame) / 5) }

fn row_dot(frame: Frame, row: Int) -> Point {
  step = width(frame) / frame.rows
  Point { x: step * row + step / 2, y: 0 }
}

fn column_dot(frame: Frame, column: Int) -> Point {
  step = width(frame) / frame.columns
  Point { x: step * column + step / 2, y: height(frame) }
}

fn link(frame: Frame, square: Square, pen: Pen, kind: Str) -> Html {
  pen.line(kind, row_dot(frame, square.row), column_dot(frame, square.column))
}

fn dot(center: Point, name: Str, color: Str) -> Html {
  label = Font { size: 58, color, weight: "bold" }.label(center, name, room: 90)
  "{Pen { color, width: 8 }.ring(center, radius)}{label}"
}

fn with_dots(frame: Frame, links: List<Html>, colors: Colors) -> Figure {
  rows = List.filled_by(frame.rows, at => dot(row_dot(frame, at), row_name(at), colors.of_row[at]))
  columns = List.filled_by(
    frame.columns,
    at => dot(column_dot(frame, at), column_name(at), colors.of_column[at]),
  )
  corners = [Point { x: 0, y: 0 }, Point { x: width(frame), y: height(frame) }]
  Figure { bounds: Box.around(corners, radius + 10), shapes: "{links}{rows}{columns}" }
}

// Just the dots, for a pupil to join.
pub fn blank(frame: Frame) -> Figure { with_dots(frame, [], Colors.plain(frame, svg.ink)) }

// The old links in the colors of their groups, and the new ones that join those groups.
pub fn solved(frame: Frame, groups: Groups, bought: [Square]) -> Figure {
  colors = Colors.by_group(groups)
  old_links = frame.braces().map(brace => {
    link(frame, brace, Pen { color: colors.of_row[brace.row], width: 8 }, "link")
  })

  new_pen = Pen { color: new_brace_color, width: 18, dashes: "1 30" }
  new_links = bought.map(square => link(frame, square, new_pen, "new link"))
  with_dots(frame, old_links + new_links, colors)
}
