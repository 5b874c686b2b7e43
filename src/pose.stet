// Where the joints of a frame are when it leans.
//
// All the upright poles of a row stay parallel, and so do all the level poles of a column. So a
// pose is just a tilt for each row and column, and a square stays square if its two tilts are
// equal.
import ./frame { Frame, Square }
import ./groups { Groups, rigid_is_one_group }
import ./links { is_rigid }

// This is the long side of many right triangles whose other sides are whole numbers too. So joints
// have whole coordinates at each tilt, and no rounding can stretch a pole.
pub const pole_length = 325

// A clockwise turn, as the place where it takes the right end of a level pole.
pub table Tilt | run: Int | drop: Int {
  level        | 325      | 0
  right_23     | 300      | 125
  left_16      | 312      | -91
  right_37     | 260      | 195
  left_31      | 280      | -165
  right_14     | 315      | 80
  left_23      | 300      | -125
  right_31     | 280      | 165
}

pub const tilt_count = Tilt.all.size

// Groups take the tilts in turn. Only group 0 is level, so every other group moves against it.
pub fn tilt_of(group: Size) -> Tilt {
  claim (result == :level) == (group == 0)

  if group == 0 { :level } else { Tilt.all[1 + (group - 1) % (Tilt.all.size - 1)] }
}

// As in SVG, y grows downward.
pub data Point { x: Int, y: Int }

pub fn Point.plus(self, other: Point) -> Point { Point { x: @x + other.x, y: @y + other.y } }
pub fn Point.minus(self, other: Point) -> Point { Point { x: @x - other.x, y: @y - other.y } }

fn Tilt.rightward(self) -> Point { Point { x: @run, y: @drop } }
fn Tilt.downward(self) -> Point { Point { x: -@drop, y: @run } }

// The joints down the frame's left side and along its top, which both start at (0, 0).
pub data Pose { side: List<Point>, top: List<Point> }

// Where a joint is. The claims below use these and not `joint`, since they can't overflow.
pub spec fn Pose.x(self, at: (Int, Int)) -> Int { @side[at.0].x + @top[at.1].x }
pub spec fn Pose.y(self, at: (Int, Int)) -> Int { @side[at.0].y + @top[at.1].y }

// The joint at the top left corner of this square, which may be just past the last row or column.
pub fn Pose.joint(self, row: Int, column: Int) -> Point {
  claim result.x == @x((row, column)) and result.y == @y((row, column))

  @side[row].plus(@top[column])
}

spec fn Pose.distance_squared(self, from: (Int, Int), to: (Int, Int)) -> Int {
  across = @x(to) - @x(from)
  down = @y(to) - @y(from)
  across * across + down * down
}

pub spec fn Pose.keeps_lengths(self, frame: Frame) -> Bool {
  @side.size == frame.rows + 1 and @top.size == frame.columns + 1 and every row in 0..=frame.rows {
    every column in 0..=frame.columns {
      (row == frame.rows
          or @distance_squared((row, column), (row + 1, column)) == pole_length * pole_length)
        and (column == frame.columns
          or @distance_squared((row, column), (row, column + 1)) == pole_length * pole_length)
    }
  }
}

// Both diagonals are as long as a true square's.
pub spec fn Pose.is_square(self, square: Square) -> Bool {
  Square { row, column } = square
  @distance_squared((row, column), (row + 1, column + 1)) == 2 * pole_length * pole_length
    and @distance_squared((row + 1, column), (row, column + 1)) == 2 * pole_length * pole_length
}

// This would be 0 for a square that's folded flat, and negative for one that's inside out.
pub spec fn Pose.area(self, square: Square) -> Int {
  corner = (square.row, square.column)
  right = (square.row, square.column + 1)
  below = (square.row + 1, square.column)
  (@x(right) - @x(corner)) * (@y(below) - @y(corner))
    - (@y(right) - @y(corner)) * (@x(below) - @x(corner))
}

// Every joint is where it would be on squared paper.
pub spec fn Pose.is_upright(self) -> Bool {
  (every row in 1..@side.size {
    @side[row].x == @side[row - 1].x and @side[row].y == @side[row - 1].y + pole_length
  })
    and every column in 1..@top.size {
      @top[column].y == @top[column - 1].y and @top[column].x == @top[column - 1].x + pole_length
    }
}

// The joints of poles that are laid end to end.
fn chain(poles: [Point]) -> List<Point> {
  claim result.size == poles.size + 1
  claim every at in 0..poles.size {
    result[at + 1].x == result[at].x + poles[at].x
      and result[at + 1].y == result[at].y + poles[at].y
  }

  var joints: List<Point> = [Point { x: 0, y: 0 }]
  for done, pole in poles { joints.push(joints[done].plus(pole)) }
  joints
}

pub fn upright(frame: Frame) -> Pose {
  Pose {
    side: chain(List.filled(frame.rows, Tilt.level.downward())),
    top: chain(List.filled(frame.columns, Tilt.level.rightward())),
  }
}

// How a frame leans, and the groups that it turns in. A page works this out once, so that its
// figures and its words agree.
pub data Leaning { pose: Pose, groups: Groups }

// Some groups share a tilt, and so a color. A loose square between two of them is drawn square.
pub fn Leaning.has_lookalikes(self) -> Bool { @groups.count > tilt_count }

// `added` is the squares that a pupil has braced, besides the frame's own.
pub fn leaning(frame: Frame, added: [Square] = []) -> Leaning {
  claim result.pose.keeps_lengths(frame)
  claim every square: Square {
    if frame.cell(square) is some(:braced(_)) { result.pose.is_square(square) }
  }

  claim every square in added {
    if frame.has(square) { result.pose.is_square(square) }
  }

  // A frame that can lean is really drawn leaning.
  claim is_rigid(frame, frame.braces() + added)
    or any square: Square { frame.has(square) and not result.pose.is_square(square) }

  // A rigid frame isn't even tilted as a whole.
  claim if is_rigid(frame, frame.braces() + added) { result.pose.is_upright() }

  // No square is turned inside out, or pressed too thin to see.
  claim every square: Square {
    if frame.has(square) { 3 * result.pose.area(square) > pole_length * pole_length }
  }

  braces = frame.braces() + added
  groups = Groups.of(frame, braces)
  proof links.each_brace_holds(braces)
  proof if is_rigid(frame, braces) { rigid_is_one_group(frame, groups) }
  pose = Pose {
    side: chain(groups.of_row.map(group => tilt_of(group).downward())),
    top: chain(groups.of_column.map(group => tilt_of(group).rightward())),
  }

  // A square is pushed out of shape if just one of its row and its column is held still.
  prove every square: Square {
    if frame.has(square)
        and (groups.of_row[square.row] == 0) != (groups.of_column[square.column] == 0) {
      not pose.is_square(square)
    }
  }

  // That's so of any loose square, or else of the one in its row that's in the anchor's column.
  prove every loose: Square {
    if frame.has(loose) and not groups.hold(loose) {
      not pose.is_square(loose) or not pose.is_square(Square { ..loose, column: groups.anchor })
    }
  }

  Leaning { pose, groups }
}
