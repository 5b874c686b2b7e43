// These read the link map back out of the finished pages, where it's the last figure.
import ./model
import ./pages
import ./plain { Columns, Rows }
import ./shapes { Segment }

data Dot { name: Text, center: (Int, Int), color: Text }

// Reads the dots, and expects the rows in order along the top, and the columns below them.
fn read_dots(map: Str, frame: Frame) -> List<Dot> {
  labels = shapes.labels(map)
  var dots = List<Dot>()
  for ring in shapes.tagged(map, "circle") {
    (x, y) = shapes.point(ring, "cx", "cy")
    inside = labels.filter(label => label.x == x and (label.y - y).abs() < radius)
    expect inside.size == 1 and inside[0].color == shapes.attribute(ring, "stroke")
    dots.push(Dot { name: inside[0].words, center: (x, y), color: inside[0].color })
  }

  expect labels.size == dots.size
    and Set.of(dots.map(each_dot => each_dot.center)).size == dots.size
  dots.sort_by(each_dot => (each_dot.center.1, each_dot.center.0))
  expect dots.map(each_dot => copy each_dot.name)
    == List.filled_by(frame.rows, row => "{row + 1}")
      + List.filled_by(frame.columns, column => plain.letters(column))
  dots
}

fn segment_for(frame: Frame, dots: [Dot], square: Square) -> Segment {
  (dots[square.row].center, dots[frame.rows + square.column].center)
}

test "the worksheet's dots give no link or group away" (rows: Rows, columns: Columns, seed: Int) {
  set_time_limit(120s)
  frame = plain.any_frame(rows, columns, seed)
  file = pages.sheet(frame)
  map = try shapes.figures(file).last()
  expect read_dots(map, frame).all(each_dot => each_dot.color == svg.ink)
  expect shapes.tagged(map, "line").is_empty()
}

test "the key links each brace's row to its column" (rows: Rows, columns: Columns, seed: Int) {
  set_time_limit(120s)
  frame = plain.any_frame(rows, columns, seed)
  file = pages.key(frame)
  figures = shapes.figures(file)
  map = try figures.last()
  dots = read_dots(map, frame)

  // A name has the color that it has in the leaning picture, which drawing.tests checks.
  expect shapes.labels(figures[0]).map(label => (copy label.words, copy label.color)).sorted()
    == dots.map(each_dot => (copy each_dot.name, copy each_dot.color)).sorted()

  old_links = model.braced_squares(frame).map(brace => {
    (segment_for(frame, dots, brace), copy dots[brace.row].color, false)
  })

  new_links = (plain.repair(frame) else []).map(((square, _)) => {
    (segment_for(frame, dots, square), "{new_brace_color}", true)
  })

  drawn = shapes.tagged(map, "line").map(line => {
    (shapes.segment(line), "{shapes.attribute(line, "stroke")}", shapes.is_dashed(line))
  })

  expect drawn.sorted() == (old_links + new_links).sorted()
}
