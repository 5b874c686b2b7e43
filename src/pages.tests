import random
import ./class_text
import ./lettering
import ./model { SmallSide }
import ./plain { Columns, Rows }
import ./plain_marking { pupil_with }
import ./puzzle_text { parse }
import ./shapes

test "the worksheet shows every square, and the names of the rows and columns" {
  file = sheet(parse("/ 71 x\n\\ / 82"))

  // The legend adds a braced square, a blocked one, and four poles for each of its three samples.
  expect shapes.elements(file, "brace").size == 3 + 1
  expect shapes.elements(file, "blocked").size == 1 + 1
  expect shapes.elements(file, "pole").size == 17 + 12
  expect ["71", "82", "1", "2", "A", "B", "C"].all(word => shapes.texts(file).has(word))
  expect shapes.elements(file, "link").is_empty()
  expect file.contains(`width="210mm" height="297mm"`)
}

test "the worksheet has a line for the pupil's name, and one for each question" {
  file = sheet(parse("/ 1"))
  labels = shapes.labels(file)
  name = try labels.first_where(label => label.words == "Name:")
  [((left, y), (right, _)), _, _, _] =
    shapes.segments(file, "rule") else panic("it isn't four lines")
  expect name.x < left and right - left >= 200 and (y - name.y).abs() <= 4
}

test "every worksheet shows a square's name that mark can read" (
  rows: Rows,
  columns: Columns,
  seed: Int,
) {
  set_time_limit(120s)
  frame = plain.any_frame(rows, columns, seed)
  words = lettering.sentences(sheet(frame))
  (_, rest) = words.cut_text("Name a square by its letter and then its number, such as ")
  example = (rest else panic("it names no square")).cut('.').0
  expect class_text.parse("Al: {example}")[0].attempt is :brace(places)
    and places.keys() is [:square(square)]
    and frame.has(square)
}

test "the key's pictures show the answer" {
  file = key(parse("/ / 4\n/ \\ x\n3 1 2"))
  fix = shapes.figures(file)[1]
  expect shapes.segments(fix, "new brace") == [((325, 975), (650, 650)), ((650, 975), (975, 650))]
  expect shapes.elements(fix, "redundant brace").size == 4
  expect shapes.elements(file, "link").size == 4
  expect shapes.segments(file, "new link") == [((750, 0), (450, 300)), ((750, 0), (750, 300))]
  expect lettering.has_line(file, "2. The cheapest repair costs 3: brace B3 for 1 and C3 for 2.")
}

expect lettering.has_line(key(parse("/")), each("It stands", "No fix is needed"))
expect lettering.has_line(key(parse("/ x")), each("How it leans", "No fix is possible"))
expect lettering.has_line(key(parse("/ 1")), each("How it leans", "The cheapest fix"))

fn expect_nothing_stretched(file: Str, frame: Frame, kinds_of_brace: [Str]) {
  Frame { rows, columns, .. } = frame
  picture = shapes.figures(file)[0]
  poles = shapes.segments(picture, "pole")
  expect poles.size == rows * (columns + 1) + columns * (rows + 1)
  expect poles.all(pole => shapes.length_squared(pole) == 325 * 325)

  braces = kinds_of_brace.flat_map(kind => shapes.segments(picture, kind))
  expect braces.size == model.braced_squares(frame).size
  expect braces.all(brace => shapes.length_squared(brace) == 2 * 325 * 325)

  // The bars meet at the joints, and some are off the level just when the frame can lean.
  ends = (poles + braces).flat_map(((from, to)) => [from, to])
  expect Set.of(ends).size == (rows + 1) * (columns + 1)
  expect poles.any((((x1, y1), (x2, y2))) => x1 != x2 and y1 != y2)
    == (model.ways_to_move(frame, model.braced_squares(frame)) > 0)
}

test "nothing is stretched in the drawn picture" (rows: SmallSide, columns: SmallSide, seed: Int) {
  frame = model.small_frame(rows, columns, seed)
  expect_nothing_stretched(key(frame), frame, ["brace"])
}

test "nothing is stretched in a pupil's picture" (rows: SmallSide, columns: SmallSide, seed: Int) {
  frame = model.small_frame(rows, columns, seed)
  squares = plain_marking.any_squares(frame, seed)
  expect_nothing_stretched(
    feedback(frame, pupil_with(squares)),
    plain_marking.braced(frame, squares),
    ["brace", "new brace", "unwanted brace"],
  )

  gave_up = feedback(frame, Pupil { name: "Al", attempt: :impossible })
  expect_nothing_stretched(gave_up, frame, ["brace"])
}

test "the key has the whole answer in words, on its page" (
  rows: Rows,
  columns: Columns,
  seed: Int,
) {
  set_time_limit(120s)
  frame = plain.any_frame(rows, columns, seed)
  file = key(frame)
  lines = lettering.lines(try file.split_text("</svg>").last_items(2).first())
  said = answer.report(frame)
  [leaning, fix, spare] = said.lines() else panic("it isn't three lines")
  expect lettering.unwrapped(lines) == "1. {leaning} 2. {fix} 3. {spare}"
  for at in 1..lines.size { expect lines[at - 1].baseline + 17.0 <= lines[at].baseline }
  expect lines[lines.size - 1].baseline < F64(shapes.view(file).3)

  headings = match plain.repair(frame) {
    none => ["How it leans", "No fix is possible"]
    some(bought) if bought.is_empty() => ["It stands", "No fix is needed"]
    some(_) => ["How it leans", "The cheapest fix"]
  }

  expect headings.all(heading => lettering.has_line(file, heading))
}

test "no joint, dot or name is cut off a figure" (rows: Rows, columns: Columns, seed: Int) {
  set_time_limit(120s)
  frame = plain.any_frame(rows, columns, seed)
  file = match each("sheet", "key", "feedback") {
    "sheet" => sheet(frame)
    "key" => key(frame)
    else => feedback(frame, pupil_with(plain_marking.any_squares(frame, seed)))
  }

  for figure in shapes.figures(file) {
    (left, top, width, height) = shapes.view(figure)
    points = shapes.tagged(figure, "circle").map(ring => shapes.point(ring, "cx", "cy"))
      + shapes.labels(figure).map(label => (label.x, label.y))
      + shapes.tagged(figure, "polygon").flat_map(shapes.corners)
    expect points.all(((x, y)) => left < x < left + width and top < y < top + height)
  }
}

test "a pupil's page is A4, and the whole line of marking fits above the picture" {
  name = each("Al", "Al".repeat(200))
  frame = parse("1\n".repeat(each(1, 40, 50, 60, 500)))
  file = feedback(frame, pupil_with([], name))
  expect file.contains(`width="210mm" height="297mm"`)

  lines = lettering.lines(file).filter(line => line.is_fitted)
  expect lettering.unwrapped(lines) == "{name}: {plain_marking.remark(frame, [])}"

  // However small it's set, it begins one line below the page's heading.
  expect (lines[0].baseline - (124.0 + 24.0 * lines[0].size / 17.0)).abs() < 1e-9
  (_, picture_top) = shapes.point(" " + shapes.figures(file)[0], "x", "y")
  for line in lines {
    expect line.baseline < F64(picture_top)
    expect line.left == 50.0 and line.right < 790.0
    if frame.rows <= 40 and name == "Al" { expect line.size == 17.0 }
  }
}

fn expect_within_margins(file: Str) {
  expect file.contains(`width="210mm" height="297mm" viewBox="0 0 840 1188"`)
  for line in lettering.lines(file) {
    expect 50.0 <= line.left and line.right <= 790.0
    expect 50.0 <= line.baseline - 0.75 * line.size and line.baseline + 0.25 * line.size <= 1138.0
  }
}

test "a long name in capitals stays within the margins" {
  team = "MOHAMMED AHMED, HANNAH MORGAN, GEORGE WOODWARD AND GEMMA CHAMBERS"
  name = each(team, "W".repeat(65))
  pupil = pupil_with([Square { row: 2, column: 1 }, Square { row: 2, column: 2 }], name)
  file = feedback(parse("/ / 4\n/ \\ x\n3 1 2"), pupil)
  expect lettering.sentences(file).contains("{name}: right, for 3.")
  expect_within_margins(file)
}

test "a name that's all one character stays within the margins, in long words or short" {
  set_time_limit(120s)
  letter = lettering.alphabet[each(0..lettering.alphabet.size)]
  (length, count) = each((1, 100), (4, 40), (19, 8), (200, 1))
  name = "{"{letter}".repeat(length)} ".repeat(count) + "Li"
  expect_within_margins(feedback(parse("/"), pupil_with([], name)))
}

test "a worksheet's and a pupil's sentences are within the margins, and clear of each other" (
  rows: Rows,
  columns: Columns,
  seed: Int,
) {
  set_time_limit(120s)
  var rng = random.new(seed)
  var name = "Al"
  for _ in 0..rng.below(30) {
    letter = lettering.alphabet[rng.below(lettering.alphabet.size)]
    if rng.chance(0.7) { name.add(" ") }
    name.add("{letter}".repeat(1 + rng.below(30)))
  }

  frame = plain.any_frame(rows, columns, seed)
  pupil = pupil_with(plain_marking.any_squares(frame, seed), name)
  for file in [sheet(frame), feedback(frame, pupil)] {
    expect_within_margins(file)
    lines = lettering.lines(file).filter(line => line.left == 50.0)
    for at in 1..lines.size {
      expect lines[at - 1].baseline + lines[at].size <= lines[at].baseline
    }
  }
}

test "an ordinary line of marking is full size" {
  name = each("Al", "Zoë Li", "WILLIAM WOODWARD", "Mohammed Ahmed and Hannah Morgan-Chambers")
  file = feedback(parse("1 1 1 1 1 1 1\n".repeat(6)), pupil_with([], name))
  line = try lettering.lines(file).first_where(it => it.words.starts_with("{name}: still leans"))
  expect line.size == 17.0
}

test "the key stays within its right margin, even with columns such as AWM" {
  file = key(parse("{"/ ".repeat(1320)}\n".repeat(2)))
  expect lettering.lines(file).all(line => line.right <= 790.0)
}

test "a name can't break a pupil's page" {
  file = feedback(parse("/"), pupil_with([], "<Al> & \u{1}"))

  // This reads the markup itself, to see how the name is escaped.
  expect shapes.texts(file).has("&lt;Al&gt; &amp; \u{fffd}: right, for 0.")
}

const caution = "so some groups look alike, and a loose square may look square"

test "the key of a bare frame says that it has run out of colors" {
  file = key(parse("1 1 1 1 1\n".repeat(4)))
  expect lettering.sentences(file).contains("There are 9 groups but only 8 colors, {caution}.")
}

fn tilt_count(picture: Str) -> Int {
  // A quarter turn takes each upright pole to the level pole that has the same tilt.
  Set.of(shapes.segments(picture, "pole").map((((x1, y1), (x2, y2))) => {
    if x2 - x1 > y2 - y1 { (x2 - x1, y2 - y1) } else { (y2 - y1, x1 - x2) }
  })).size
}

test "the key warns just when unlinked lines look alike" (rows: Rows, columns: Columns, seed: Int) {
  set_time_limit(120s)
  frame = plain.any_frame(rows, columns, seed)
  file = key(frame)
  groups = plain.ways_to_move(frame, model.braced_squares(frame)) + 1
  picture = shapes.figures(file)[0]
  colors = Set.of(shapes.labels(picture).map(label => copy label.color))
  words = lettering.sentences(file)
  if min(colors.size, tilt_count(picture)) < groups {
    expect words.contains("There are {groups} groups but only {colors.size} colors, {caution}.")
  } else {
    expect not words.contains(caution)
  }
}

test "a pupil is warned just when groups share a tilt" (rows: Rows, columns: Columns, seed: Int) {
  set_time_limit(120s)
  frame = plain.any_frame(rows, columns, seed)
  squares = plain_marking.any_squares(frame, seed)
  (pupil, built) = each(
    (pupil_with(squares), plain_marking.braced(frame, squares)),
    (Pupil { name: "Al", attempt: :impossible }, frame),
  )

  file = feedback(frame, pupil)
  groups = plain.ways_to_move(built, model.braced_squares(built)) + 1
  warning = "This frame can lean in so many ways that a loose square may look square."
  warns = lettering.has_line(file, warning)
  expect warns == (groups > 8)
  expect warns == (tilt_count(shapes.figures(file)[0]) < groups)
}
