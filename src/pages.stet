// Lays out the printed pages.
import ./answer
import ./drawing { Highlights, Look }
import ./frame { Frame, Square }
import ./link_map
import ./marking
import ./pose { Leaning, Point }
import ./pupil { Pupil }
import ./remarks
import ./svg { Box, Figure, Font, Page, Pen, margin, text_width, title_baseline }

const gap_below_legend = 12

// A row of sample squares, each with what it means.
fn add_legend(edit page: Page, entries: [(Look, Text)], size: Int = 32) {
  var x = margin
  for (look, meaning) in entries {
    page.add(drawing.sample(look).placed(Box { x, y: page.y, width: size, height: size }))
    page.add(Font { size: 15 }.write(Point { x: x + size + 8, y: page.y + size / 2 + 5 }, meaning))
    x += text_width / entries.size
  }

  page.y += size + gap_below_legend
}

// A line for a pupil to write on, which runs to the right margin.
fn add_rule(edit page: Page, start: Point) {
  pen = Pen { color: svg.faint, width: 1 }
  page.add(pen.line("rule", start, Point { x: margin + text_width, y: start.y }))
}

// This goes beside the title, since the rest of the worksheet fills its page.
fn add_name_line(edit page: Page) {
  page.add(Font { size: 17 }.write(Point { x: 520, y: title_baseline }, "Name:"))
  add_rule(edit page, Point { x: 580, y: title_baseline + 2 })
}

fn add_question(edit page: Page, question: Str) {
  page.paragraph(question)
  page.y += 36
  add_rule(edit page, Point { x: margin, y: page.y })
  page.y += 4
}

fn add_link_map(edit page: Page, map: Figure, height: Int) {
  page.add(map.placed(Box { x: margin, y: page.y + 18, width: text_width, height }))
  page.y += height + 28
}

// These keep the worksheet A4. The two figures take the room that its words leave, so another line
// of words has to come out of one of them.
const sheet_frame_height = 480
const sheet_map_height = 170

// The worksheet for pupils. It's drawn from the puzzle alone, so it can't give the answer away.
pub fn sheet(frame: Frame) -> Text {
  var page = Page.new(
    "The poles meet at hinges, so a square can lean. A brace makes it two stiff triangles."
  )
  add_name_line(edit page)
  page.add(drawing.puzzle(frame)
    .placed(Box { x: margin, y: page.y, width: text_width, height: sheet_frame_height }))
  page.y += sheet_frame_height
  add_legend(edit page, [
    (:given(:braced(:rising)), "already braced"),
    (:given(:priced(5)), "the price of a new brace"),
    (:given(:blocked), "blocked: no brace allowed"),
  ])

  page.paragraph("Each brace links its row (a number) to its column (a letter). Draw the links:")
  add_link_map(edit page, link_map.blank(frame), height: sheet_map_height)
  page.paragraph("Name a square by its letter and then its number, such as A1.")
  add_question(edit page, "1. Can this frame lean?")
  add_question(
    edit page,
    "2. If it can, which squares would you brace to make it rigid at the lowest cost? What is that cost?",
  )
  add_question(
    edit page,
    "3. A brace is redundant if taking out just that one loosens nothing. Which of the old braces are redundant?",
  )
  page.file()
}

// A figure below its heading.
fn add_panel(edit page: Page, heading: Str, figure: Figure, space: Box) {
  page.add(Font { size: 20, weight: "bold" }.write(Point { x: space.x, y: space.y + 24 }, heading))
  page.add(figure.placed(Box { ..space, y: space.y + 34, height: space.height - 34 }))
}

fn explain_groups(edit page: Page, leant: Leaning) {
  page.paragraph(
    "Each brace links its row to its column. Linked rows and columns can only turn together, and each such group has a color here and in the first picture. The frame is rigid when they are all one group. New links are dotted."
  )
  if leant.has_lookalikes() {
    page.paragraph(
      "There are {leant.groups.count} groups but only {pose.tilt_count} colors, so some groups look alike, and a loose square may look square. Go by the solid links."
    )
  }
}

// The teacher's key, which has the leaning frame beside the repaired one.
pub fn key(frame: Frame) -> Text {
  solved = answer.solve(frame)
  leant = pose.leaning(frame)
  var page = Page.new("Answer key")
  left = Box { x: margin, y: page.y + 10, width: 380, height: 420 }
  right = Box { ..left, x: margin + 400, width: text_width - 400 }
  heading = if solved.stands { "It stands" } else { "How it leans" }
  add_panel(edit page, heading, drawing.leaning(frame, leant), left)

  (fix_heading, bought) = match solved.repair {
    none => ("No fix is possible", List<Square>())
    some(_) if solved.stands => ("No fix is needed", List<Square>())
    some(repair) => ("The cheapest fix", copy repair.squares)
  }

  highlights = Highlights { bought: Set.of(bought), redundant: Set.of(solved.redundancy.redundant) }
  add_panel(edit page, fix_heading, drawing.repaired(frame, highlights), right)
  page.y = left.y + left.height + 6
  add_legend(edit page, [
    (:given(:braced(:rising)), "old brace"),
    (:redundant(:rising), "redundant brace"),
    (:bought(5), "new brace, price"),
    (:given(:blocked), "blocked"),
  ])

  explain_groups(edit page, leant)
  add_link_map(edit page, link_map.solved(frame, leant.groups, bought), height: 200)
  for line in [
    "1. {solved.about_leaning()}",
    "2. {solved.about_repair(frame)}",
    "3. {solved.about_redundancy()}",
  ] {
    page.paragraph(line)
    page.y += 8
  }

  page.file()
}

// The samples on a pupil's page are large, so that a photocopy keeps their shapes.
const large_sample = 60
const gap_below_picture = 10

// These keep a pupil's page A4. The line of marking is shrunk to fit its height, and the picture
// gets what's left by that and the legend's two rows.
const max_marking_height = 200

const pupil_picture_height =
  svg.body_height - max_marking_height - gap_below_picture - 2 * (large_sample + gap_below_legend)

// The page that's handed back to a pupil.
pub fn feedback(frame: Frame, pupil: Pupil) -> Text {
  verdict = marking.mark(frame, pupil.attempt)
  bought = pupil.attempt.bought(frame)
  leant = pose.leaning(frame, bought)
  var page =
    Page.new("The frame is drawn with your braces added. If it can still lean, it's shown leaning.")
  page.fitted_paragraph(remarks.line(frame, pupil.name, verdict), max_marking_height)

  // A long line of marking fills the page, so the warning takes its room from the picture.
  bottom = page.y + pupil_picture_height
  if leant.has_lookalikes() {
    page.paragraph("This frame can lean in so many ways that a loose square may look square.")
  }

  top = page.y + 20
  highlights = Highlights { bought: Set.of(bought), unwanted: Set.of(verdict.unwanted()) }
  figure = drawing.attempted(frame, leant, highlights)
  page.add(figure.placed(Box { x: margin, y: top, width: text_width, height: bottom - top }))
  page.y = bottom + gap_below_picture

  legend: List<(Look, Text)> = [
    (:given(:braced(:rising)), "old brace"),
    (:bought(5), "your brace, with its price"),
    (:given(:blocked), "blocked"),
    (:unwanted(5), "your brace: wasted, or to drop or swap"),
  ]

  for row in legend.chunks(2) { add_legend(edit page, row, size: large_sample) }
  page.file()
}
