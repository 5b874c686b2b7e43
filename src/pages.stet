// Lays out the printed pages.
import ./drawing
import ./frame { Frame }
import ./pose { Point }
import ./svg { Box, Figure, Font, Page, Pen, margin, page_width }

const text_width = page_width - 2 * margin

// A row of sample squares, each with what it means.
fn add_legend(edit page: Page, entries: [(Figure, Text)]) {
  var x = margin
  for (sample, meaning) in entries {
    page.add(sample.placed(Box { x, y: page.y, width: 32, height: 32 }))
    page.add(Font { size: 15 }.write(Point { x: x + 40, y: page.y + 21 }, meaning))
    x += text_width / entries.size
  }

  page.y += 44
}

fn add_question(edit page: Page, question: Str) {
  page.paragraph(question)
  page.y += 42
  rule = Pen { color: svg.faint, width: 1 }
  page.add(
    rule.line("rule", Point { x: margin, y: page.y }, Point { x: margin + text_width, y: page.y })
  )
  page.y += 12
}

// The worksheet for pupils. It's drawn from the puzzle alone, so it can't give the answer away.
pub fn sheet(frame: Frame) -> Text {
  var page = Page.new(
    "The poles meet at hinges, so a square can lean. A brace makes it two stiff triangles."
  )
  page.add(drawing.puzzle(frame)
    .placed(Box { x: margin, y: page.y, width: text_width, height: 560 }))
  page.y += 570
  add_legend(edit page, [
    (drawing.sample(:braced(:rising)), "already braced"),
    (drawing.sample(:priced(5)), "the price of a new brace"),
    (drawing.sample(:blocked), "blocked: no brace allowed"),
  ])

  add_question(edit page, "1. Can this frame lean?")
  add_question(
    edit page,
    "2. If it can, which squares would you brace to make it rigid at the lowest cost? What is that cost?",
  )
  add_question(
    edit page,
    "3. A brace is redundant if taking out just that one loosens nothing. Which of the old braces are redundant?",
  )
  page.file()
}
