import ./puzzle_text { parse }
import ./shapes

test "the worksheet shows every square, and the names of the rows and columns" {
  file = sheet(parse("/ 71 x\n\\ / 82"))

  // The legend adds a braced square, a blocked one, and four poles for each of its three samples.
  expect shapes.elements(file, "brace").size == 3 + 1
  expect shapes.elements(file, "blocked").size == 1 + 1
  expect shapes.elements(file, "pole").size == 17 + 12
  expect ["71", "82", "1", "2", "A", "B", "C"].all(word => shapes.texts(file).has(word))
  expect file.contains(`width="210mm" height="297mm"`)
}
