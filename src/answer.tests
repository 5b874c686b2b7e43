import ./model
import ./plain { Columns, Rows }
import ./puzzle_text { parse }

expect report(parse("/")) == "The frame is rigid.\nIt needs no repair.\nNo brace is redundant.\n"

expect report(parse("4"))
  == "The frame can lean.\nThe cheapest repair costs 4: brace A1 for 4.\nNo brace is redundant.\n"

expect report(parse("/ x"))
  == "The frame can lean.\nIt can't be repaired: too many squares are blocked.\nNo brace is redundant.\n"

expect report(parse("3 1 2")).contains("costs 6: brace B1 for 1, C1 for 2 and A1 for 3.")

expect solve(parse("/ / /\n/ / /")).about_redundancy()
  == "The redundant braces are A1, B1, C1, A2, B2 and C2. At most 2 can go at once, such as B2 and C2."

test "the words say whether it leans, and what to buy" (rows: Rows, columns: Columns, seed: Int) {
  set_time_limit(120s)
  frame = plain.any_frame(rows, columns, seed)
  said = report(frame)
  [leaning, fix, _, ""] = said.split_text("\n") else panic("it isn't three lines")
  match plain.repair(frame) {
    none => {
      expect leaning == "The frame can lean."
      expect fix == "It can't be repaired: too many squares are blocked."
    }
    some(bought) if bought.is_empty() => {
      expect leaning == "The frame is rigid."
      expect fix == "It needs no repair."
    }
    some(bought) => {
      purchases =
        plain.in_words(bought.map(((square, price)) => "{plain.name(square)} for {price}"))
      expect leaning == "The frame can lean."
      expect fix == "The cheapest repair costs {plain.cost(bought)}: brace {purchases}."
    }
  }
}

test "the words say which braces can go, and how many" (rows: Rows, columns: Columns, seed: Int) {
  set_time_limit(120s)
  frame = plain.any_frame(rows, columns, seed)
  said = report(frame)
  line = said.lines()[2]
  braces = model.braced_squares(frame)
  ways = plain.ways_to_move(frame, braces)

  // Each brace that has to stay takes away one of the bare frame's ways to move.
  most = braces.size - (rows + columns - 1 - ways)
  opening = "The redundant braces are {plain.in_words(plain.redundant(frame).map(plain.name))}."
  match most {
    0 => expect line == "No brace is redundant."
    1 => expect line == "{opening} Any one of them can go, but only one."
    else => {
      // Any example will do, if taking it out loosens nothing.
      example = try line.strip_prefix("{opening} At most {most} can go at once, such as ")
      named = example.replace(",", "").replace(".", "").split_text(" ").map(word => "{word}")
      gone = braces.filter(brace => named.has(plain.name(brace)))
      expect gone.size == most and example == "{plain.in_words(gone.map(plain.name))}."
      expect plain.ways_to_move(frame, braces.filter(brace => not gone.has(brace))) == ways
    }
  }
}
