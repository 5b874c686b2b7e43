import ./puzzle_text { parse }

expect report(parse("/")) == "The frame is rigid.\nIt needs no repair.\nNo brace is redundant.\n"

expect report(parse("4"))
  == "The frame can lean.\nThe cheapest repair costs 4: brace A1 for 4.\nNo brace is redundant.\n"

expect report(parse("/ x"))
  == "The frame can lean.\nIt can't be repaired: too many squares are blocked.\nNo brace is redundant.\n"

expect report(parse("3 1 2")).contains("costs 6: brace B1 for 1, C1 for 2 and A1 for 3.")

expect solve(parse("/ / /\n/ / /")).about_redundancy()
  == "The redundant braces are A1, B1, C1, A2, B2 and C2. At most 2 can go at once, such as B2 and C2."
