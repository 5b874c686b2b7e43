// Why the planned squares are a new puzzle's only cheapest repair. `given` is the braces that the
// puzzle starts with, apart from its spare ones.
part of maker

// The squares in `done` have braces, and no brace holds more than the given ones do.
spec fn is_braced_as(frame: Frame, given: [Square], done: [Square]) -> Bool {
  (every square in done { frame.cell(square) is some(:braced(_)) }) and every square: Square {
    if frame.cell(square) is some(:braced(_)) { holds(given, square) }
  }
}

spec fn are_open(open: [Square], given: [Square], planned: [Square]) -> Bool {
  every square in open { not given.has(square) and not planned.has(square) }
}

spec fn is_priced_for(frame: Frame, given: [Square], planned: [Square]) -> Bool {
  is_braced_as(frame, given, given)
    and (every square in planned { frame.is_for_sale(square) and frame.price(square) >= 1 })
    and undercuts_the_rest(frame, given, planned)
}

// Each of the joined squares was given, or else is planned and costs no more than this.
spec fn is_bought_by(
  frame: Frame,
  given: [Square],
  planned: [Square],
  joined: [Square],
  price: Int,
) -> Bool {
  every square in joined {
    given.has(square) or (planned.has(square) and frame.price(square) <= price)
  }
}

proof fn splits_into_a_plan(frame: Frame, given: [Square], planned: [Square]) {
  require has_no_spare([], given + planned), is_rigid(frame, given + planned)
  claim has_no_spare(given, planned) and links.holds_all(given, given)
  claim every square in planned { not given.has(square) }

  links.each_brace_holds(given)
  links.no_spare_means_no_repeats([], given + planned)
}

proof fn lures_lose(frame: Frame, given: [Square], planned: [Square]) {
  require every square: Square {
    if frame.is_for_sale(square) and not planned.has(square) {
      frame.price(square) > 0 and holds(given, square)
    }
  }

  claim undercuts_the_rest(frame, given, planned)

  prove every square: Square {
    if holds(given, square) {
      holds(given + cheaper_than(frame, planned, frame.price(square)), square)
    }
  } by {
    links.more_hold_as_much(given + cheaper_than(frame, planned, frame.price(square)), given)
  }
}

// A square that's held by what has been bought can be given any price above those.
proof fn dearer_squares_lose(
  before: Frame,
  after: Frame,
  given: [Square],
  planned: [Square],
  joined: [Square],
  price: Int,
) {
  require is_priced_for(before, given, planned), is_bought_by(before, given, planned, joined, price)
  require price >= 0,
    every square: Square {
      after.cell(square) == before.cell(square)
        or (not given.has(square)
          and not planned.has(square)
          and holds(joined, square)
          and after.is_for_sale(square)
          and after.price(square) > price)
    }

  claim is_priced_for(after, given, planned) and is_bought_by(after, given, planned, joined, price)

  prove every square: Square {
    if after.is_for_sale(square) and not planned.has(square) {
      holds(given + cheaper_than(after, planned, after.price(square)), square)
    }
  } by {
    cheaper = given + cheaper_than(after, planned, after.price(square))
    if after.cell(square) == before.cell(square) {
      links.more_hold_as_much(cheaper, given + cheaper_than(before, planned, before.price(square)))
    } else {
      links.more_hold_as_much(cheaper, joined)
    }
  }
}

// The spare braces make no difference to what's held, whatever is added.
proof fn spares_change_nothing(braces: [Square], given: [Square], added: [Square]) {
  require links.holds_all(given, braces), every square in given { braces.has(square) }
  claim every square: Square {
    holds(braces + added, square) == holds(given + added, square)
  }

  links.more_hold_as_much(braces + added, given + added)
  links.more_hold_as_much(given + added, given)
  links.each_brace_holds(given + added)
  links.holds_as_much(given + added, braces + added)
}

proof fn wins_with_spares(frame: Frame, braces: [Square], given: [Square], planned: [Square]) {
  require links.holds_all(given, braces), every square in given { braces.has(square) }
  require repair.is_only_cheapest(frame, given, planned)
  claim repair.is_only_cheapest(frame, braces, planned)

  spares_change_nothing(braces, given, planned)
  prove every rival: List<Square> {
    if is_rigid(frame, braces + rival) { is_rigid(frame, given + rival) }
  } by {
    spares_change_nothing(braces, given, rival)
  }
}

proof fn plan_is_the_answer(frame: Frame, given: [Square], planned: [Square]) {
  require is_priced_for(frame, given, planned), has_no_spare(given, planned)
  require is_rigid(frame, given + planned)
  claim planned.all_distinct(square => square)
  claim if frame.braces() returns braces { repair.is_only_cheapest(frame, braces, planned) }

  links.no_spare_means_no_repeats(given, planned)
  repair.undercutting_wins_alone(frame, given, planned)
  if frame.braces() returns braces { wins_with_spares(frame, braces, given, planned) }
}
