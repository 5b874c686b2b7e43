import ./model
import ./plain
import ./plain_marking { attempt_with }

fn is_stiff_with(frame: Frame, added: [Square]) -> Bool {
  model.ways_to_move(frame, model.braced_squares(frame) + added) == 0
}

fn paid(frame: Frame, squares: [Square]) -> Int {
  prices = Map.of_pairs(plain.offers(frame))
  squares.sum(square => prices[square])
}

fn every_choice(frame: Frame) -> List<List<Square>> {
  var choices: List<List<Square>> = [[]]
  for (square, _) in plain.offers(frame) { choices += choices.map(choice => choice + [square]) }
  choices
}

test "bars and joints bear out the mark and the advice, whatever is bought" (seed: Int) {
  set_time_limit(120s)
  frame = model.small_frame(3, 3, seed)
  lowest = model.lowest_cost(frame)
  for squares in every_choice(frame) {
    verdict = mark(frame, attempt_with(squares))
    expect verdict.is_right() == (is_stiff_with(frame, squares) and lowest == paid(frame, squares))
    match verdict {
      :leans(_, _, none) => expect lowest is none
      :leans(_, _, some(finish)) => expect is_stiff_with(frame, squares + finish.squares)
      :too_dear(_, _, advice) => {
        var changed = squares.filter(square => square != advice.out)
        if advice.into is some(square) { changed.push(square) }
        expect is_stiff_with(frame, changed) and advice.saving > 0
        expect paid(frame, changed) == paid(frame, squares) - advice.saving
      }
      else => expect verdict is :right(_)
    }
  }
}
