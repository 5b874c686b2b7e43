// Finds the braces that the frame could do without.
import ./frame { Frame, Square }
import ./links { Links, holds }

pub data Redundancy {
  // Each brace that could be taken out alone, in reading order.
  redundant: List<Square>,
  // One of the largest sets of braces that could be taken out together.
  removable: List<Square>,
}

pub spec fn all_but(braces: [Square], left_out: Square) -> [Square] {
  braces.filter(brace => brace != left_out)
}

// With only the braces that are left, every square that was held is still held.
pub spec fn is_as_stiff(left: [Square], braces: [Square]) -> Bool {
  every square: Square {
    if holds(braces, square) { holds(left, square) }
  }
}

proof fn spare_if_others_hold_it(braces: [Square], brace: Square) {
  require braces.has(brace)
  claim is_as_stiff(all_but(braces, brace), braces) == holds(all_but(braces, brace), brace)

  others = all_but(braces, brace)
  links.each_brace_holds(braces)
  links.each_brace_holds(others)
  if holds(others, brace) { links.holds_as_much(others, braces) }
}

// The braces, split so that `skeleton` holds all that they hold, with none to spare. `backup` does
// the same for the rest. Each of those two has fewer braces than the frame has rows and columns, so
// testing a brace against them stays quick however many braces there are.
data Layers { skeleton: List<Square>, in_skeleton: Set<Square>, backup: List<Square> }

spec fn Layers.are_of(self, braces: [Square]) -> Bool {
  (every square: Square { @in_skeleton.has(square) == @skeleton.has(square) })
    and (every brace in @skeleton { braces.has(brace) })
    and (every brace in @backup { braces.has(brace) and not @skeleton.has(brace) })
    and links.holds_all(@skeleton, braces)
    and (every brace in braces { @skeleton.has(brace) or holds(@backup, brace) })
}

fn Layers.of(braces: [Square]) -> Layers {
  claim result.are_of(braces)

  skeleton = links.needed([], braces)
  in_skeleton = Set.of(skeleton)
  backup = links.needed([], braces.filter(brace => not in_skeleton.has(brace)))
  Layers { skeleton, in_skeleton, backup }
}

proof fn layers_decide(layers: Layers, braces: [Square], brace: Square) {
  require layers.are_of(braces), braces.has(brace)
  claim holds(all_but(braces, brace), brace)
    == (not layers.skeleton.has(brace)
      or holds(all_but(layers.skeleton, brace) + layers.backup, brace))

  others = all_but(braces, brace)
  if layers.skeleton.has(brace) {
    few = all_but(layers.skeleton, brace) + layers.backup
    links.more_hold_as_much(others, few)
    links.more_hold_as_much(few, layers.backup)
    links.each_brace_holds(few)
    links.holds_as_much(few, others)
  } else {
    links.more_hold_as_much(others, layers.skeleton)
  }
}

fn Layers.can_spare(self, brace: Square) -> Bool {
  claim result == (not @skeleton.has(brace) or holds(all_but(@skeleton, brace) + @backup, brace))
  proved require every square: Square { @in_skeleton.has(square) == @skeleton.has(square) }

  if not @in_skeleton.has(brace) { return true }
  var others = Links.of(@skeleton.filter(other => other != brace) + @backup)
  others.is_held(brace)
}

pub fn find(frame: Frame) -> Redundancy {
  // A brace is called redundant exactly when the frame is as stiff without it.
  claim every square: Square {
    result.redundant.has(square)
      == (frame.braces().has(square)
        and is_as_stiff(all_but(frame.braces(), square), frame.braces()))
  }

  // Taking out all the removable braces at once loosens nothing.
  claim is_as_stiff(frame.braces().filter(brace => not result.removable.has(brace)), frame.braces())

  braces = frame.braces()
  layers = Layers.of(braces)
  var redundant = List<Square>()
  for at, brace in braces {
    invariant every square: Square {
      redundant.has(square)
        == (braces[..at].has(square) and is_as_stiff(all_but(braces, square), braces))
    }

    proof spare_if_others_hold_it(braces, brace)
    proof layers_decide(layers, braces, brace)
    if layers.can_spare(brace) { redundant.push(brace) }
  }

  removable = braces.filter(brace => not layers.in_skeleton.has(brace))
  spec left = braces.filter(brace => not removable.has(brace))
  proof links.more_hold_as_much(left, layers.skeleton)
  proof links.holds_as_much(left, braces)
  Redundancy { redundant, removable }
}
