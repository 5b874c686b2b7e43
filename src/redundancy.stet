// Finds the braces that the frame could do without.
part proofs/redundancy

import ./frame { Frame, Square, all_but, in_reading_order }
import ./links { holds }
import ./loops

pub data Redundancy {
  // Each brace that could be taken out alone, in reading order.
  redundant: List<Square>,
  // One of the largest sets of braces that could be taken out together.
  removable: List<Square>,
}

// With only the braces that are left, every square that was held is still held.
pub spec fn is_as_stiff(left: [Square], braces: [Square]) -> Bool {
  every square: Square {
    if holds(braces, square) { holds(left, square) }
  }
}

// Taking out all of these braces at once loosens nothing.
pub spec fn can_go(braces: [Square], gone: [Square]) -> Bool {
  is_as_stiff(braces.filter(brace => not gone.has(brace)), braces)
}

// No more than this many of the braces can go at once, whichever are chosen.
pub spec fn is_most(braces: [Square], most: Int) -> Bool {
  every gone: List<Square> {
    if can_go(braces, gone) { braces.count(brace => gone.has(brace)) <= most }
  }
}

// The braces, split so that `skeleton` holds all that they hold, with none to spare. `backup` does
// the same for the rest. Each of those two has fewer braces than the frame has rows and columns, so
// finding their loops stays quick however many braces there are.
data Layers { skeleton: List<Square>, in_skeleton: Set<Square>, backup: List<Square> }

spec fn Layers.are_of(self, braces: [Square]) -> Bool {
  (every square: Square { @in_skeleton.has(square) == @skeleton.has(square) })
    and (every brace in @skeleton { braces.has(brace) })
    and (every brace in @backup { braces.has(brace) and not @skeleton.has(brace) })
    and links.holds_all(@skeleton, braces)
    and links.has_no_spare([], @skeleton)
    and (every brace in braces { @skeleton.has(brace) or holds(@backup, brace) })
}

fn Layers.of(braces: [Square]) -> Layers {
  claim result.are_of(braces)

  skeleton = links.needed([], braces)
  in_skeleton = Set.of(skeleton)
  backup = links.needed([], braces.filter(brace => not in_skeleton.has(brace)))
  Layers { skeleton, in_skeleton, backup }
}

fn Layers.in_loops(self, frame: Frame) -> Set<Square> { loops.find(frame, @skeleton + @backup) }

pub fn find(frame: Frame) -> Redundancy {
  // A brace is called redundant exactly when the frame is as stiff without it.
  claim every square: Square {
    result.redundant.has(square)
      == (frame.braces().has(square)
        and is_as_stiff(all_but(frame.braces(), square), frame.braces()))
  }

  // The removable braces can all go at once, and no larger set could.
  claim can_go(frame.braces(), result.removable) and is_most(frame.braces(), result.removable.size)

  // They're among the redundant ones, and there's one if any is redundant. None is named twice.
  claim every brace in result.removable { result.redundant.has(brace) }
  claim result.removable.is_empty() == result.redundant.is_empty()
  claim in_reading_order(result.redundant) and in_reading_order(result.removable)

  braces = frame.braces()
  layers = Layers.of(braces)
  looped = layers.in_loops(frame)
  var redundant = List<Square>()
  for at, brace in braces {
    invariant every square: Square {
      redundant.has(square)
        == (braces[..at].has(square) and is_as_stiff(all_but(braces, square), braces))
    }

    invariant in_reading_order(redundant)

    proof spare_if_others_hold_it(braces, brace)
    proof layers_decide(layers, braces, brace)
    if not layers.in_skeleton.has(brace) or looped.has(brace) { redundant.push(brace) }
  }

  removable = braces.filter(brace => not layers.in_skeleton.has(brace))
  spec left = braces.filter(brace => not removable.has(brace))
  proof links.more_hold_as_much(left, layers.skeleton)
  proof links.holds_as_much(left, braces)
  proof skeleton_leaves_most(layers, braces)
  prove every brace in removable { redundant.has(brace) } by {
    spare_if_others_hold_it(braces, brace)
    layers_decide(layers, braces, brace)
  }

  proof if redundant.first() is some(brace) { one_can_go(braces, brace, removable.size) }
  Redundancy { redundant, removable }
}

// The braces that aren't redundant, if the frame had just these.
pub fn essential(frame: Frame, braces: [Square]) -> Set<Square> {
  claim every square: Square {
    if frame.has(square) {
      result.has(square) == (braces.has(square) and not holds(all_but(braces, square), square))
    }
  } by {
    if braces.has(square) { layers_decide(Layers.of(braces), braces, square) }
  }

  layers = Layers.of(braces)
  layers.in_skeleton.difference(layers.in_loops(frame))
}
