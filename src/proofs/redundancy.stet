// Why the two layers tell which braces are redundant, and how many can go at once.
part of redundancy

proof fn spare_if_others_hold_it(braces: [Square], brace: Square) {
  require braces.has(brace)
  claim is_as_stiff(all_but(braces, brace), braces) == holds(all_but(braces, brace), brace)

  others = all_but(braces, brace)
  links.each_brace_holds(braces)
  links.each_brace_holds(others)
  if holds(others, brace) { links.holds_as_much(others, braces) }
}

proof fn layers_decide(layers: Layers, braces: [Square], brace: Square) {
  require layers.are_of(braces), braces.has(brace)
  claim holds(all_but(braces, brace), brace)
    == (not layers.skeleton.has(brace)
      or holds(all_but(layers.skeleton + layers.backup, brace), brace))

  others = all_but(braces, brace)
  if layers.skeleton.has(brace) {
    few = all_but(layers.skeleton + layers.backup, brace)
    links.more_hold_as_much(others, few)
    links.more_hold_as_much(few, layers.backup)
    links.each_brace_holds(few)
    links.holds_as_much(few, others)
  } else {
    links.more_hold_as_much(others, layers.skeleton)
  }
}

// The braces that stay have to hold the skeleton, so they can't be fewer than it has.
proof fn skeleton_is_fewest(layers: Layers, braces: [Square], gone: [Square]) {
  require layers.are_of(braces), in_reading_order(braces), can_go(braces, gone)
  claim braces.count(brace => gone.has(brace))
    <= braces.count(brace => not layers.in_skeleton.has(brace))

  links.each_brace_holds(braces)
  links.no_spare_means_fewest([], layers.skeleton, braces.filter(brace => not gone.has(brace)))
  pigeonhole(braces.filter(brace => layers.in_skeleton.has(brace)), brace => brace, layers.skeleton)
}

proof fn skeleton_leaves_most(layers: Layers, braces: [Square]) {
  require layers.are_of(braces), in_reading_order(braces)
  claim is_most(braces, braces.filter(brace => not layers.in_skeleton.has(brace)).size)

  spec most = braces.count(brace => not layers.in_skeleton.has(brace))
  prove every gone: List<Square> {
    if can_go(braces, gone) { braces.count(brace => gone.has(brace)) <= most }
  } by {
    skeleton_is_fewest(layers, braces, gone)
  }
}

proof fn one_can_go(braces: [Square], spare: Square, most: Int) {
  require braces.has(spare), is_as_stiff(all_but(braces, spare), braces), is_most(braces, most)
  claim most >= 1

  gone: List<Square> = [spare]
  filter_same(braces, brace => not gone.has(brace), brace => brace != spare)
}
