// Names each piece that a removal leaves by one of its nodes, and shows that two entries still have
// a chain just if they're in the same piece.

part of removal

spec fn Removal.is_spelled(self) -> Bool { are_spelled(@forest.links, @survey) }

// Follows the remaining links as far as they go, but doesn't take a root's link to another entry.
spec fn Removal.end(self, node: Node) -> Node {
  decreases @forest.depth(node)

  target = @target(node) else return node
  if target is :unlisted(_) { return target }
  if @forest.depth(node) == 0 { node } else { @end(target) }
}

// Going once more from the root covers the rest of a loop.
spec fn Removal.piece(self, node: Node) -> Node {
  end = @end(node)
  if @target(end) is some(target) { @end(target) } else { end }
}

proof fn ends_at_root(removal: Removal, node: Node) {
  require removal.is_spelled()
  claim removal.target(removal.end(node)) is none or removal.end(node) == removal.forest.root(node)
  decreases removal.forest.depth(node)

  if removal.target(node) is some(:entry(id)) and removal.forest.depth(node) > 0 {
    ends_at_root(removal, :entry(id))
  }
}

proof fn link_stays_in_piece(removal: Removal, node: Node) {
  require removal.is_spelled()
  claim if removal.target(node) is some(target) { removal.piece(node) == removal.piece(target) }

  if removal.target(node) is some(target) { ends_at_root(removal, target) }
}

proof fn chain_stays_in_piece(removal: Removal, node: Node, steps: Int) {
  require removal.is_spelled()
  claim removal.piece(removal.follow(node, steps)) == removal.piece(node)
  decreases steps

  if steps > 0 {
    link_stays_in_piece(removal, node)
    chain_stays_in_piece(removal, removal.target(node) else node, steps - 1)
  }
}

spec fn Removal.steps_to_end(self, node: Node) -> Int {
  claim result >= 0
  decreases @forest.depth(node)

  target = @target(node) else return 0
  if target is :unlisted(_) { return 1 }
  if @forest.depth(node) == 0 { 0 } else { 1 + @steps_to_end(target) }
}

proof fn chain_passes_end(removal: Removal, node: Node, more: Int) {
  require more >= 0
  claim removal.follow(node, removal.steps_to_end(node) + more)
    == removal.follow(removal.end(node), more)
  decreases removal.forest.depth(node)

  if removal.target(node) is some(:entry(id)) and removal.forest.depth(node) > 0 {
    chain_passes_end(removal, :entry(id), more)
  }
}

spec fn Removal.steps_to_piece(self, node: Node) -> Int {
  @steps_to_end(node)
    + if @target(@end(node)) is some(target) { 1 + @steps_to_end(target) } else { 0 }
}

proof fn chain_reaches_piece(removal: Removal, node: Node) {
  claim removal.follow(node, removal.steps_to_piece(node)) == removal.piece(node)

  chain_passes_end(removal, node, removal.steps_to_piece(node) - removal.steps_to_end(node))
  if removal.target(removal.end(node)) is some(target) { chain_passes_end(removal, target, 0) }
}

proof fn chains_meet(removal: Removal, a: EntryId, b: EntryId, steps: Steps) {
  claim if removal.follow(:entry(a), steps.first) == removal.follow(:entry(b), steps.second) {
    removal.joins(a, b)
  }
}

proof fn pieces_match_chains(removal: Removal, a: EntryId, b: EntryId) {
  require removal.is_spelled()
  claim removal.joins(a, b) == (removal.piece(:entry(a)) == removal.piece(:entry(b)))

  chain_reaches_piece(removal, :entry(a))
  chain_reaches_piece(removal, :entry(b))
  chains_meet(removal, a, b, Steps {
    first: removal.steps_to_piece(:entry(a)),
    second: removal.steps_to_piece(:entry(b)),
  })

  prove every steps: Steps {
    if removal.follow(:entry(a), steps.first) == removal.follow(:entry(b), steps.second) {
      removal.piece(:entry(a)) == removal.piece(:entry(b))
    }
  } by {
    chain_stays_in_piece(removal, :entry(a), steps.first)
    chain_stays_in_piece(removal, :entry(b), steps.second)
  }
}

// `links` has only links that remain, and has all of those in the removed entry's class.
spec fn Removal.has_links(self, links: Map<Node, Node>) -> Bool {
  (every node, target in links { @target(node) == target }) and every id, _ in @survey.entries {
    if @leaves(id) { links.get(:entry(id)) == @target(:entry(id)) }
  }
}

proof fn root_is_in_piece(removal: Removal, rest: Forest, node: Node) {
  require removal.is_spelled(), removal.has_links(rest.links)
  claim removal.piece(rest.root(node)) == removal.piece(node)
  decreases rest.depth(node)

  if rest.depth(node) > 0 and rest.links.get(node) is some(target) {
    link_stays_in_piece(removal, node)
    root_is_in_piece(removal, rest, target)
  }
}

proof fn chain_keeps_root(removal: Removal, rest: Forest, node: Node, steps: Int) {
  require removal.is_spelled(), removal.has_links(rest.links)
  require if node is :entry(id) { removal.leaves(id) }
  claim rest.root(removal.follow(node, steps)) == rest.root(node)
  decreases steps

  if steps > 0 {
    chain_keeps_root(removal, rest, removal.target(node) else node, steps - 1)
  }
}

proof fn roots_match_chains(removal: Removal, rest: Forest, a: EntryId, b: EntryId) {
  require removal.is_spelled(), removal.has_links(rest.links), removal.leaves(a), removal.leaves(b)
  claim rest.joins(a, b) == removal.joins(a, b)

  pieces_match_chains(removal, a, b)

  // Entries with one root are in one piece.
  root_is_in_piece(removal, rest, :entry(a))
  root_is_in_piece(removal, rest, :entry(b))

  // Entries of one piece have the root of the node that names it.
  chain_reaches_piece(removal, :entry(a))
  chain_keeps_root(removal, rest, :entry(a), removal.steps_to_piece(:entry(a)))

  // The same goes for the other entry.
  chain_reaches_piece(removal, :entry(b))

  // So it has that root too.
  chain_keeps_root(removal, rest, :entry(b), removal.steps_to_piece(:entry(b)))
}

proof fn joined_readings_are_one_class(
  classes: [Class],
  readings: [Reading],
  id: EntryId,
  forest: Forest,
) {
  require every it in readings { forest.joins(it.entry, id) }
  require lists_once(classes, it => readings.has(it))
  require is_grouped_by(classes, (a, b) => forest.joins(a, b))
  claim classes.size <= 1

  if classes.size > 1 {
    prove readings.has(classes[0].readings[0]) and readings.has(classes[1].readings[0])
  }
}
