// Says which entries are in a node's subtree, and shows that adding up the subtrees from the
// deepest node upward counts each of them once.

part of removal

// The node's link leads toward its root, and isn't part of a loop.
spec fn is_hanging(forest: Forest, node: Node) -> Bool {
  forest.depth(node) > 0 and not forest.is_looped(node)
}

spec fn hangs_on(forest: Forest, node: Node, above: Node) -> Bool {
  is_hanging(forest, node) and forest.links.get(node) == above
}

// Returns the last node on the path from `node` to `above`, if there's one that avoids loops.
spec fn branch(forest: Forest, node: Node, above: Node) -> Node? {
  claim if result is some(last) {
    hangs_on(forest, last, above)
      and forest.depth(node) > forest.depth(above)
      and forest.root(node) == forest.root(above)
  }

  decreases forest.depth(node)

  if not is_hanging(forest, node) { return none }
  next = try forest.links.get(node)
  if next == above { node } else { branch(forest, next, above) }
}

spec fn is_below(forest: Forest, id: EntryId, above: Node) -> Bool {
  above == :entry(id) or branch(forest, :entry(id), above) is not none
}

spec fn subtree_size(forest: Forest, ids: [EntryId], node: Node) -> Int {
  opaque
  ids.count(id => is_below(forest, id, node))
}

spec fn are_subtree_sizes(subtree_sizes: Map<Node, Int>, survey: Survey, forest: Forest) -> Bool {
  every id, _ in survey.entries {
    subtree_sizes.get(:entry(id)) is some(found)
      and found == subtree_size(forest, survey.entries.keys(), :entry(id))
  }
}

spec fn comes_through(done: [Node], forest: Forest, id: EntryId, above: Node) -> Bool {
  above == :entry(id) or (branch(forest, :entry(id), above) is some(last) and done.has(last))
}

// The part of a subtree that has been counted once the nodes of `done` have passed theirs on.
spec fn subtree_size_through(done: [Node], forest: Forest, ids: [EntryId], node: Node) -> Int {
  opaque
  ids.count(id => comes_through(done, forest, id, node))
}

proof fn branches_are_apart(forest: Forest, node: Node, last: Node, above: Node) {
  require hangs_on(forest, last, above)
  claim (branch(forest, node, above) == last)
    == (node == last or branch(forest, node, last) is not none)
  decreases forest.depth(node)

  if is_hanging(forest, node) { branches_are_apart(forest, forest.links[node], last, above) }
}

proof fn subtree_starts_at_one(forest: Forest, ids: [EntryId], id: EntryId) {
  require ids.all_distinct(it => it), ids.has(id)
  claim subtree_size_through([], forest, ids, :entry(id)) == 1
}

proof fn subtree_is_complete(done: [Node], forest: Forest, ids: [EntryId], above: Node) {
  require every node, _ in forest.links {
    if hangs_on(forest, node, above) { done.has(node) }
  }

  claim subtree_size_through(done, forest, ids, above) == subtree_size(forest, ids, above)
}

// Whatever hangs on a node is deeper, and so has had its turn.
proof fn subtree_is_ready(order: [Node], at: Int, forest: Forest, ids: [EntryId]) {
  require 0 <= at < order.size, order.sorted((a, b) => forest.depth(a) > forest.depth(b))
  require every node, _ in forest.links { order.has(node) }
  claim subtree_size_through(order[..at], forest, ids, order[at])
    == subtree_size(forest, ids, order[at])

  subtree_is_complete(order[..at], forest, ids, order[at])
}

proof fn subtree_is_passed_on(order: [Node], at: Int, forest: Forest, ids: [EntryId], above: Node) {
  require 0 <= at < order.size, order.all_distinct(node => node)
  claim subtree_size_through(order[..at + 1], forest, ids, above)
    == subtree_size_through(order[..at], forest, ids, above)
      + if hangs_on(forest, order[at], above) { subtree_size(forest, ids, order[at]) } else { 0 }

  node = order[at]
  before = order[..at]
  after = order[..at + 1]
  prove every other: Node { after.has(other) == (before.has(other) or other == node) }
  if hangs_on(forest, node, above) {
    prove every id in ids {
      (branch(forest, :entry(id), above) == node) == is_below(forest, id, node)
    } by {
      branches_are_apart(forest, :entry(id), node, above)
    }
  }
}
