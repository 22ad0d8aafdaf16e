// Shows that the nodes that `is_looped` picks out of a tree form a single loop.

part of forest

proof fn next_is_above(forest: Forest, bottom: Node, node: Node) {
  require forest.is_under(bottom, node), forest.depth(node) > 0
  claim forest.links.get(node) is some(next) and forest.is_under(bottom, next)
  decreases forest.depth(bottom)

  if bottom != node { next_is_above(forest, forest.links[bottom], node) }
}

proof fn root_is_above(forest: Forest, node: Node) {
  claim forest.is_under(node, forest.root(node))
  decreases forest.depth(node)

  if forest.depth(node) > 0 { root_is_above(forest, forest.links[node]) }
}

// A root that has a link is on a loop, and a link never leaves a loop.
pub proof fn loop_goes_on(forest: Forest, node: Node) {
  claim if forest.depth(node) == 0 and forest.links.has(node) { forest.is_looped(node) }
  claim if forest.is_looped(node) {
    forest.links.get(node) is some(next) and forest.is_looped(next)
  }

  if forest.links.get(forest.root(node)) is some(bottom) {
    root_is_above(forest, bottom)
    if forest.is_under(bottom, node) and forest.depth(node) > 0 {
      next_is_above(forest, bottom, node)
    }
  }
}

spec fn Forest.is_closed(self, nodes: Set<Node>) -> Bool {
  every node in nodes { @links.get(node) is some(next) and nodes.has(next) }
}

proof fn path_is_covered(forest: Forest, nodes: Set<Node>, bottom: Node, node: Node) {
  require forest.is_closed(nodes), nodes.has(bottom), forest.is_under(bottom, node)
  claim nodes.has(node)
  decreases forest.depth(bottom)

  if bottom != node { path_is_covered(forest, nodes, forest.links[bottom], node) }
}

proof fn root_has_no_depth(forest: Forest, node: Node) {
  claim forest.depth(forest.root(node)) == 0
  decreases forest.depth(node)

  if forest.depth(node) > 0 { root_has_no_depth(forest, forest.links[node]) }
}

proof fn loop_is_covered(forest: Forest, nodes: Set<Node>, node: Node) {
  require forest.is_closed(nodes), forest.is_looped(node)
  require every root, _ in forest.links {
    if forest.depth(root) == 0 { nodes.has(root) }
  }

  claim nodes.has(node)

  root_has_no_depth(forest, node)
  path_is_covered(forest, nodes, forest.links[forest.root(node)], node)
}

proof fn one_node_at_each_depth(forest: Forest, bottom: Node, a: Node, b: Node) {
  require forest.is_under(bottom, a), forest.is_under(bottom, b), forest.depth(a) == forest.depth(b)
  claim a == b
  decreases forest.depth(bottom)

  if bottom != a and bottom != b { one_node_at_each_depth(forest, forest.links[bottom], a, b) }
}

// Counts the links from one node of a loop around to another.
pub spec fn Forest.distance_around(self, from: Node, to: Node) -> Int {
  opaque
  length = @depth(@links.get(@root(to)) else to) + 1
  @depth(from) - @depth(to) + if @depth(from) < @depth(to) { length } else { 0 }
}

// Following links from any node of a loop reaches each of the others.
pub proof fn loop_comes_around(forest: Forest, from: Node, to: Node) {
  require forest.is_looped(from),
    forest.is_looped(to),
    forest.root(from) == forest.root(to),
    from != to
  claim forest.links.get(from) is some(next)
    and 0 <= forest.distance_around(next, to) < forest.distance_around(from, to)

  if forest.depth(from) == forest.depth(to) {
    one_node_at_each_depth(forest, forest.links[forest.root(to)], from, to)
  }
}

spec fn Forest.last_before(self, from: Node, node: Node) -> Node {
  claim if from != node and @is_under(from, node) {
    @is_under(from, result) and @links.get(result) == node
  }

  decreases @depth(from)

  next = @links.get(from) else return from
  if next == node or @depth(from) == 0 { from } else { @last_before(next, node) }
}

// Returns the node of a loop that links to this one.
pub spec fn Forest.previous(self, node: Node) -> Node {
  opaque
  bottom = @links.get(@root(node)) else return node
  if bottom == node { @root(node) } else { @last_before(bottom, node) }
}

pub proof fn loop_has_previous(forest: Forest, node: Node) {
  require forest.is_looped(node)
  claim forest.is_looped(forest.previous(node)) and forest.links.get(forest.previous(node)) == node

  loop_goes_on(forest, forest.root(node))
}

pub proof fn previous_is_unique(forest: Forest, node: Node) {
  require forest.is_looped(node)
  claim forest.links.get(node) is some(next) and forest.previous(next) == node

  loop_goes_on(forest, node)
  next = forest.links[node]
  loop_has_previous(forest, next)
  other = forest.previous(next)
  if forest.depth(node) == forest.depth(other) {
    one_node_at_each_depth(forest, forest.links[forest.root(node)], node, other)
  }
}
