// Connected groups in a graph where each node links to at most one other, as an entry does to its
// speller. Following links from anywhere in a group ends at the same dead end or the same loop. So
// each group is a tree, whose root is that dead end, or one node of that loop.

part proofs/loops

import ./dictionary { EntryId }

// A speller that the edition doesn't list has no entry, but it still links the entries that use it.
pub type Node = entry(EntryId) | unlisted(Text)

data Place { root: Node, depth: Size }

pub type Forest {
  pub readonly links: Map<Node, Node>,
  // Only the nodes that have a link are here, since any other is a root.
  places: Map<Node, Place>,
}
  claim every node, _ in @places { @links.has(node) }
  claim every node, _ in @links { is_placed(@links, @places, node) }

fn place_in(places: Map<Node, Place>, node: Node) -> Place {
  places.get(node) else Place { root: node, depth: 0 }
}

// A node shares its root with the one that it links to, and is one step further from it.
spec fn is_step(links: Map<Node, Node>, places: Map<Node, Place>, node: Node) -> Bool {
  target = links.get(node) else return false
  place = place_in(places, node)
  above = place_in(places, target)
  place.root == above.root
    and if place.depth == 0 { place.root == node } else { place.depth == above.depth + 1 }
}

// Its place is right, and placing other nodes can't make it wrong.
spec fn is_placed(links: Map<Node, Node>, places: Map<Node, Place>, node: Node) -> Bool {
  target = links.get(node) else return false
  places.has(node)
    and is_step(links, places, node)
    and (places.has(target) or not links.has(target))
}

// Takes time in proportion to the number of links.
pub fn Forest.new(take links: Map<Node, Node>) -> Forest {
  claim identical(result.links, old links)

  var places = Map<Node, Place>()
  for start, _ in links { place_from(links, edit places, start) }
  Forest { links, places }
}

// Follows links from `start` as far as they lead to something new, and places the nodes on the way.
fn place_from(links: Map<Node, Node>, edit places: Map<Node, Place>, start: Node) {
  proved require every node, _ in places { is_placed(links, places, node) }
  claim every node, _ in places { is_placed(links, places, node) }
  claim every node, _ in old places { places.has(node) }
  claim if links.has(start) { places.has(start) }

  var path = List<Node>(), seen = Set<Node>(), end = start
  while not places.has(end) and not seen.has(end) and links.get(end) is some(target) {
    invariant is_trail(links, path, start, end)
    invariant every i in 0..path.size { seen.has(path[i]) and not places.has(path[i]) }
    invariant every i in 0..path.size {
      every j in 0..i { path[i] != path[j] }
    }

    invariant every node in seen { path.has(node) }

    path.push(end)
    seen.add(end)
    end = target
  }

  // If the path ran into itself, `end` becomes the root of its loop.
  spec before = places
  spec root = place_in(places, end).root
  var place = place_in(places, end)
  for at, node in reverse path {
    invariant place.root == root
    invariant place == place_in(places, if at == path.size { end } else { path[at] })
    invariant place_in(places, end) == place_in(before, end)
    invariant every known, value in before { places.get(known) == value }
    invariant every known, _ in places { before.has(known) or path[at..].has(known) }
    invariant every i in at..path.size { places.has(path[i]) and is_step(links, places, path[i]) }

    place.depth = if node == end { 0 } else { place.depth + 1 }
    places[node] = place
  }

  prove places.has(end) or not links.has(end)
  prove every i in 0..path.size { is_placed(links, places, path[i]) }
  prove every node, _ in before { is_placed(links, places, node) }
}

// Following links from `from` passes the nodes of `trail`, and then reaches `to`.
pub spec fn is_trail(links: Map<Node, Node>, trail: [Node], from: Node, to: Node) -> Bool {
  if trail.size == 0 { return from == to }
  trail[0] == from
    and links.get(trail[trail.size - 1]) == to
    and every i in 1..trail.size { links.get(trail[i - 1]) == trail[i] }
}

// Returns the node that stands for this one's group.
pub fn Forest.root(self, node: Node) -> Node { place_in(@places, node).root }

pub spec fn Forest.joins(self, a: EntryId, b: EntryId) -> Bool {
  @root(:entry(a)) == @root(:entry(b))
}

pub proof fn dead_end_is_a_root(forest: Forest, node: Node) {
  claim forest.links.has(node) or forest.root(node) == node
}

// If no link changes a label, then each group has just one.
pub proof fn groups_keep_a_label<Label: Exact>(forest: Forest, label: fn(Node) -> Label) {
  require every node, target in forest.links { label(node) == label(target) }
  claim every node: Node { label(node) == label(forest.root(node)) } by {
    root_has_the_label(forest, node, label)
  }
}

proof fn root_has_the_label<Label: Exact>(forest: Forest, node: Node, label: fn(Node) -> Label) {
  require every from, target in forest.links { label(from) == label(target) }
  claim label(node) == label(forest.root(node))
  decreases forest.depth(node)

  if forest.depth(node) > 0 { root_has_the_label(forest, forest.links[node], label) }
}

// Two trails of links that lead to the same node, which isn't in either.
pub data Meeting { first: List<Node>, second: List<Node>, node: Node }

pub spec fn Meeting.joins(self, first: Node, second: Node, links: Map<Node, Node>) -> Bool {
  is_trail(links, @first, first, @node) and is_trail(links, @second, second, @node)
}

// Returns the meeting of two nodes that has the fewest links, if they're in the same group.
pub fn Forest.meeting(self, first: Node, second: Node) -> Meeting? {
  claim (result is not none) == (@root(first) == @root(second))
  claim if result is some(meeting) { meeting.joins(first, second, @links) }
  claim terminates

  if @root(first) != @root(second) { return none }

  // The tree has every link but the root's own, which either trail may take as a short cut.
  var best = @meeting_in_tree(first, second)
  if @meeting_past_root(first, second) is some(other) and other.size() < best.size() {
    best = other
  }

  if @meeting_past_root(second, first) is some(other) and other.size() < best.size() {
    best = Meeting { first: other.second, second: other.first, node: other.node }
  }

  best
}

fn Meeting.size(self) -> Int { @first.size + @second.size }

// Counts the links from a node to its root.
pub fn Forest.depth(self, node: Node) -> Size { place_in(@places, node).depth }

fn Forest.meeting_in_tree(self, first: Node, second: Node) -> Meeting {
  proved require @root(first) == @root(second)
  claim result.joins(first, second, @links)

  var first_trail = List<Node>(), second_trail = List<Node>(), a = first, b = second
  while a != b {
    invariant is_trail(@links, first_trail, first, a) and is_trail(@links, second_trail, second, b)
    invariant @root(a) == @root(b)
    decreases @depth(a) + @depth(b)

    prove @depth(a) > 0 or @depth(b) > 0
    if @depth(a) >= @depth(b) {
      first_trail.push(a)
      a = @links[a]
    } else {
      second_trail.push(b)
      b = @links[b]
    }
  }

  Meeting { first: first_trail, second: second_trail, node: a }
}

// Returns the meeting in which the first trail takes the root's link, if the root has one.
fn Forest.meeting_past_root(self, first: Node, second: Node) -> Meeting? {
  proved require @root(first) == @root(second)
  claim if result is some(meeting) { meeting.joins(first, second, @links) }

  var trail = List<Node>(), node = first
  while @depth(node) > 0 {
    invariant is_trail(@links, trail, first, node) and @root(node) == @root(first)
    decreases @depth(node)

    trail.push(node)
    node = @links[node]
  }

  rest = @meeting_in_tree(try @links.get(node), second)
  Meeting { ..rest, first: trail + [node] + rest.first }
}

// Going from `node` toward its root passes `above`, or starts there.
spec fn Forest.is_under(self, node: Node, above: Node) -> Bool {
  claim if result { node == above or @depth(node) > @depth(above) }
  claim if result { @root(node) == @root(above) }
  decreases @depth(node)

  node == above or (@depth(node) > 0 and @links.get(node) is some(next) and @is_under(next, above))
}

// A root's link leads down into its own tree, and the way back up from there is the loop.
pub spec fn Forest.is_looped(self, node: Node) -> Bool {
  opaque
  @links.get(@root(node)) is some(bottom) and @is_under(bottom, node)
}

// Returns the nodes whose links lead back to them.
pub fn Forest.looped_nodes(self) -> Set<Node> {
  claim every node: Node { result.has(node) == @is_looped(node) }

  var looped = Set<Node>()
  for start, place in @places {
    invariant every known in looped {
      @is_looped(known) and @links.get(known) is some(next) and looped.has(next)
    }

    invariant every done, _ in @places {
      if @depth(done) == 0 and not _rest.has(done) { looped.has(done) }
    }

    if place.depth > 0 { continue }

    // Only a loop gives a root a link.
    spec before = looped
    var node = start
    proof loop_goes_on(self, start)
    while not looped.has(node) {
      invariant @is_looped(node) and (node == start or looped.has(start))
      invariant every known in before { looped.has(known) }
      invariant every known in looped {
        @is_looped(known) and @links.get(known) is some(next) and (next == node or looped.has(next))
      }

      proof loop_goes_on(self, node)
      looped.add(node)
      node = @links[node]
    }
  }

  prove every node: Node {
    if @is_looped(node) { looped.has(node) }
  } by {
    loop_is_covered(self, looped, node)
  }

  looped
}

// Returns the nodes that have links. Apart from roots, each comes before the one that it links to.
pub fn Forest.deepest_first(self) -> List<Node> {
  claim every node: Node { result.has(node) == @links.has(node) }
  claim result.all_distinct(node => node)
  claim result.sorted((a, b) => @depth(a) > @depth(b))

  var nodes = @links.keys()
  nodes.sort_by_int(node => -@depth(node))
  nodes
}
