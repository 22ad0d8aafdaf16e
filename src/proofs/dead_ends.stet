// Shows that an entry's piece depends only on its dead end, which is where its path to the removed
// entry now stops, and that the subtrees count the entries that reach each dead end.

part of removal

// `users` has each entry that links to this one, once.
spec fn are_users(users: [EntryId], id: EntryId, forest: Forest) -> Bool {
  users.all_distinct(user => user)
    and (every user in users { forest.links.get(:entry(user)) == Node.entry(id) })
    and every node, target in forest.links {
      if target == :entry(id) { node is :entry(user) and users.has(user) }
    }
}

spec fn Removal.node(self) -> Node { :entry(@removed) }

// Returns the last node on the path from an entry of the class to the removed one, if it leads
// there.
spec fn Removal.gate(self, id: EntryId) -> Node? {
  if branch(@forest, :entry(id), @node()) is some(last) { return last }
  if @forest.is_looped(@node()) { @forest.previous(@node()) } else { none }
}

spec fn Removal.dead_end_through(self, gate: Node) -> Node? {
  speller = try speller_at(gate, @survey)
  if @is_left_in_doubt(speller) { gate } else { :unlisted(speller) }
}

// It's none for an entry that didn't lead to the removed one.
spec fn Removal.dead_end(self, id: EntryId) -> Node? { @dead_end_through(try @gate(id)) }

proof fn branch_is_cut_off(removal: Removal, node: Node) {
  require removal.is_spelled()
  claim if branch(removal.forest, node, removal.node()) is some(last) {
    removal.dead_end_through(last) == removal.end(node)
      and removal.target(removal.end(node)) is none
  }

  decreases removal.forest.depth(node)

  if is_hanging(removal.forest, node) { branch_is_cut_off(removal, removal.forest.links[node]) }
}

// The node is in the removed entry's class, but doesn't hang from it.
spec fn Removal.is_onward(self, node: Node) -> Bool {
  node != @node()
    and @forest.root(node) == @forest.root(@node())
    and branch(@forest, node, @node()) is none
}

proof fn onward_ends_at_root(removal: Removal, node: Node) {
  require removal.is_spelled(),
    removal.is_onward(node),
    not removal.forest.is_looped(removal.node())
  claim removal.end(node) == removal.forest.root(node)
  decreases removal.forest.depth(node)

  loop_goes_on(removal.forest, node)
  if removal.forest.depth(node) > 0 { onward_ends_at_root(removal, removal.forest.links[node]) }
}

proof fn onward_keeps_the_root(removal: Removal, node: Node) {
  require removal.is_spelled(),
    removal.is_onward(node),
    not removal.forest.is_looped(removal.node())
  claim removal.piece(node) == removal.forest.root(node)

  root = removal.forest.root(node)
  onward_ends_at_root(removal, node)
  loop_goes_on(removal.forest, root)
  if removal.forest.links.get(root) is some(next) { onward_ends_at_root(removal, next) }
}

proof fn loop_is_cut_open(removal: Removal, node: Node) {
  require removal.is_spelled(), removal.is_onward(node)
  require removal.forest.is_looped(removal.node()), removal.forest.is_looped(node)
  claim removal.piece(node) == removal.piece(removal.forest.previous(removal.node()))
    and removal.forest.previous(removal.node()) != removal.node()
  decreases removal.forest.distance_around(node, removal.node())

  loop_goes_on(removal.forest, node)
  loop_comes_around(removal.forest, node, removal.node())
  previous_is_unique(removal.forest, node)
  link_stays_in_piece(removal, node)
  next = removal.forest.links[node]
  if next != removal.node() { loop_is_cut_open(removal, next) }
}

proof fn onward_joins_the_loop(removal: Removal, node: Node) {
  require removal.is_spelled(), removal.is_onward(node), removal.forest.is_looped(removal.node())
  claim removal.piece(node) == removal.piece(removal.forest.previous(removal.node()))
    and removal.forest.previous(removal.node()) != removal.node()
  decreases removal.forest.depth(node)

  if is_hanging(removal.forest, node) {
    link_stays_in_piece(removal, node)
    onward_joins_the_loop(removal, removal.forest.links[node])
  } else {
    loop_goes_on(removal.forest, node)
    loop_is_cut_open(removal, node)
  }
}

proof fn unlisted_root_is_not_listed(removal: Removal, node: Node) {
  require removal.is_spelled(), node is :entry(_)
  claim if removal.forest.root(node) is :unlisted(name) { not is_listed(name, removal.survey) }
  decreases removal.forest.depth(node)

  if removal.forest.depth(node) > 0 and removal.forest.links[node] is :entry(id) {
    unlisted_root_is_not_listed(removal, :entry(id))
  }
}

proof fn dead_end_decides_piece(removal: Removal, id: EntryId) {
  require removal.is_spelled(), removal.leaves(id)
  claim removal.piece(:entry(id)) == (removal.dead_end(id) else removal.forest.root(removal.node()))
  claim if removal.forest.is_looped(removal.node()) {
    removal.dead_end(id) is not none
  } else {
    removal.dead_end(id) != removal.forest.root(removal.node())
  }

  unlisted_root_is_not_listed(removal, removal.node())
  if not removal.is_onward(:entry(id)) {
    branch_is_cut_off(removal, :entry(id))
  } else if removal.forest.is_looped(removal.node()) {
    loop_has_previous(removal.forest, removal.node())
    onward_joins_the_loop(removal, :entry(id))
  } else {
    onward_keeps_the_root(removal, :entry(id))
  }
}

proof fn dead_ends_match_chains(removal: Removal, a: EntryId, b: EntryId) {
  require removal.is_spelled(), removal.leaves(a), removal.leaves(b)
  claim removal.joins(a, b) == (removal.dead_end(a) == removal.dead_end(b))

  pieces_match_chains(removal, a, b)
  dead_end_decides_piece(removal, a)
  dead_end_decides_piece(removal, b)
}

proof fn unused_entry_splits_nothing(removal: Removal) {
  require removal.is_spelled(), every _, target in removal.forest.links { target != removal.node() }
  claim not removal.splits_class()

  prove every a, _ in removal.survey.entries {
    every b, _ in removal.survey.entries {
      if removal.leaves(a) and removal.leaves(b) { removal.joins(a, b) }
    }
  } by {
    dead_ends_match_chains(removal, a, b)
  }
}

spec fn Removal.ids(self) -> [EntryId] { @survey.entries.keys() }

// Counts the entries of the piece that has this dead end.
spec fn Removal.size(self, dead_end: Node?) -> Int {
  opaque
  @ids().count(id => @leaves(id) and @dead_end(id) == dead_end)
}

spec fn Removal.has_pieces(self, pieces: Map<Node?, Int>) -> Bool {
  (every dead_end, size in pieces { size == @size(dead_end) and size > 0 })
    and every dead_end: Node? { pieces.has(dead_end) or @size(dead_end) <= 0 }
}

spec fn Removal.onward(self) -> Int {
  opaque
  @ids().count(id => @is_onward(:entry(id)))
}

proof fn onward_is_the_rest(removal: Removal) {
  claim removal.onward() + subtree_size(removal.forest, removal.ids(), removal.node())
    == removal.ids()
      .count(id => removal.forest.root(:entry(id)) == removal.forest.root(removal.node()))
}

// Counts the entries that lead to the removed one through this user of it.
spec fn Removal.size_behind(self, user: EntryId) -> Int {
  if @forest.is_looped(:entry(user)) {
    @onward()
  } else {
    subtree_size(@forest, @ids(), :entry(user))
  }
}

spec fn Removal.came_through(self, users: [EntryId], id: EntryId) -> Bool {
  @leaves(id) and @gate(id) is some(:entry(user)) and users.has(user)
}

spec fn Removal.size_through(self, users: [EntryId], dead_end: Node?) -> Int {
  opaque
  @ids().count(id => @came_through(users, id) and @dead_end(id) == dead_end)
}

proof fn nothing_is_counted_yet(removal: Removal) {
  claim every dead_end: Node? { removal.size_through([], dead_end) == 0 }
}

proof fn entries_behind_have_the_gate(removal: Removal, user: EntryId) {
  require removal.forest.links.get(:entry(user)) == removal.node()
  claim removal.size_behind(user)
    == removal.ids().count(id => removal.leaves(id) and removal.gate(id) == Node.entry(user))

  node = Node.entry(user)
  loop_goes_on(removal.forest, node)
  if removal.forest.is_looped(removal.node()) { loop_has_previous(removal.forest, removal.node()) }
  if removal.forest.is_looped(node) {
    previous_is_unique(removal.forest, node)
    count_same(
      removal.ids(),
      id => removal.is_onward(:entry(id)),
      id => removal.leaves(id) and removal.gate(id) == node,
    )
  } else {
    prove every id in removal.ids() {
      is_below(removal.forest, id, node) == (removal.leaves(id) and removal.gate(id) == node)
    } by {
      branches_are_apart(removal.forest, :entry(id), node, removal.node())
    }
  }
}

proof fn counts_add(
  ids: [EntryId],
  whole: fn(EntryId) -> Bool,
  one: fn(EntryId) -> Bool,
  other: fn(EntryId) -> Bool,
) {
  require every id in ids {
    whole(id) == (one(id) or other(id)) and not (one(id) and other(id))
  }

  claim ids.count(whole) == ids.count(one) + ids.count(other)
}

proof fn user_adds_its_entries(removal: Removal, users: [EntryId], at: Int, dead_end: Node?) {
  require 0 <= at < users.size, are_users(users, removal.removed, removal.forest)
  claim removal.size_through(users[..at + 1], dead_end)
    == removal.size_through(users[..at], dead_end)
      + if dead_end == removal.dead_end_through(:entry(users[at])) {
        removal.size_behind(users[at])
      } else {
        0
      }

  user = users[at]
  before = users[..at]
  after = users[..at + 1]
  prove not before.has(user)
  if dead_end == removal.dead_end_through(:entry(user)) {
    entries_behind_have_the_gate(removal, user)
    counts_add(
      removal.ids(),
      id => removal.came_through(after, id) and removal.dead_end(id) == dead_end,
      id => removal.came_through(before, id) and removal.dead_end(id) == dead_end,
      id => removal.leaves(id) and removal.gate(id) == Node.entry(user),
    )
  }
}

proof fn users_cover_the_pieces(removal: Removal, users: [EntryId], dead_end: Node?) {
  require removal.is_spelled(), are_users(users, removal.removed, removal.forest)
  claim removal.size(dead_end)
    == if dead_end is none and not removal.forest.is_looped(removal.node()) {
      removal.onward()
    } else {
      removal.size_through(users, dead_end)
    }

  if removal.forest.is_looped(removal.node()) { loop_has_previous(removal.forest, removal.node()) }
  if dead_end is none and not removal.forest.is_looped(removal.node()) {
    count_same(
      removal.ids(),
      id => removal.leaves(id) and removal.dead_end(id) == dead_end,
      id => removal.is_onward(:entry(id)),
    )
  }
}

proof fn piece_has_an_entry(removal: Removal, dead_end: Node?) {
  claim (removal.size(dead_end) > 0) == any id, _ in removal.survey.entries {
    removal.leaves(id) and removal.dead_end(id) == dead_end
  }
}

proof fn split_has_several_pieces(removal: Removal, pieces: Map<Node?, Int>) {
  require removal.is_spelled(), removal.has_pieces(pieces)
  claim removal.splits_class() == (pieces.size > 1)

  prove every a, _ in removal.survey.entries {
    every b, _ in removal.survey.entries {
      if removal.leaves(a) and removal.leaves(b) {
        removal.joins(a, b) == (removal.dead_end(a) == removal.dead_end(b))
      }
    }
  } by {
    dead_ends_match_chains(removal, a, b)
  }

  if pieces.size > 1 {
    piece_has_an_entry(removal, pieces.keys()[0])
    piece_has_an_entry(removal, pieces.keys()[1])
  } else {
    prove every id, _ in removal.survey.entries {
      if removal.leaves(id) { pieces.has(removal.dead_end(id)) }
    }
  }
}
