// Matches the pieces that were counted, one for one, with the first entries of the real pieces.

part of removal

spec fn Removal.lowest(self, ids: [EntryId], dead_end: Node?) -> EntryId? {
  claim if result is some(found) {
    ids.has(found) and @leaves(found) and @dead_end(found) == dead_end
  }

  claim every id in ids {
    if @leaves(id) and @dead_end(id) == dead_end { result is some(found) and found <= id }
  }

  last = ids.last() else return none
  earlier = @lowest(ids[..ids.size - 1], dead_end)
  if not @leaves(last) or @dead_end(last) != dead_end { return earlier }
  if earlier is some(found) and found < last { found } else { last }
}

proof fn first_is_lowest(removal: Removal, id: EntryId) {
  require removal.is_spelled()
  claim removal.is_first(id) == (removal.lowest(removal.ids(), removal.dead_end(id)) == id)

  if removal.leaves(id) {
    prove every other, _ in removal.survey.entries {
      if removal.leaves(other) {
        removal.joins(id, other) == (removal.dead_end(id) == removal.dead_end(other))
      }
    } by {
      dead_ends_match_chains(removal, id, other)
    }
  }
}

proof fn size_is_around(removal: Removal, id: EntryId) {
  require removal.is_spelled(), removal.leaves(id)
  claim removal.size(removal.dead_end(id)) == removal.size_around(id)

  prove every other in removal.ids() {
    if removal.leaves(other) {
      removal.joins(id, other) == (removal.dead_end(id) == removal.dead_end(other))
    }
  } by {
    dead_ends_match_chains(removal, id, other)
  }
}

proof fn same_dead_ends(a: [Node?], b: [Node?]) {
  require a.all_distinct(dead_end => dead_end), b.all_distinct(dead_end => dead_end)
  require (every dead_end in a { b.has(dead_end) }), every dead_end in b { a.has(dead_end) }
  claim is_permutation(a, b)
}

proof fn firsts_cover_the_dead_ends(removal: Removal, pieces: Map<Node?, Int>, firsts: [EntryId]) {
  require removal.has_pieces(pieces), firsts.all_distinct(id => id)
  require every id: EntryId {
    firsts.has(id) == (removal.lowest(removal.ids(), removal.dead_end(id)) == id)
  }

  claim is_permutation(pieces.keys(), firsts.map(id => removal.dead_end(id)))

  dead_ends = firsts.map(id => removal.dead_end(id))
  prove every dead_end in dead_ends { pieces.has(dead_end) } by {
    piece_has_an_entry(removal, dead_end)
  }

  prove every dead_end in pieces.keys() { dead_ends.has(dead_end) } by {
    prove removal.lowest(removal.ids(), dead_end) is some(id) and firsts.has(id)
  }

  same_dead_ends(pieces.keys(), dead_ends)
}

proof fn sizes_are_the_pieces(removal: Removal, pieces: Map<Node?, Int>, sizes: [Int]) {
  require removal.is_spelled(), removal.has_pieces(pieces)
  require is_permutation(sizes, pieces.values()), sizes.sorted((a, b) => a > b)
  claim removal.has_sizes(sizes)

  firsts = removal.ids().filter(id => removal.is_first(id))
  prove every id: EntryId {
    firsts.has(id) == (removal.lowest(removal.ids(), removal.dead_end(id)) == id)
  } by {
    first_is_lowest(removal, id)
  }

  firsts_cover_the_dead_ends(removal, pieces, firsts)
  dead_ends = firsts.map(id => removal.dead_end(id))
  permutation_map(pieces.keys(), dead_ends, dead_end => removal.size(dead_end))
  prove every id in firsts {
    removal.size(removal.dead_end(id)) == removal.size_around(id)
  } by {
    size_is_around(removal, id)
  }

  prove dead_ends.map(dead_end => removal.size(dead_end))
    == firsts.map(id => removal.size_around(id))
  prove pieces.keys().map(dead_end => removal.size(dead_end)) == pieces.values()
}
