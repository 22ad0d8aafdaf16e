// Matches the pieces that were counted, one for one, with the first entries of the real pieces.

part of removal

spec fn Removal.lowest(self, ids: [EntryId], way: Node?) -> EntryId? {
  claim if result is some(found) { ids.has(found) and @leaves(found) and @way(found) == way }
  claim every id in ids {
    if @leaves(id) and @way(id) == way { result is some(found) and found <= id }
  }

  last = ids.last() else return none
  earlier = @lowest(ids[..ids.size - 1], way)
  if not @leaves(last) or @way(last) != way { return earlier }
  if earlier is some(found) and found < last { found } else { last }
}

proof fn first_is_lowest(removal: Removal, id: EntryId) {
  require removal.is_spelled()
  claim removal.is_first(id) == (removal.lowest(removal.ids(), removal.way(id)) == id)

  if removal.leaves(id) {
    prove every other, _ in removal.survey.entries {
      if removal.leaves(other) {
        removal.joins(id, other) == (removal.way(id) == removal.way(other))
      }
    } by {
      ways_match_chains(removal, id, other)
    }
  }
}

proof fn size_is_around(removal: Removal, id: EntryId) {
  require removal.is_spelled(), removal.leaves(id)
  claim removal.size(removal.way(id)) == removal.size_around(id)

  prove every other in removal.ids() {
    if removal.leaves(other) {
      removal.joins(id, other) == (removal.way(id) == removal.way(other))
    }
  } by {
    ways_match_chains(removal, id, other)
  }
}

proof fn same_ways(a: [Node?], b: [Node?]) {
  require a.all_distinct(way => way), b.all_distinct(way => way)
  require (every way in a { b.has(way) }), every way in b { a.has(way) }
  claim is_permutation(a, b)
}

proof fn firsts_cover_the_ways(removal: Removal, pieces: Map<Node?, Int>, firsts: [EntryId]) {
  require removal.has_pieces(pieces), firsts.all_distinct(id => id)
  require every id: EntryId {
    firsts.has(id) == (removal.lowest(removal.ids(), removal.way(id)) == id)
  }

  claim is_permutation(pieces.keys(), firsts.map(id => removal.way(id)))

  ways = firsts.map(id => removal.way(id))
  prove every way in ways { pieces.has(way) } by { piece_has_an_entry(removal, way) }
  prove every way in pieces.keys() { ways.has(way) } by {
    prove removal.lowest(removal.ids(), way) is some(id) and firsts.has(id)
  }

  same_ways(pieces.keys(), ways)
}

proof fn sizes_are_the_pieces(removal: Removal, pieces: Map<Node?, Int>, sizes: [Int]) {
  require removal.is_spelled(), removal.has_pieces(pieces)
  require is_permutation(sizes, pieces.values()), sizes.sorted((a, b) => a > b)
  claim removal.has_sizes(sizes)

  firsts = removal.ids().filter(id => removal.is_first(id))
  prove every id: EntryId {
    firsts.has(id) == (removal.lowest(removal.ids(), removal.way(id)) == id)
  } by {
    first_is_lowest(removal, id)
  }

  firsts_cover_the_ways(removal, pieces, firsts)
  ways = firsts.map(id => removal.way(id))
  permutation_map(pieces.keys(), ways, way => removal.size(way))
  prove every id in firsts { removal.size(removal.way(id)) == removal.size_around(id) } by {
    size_is_around(removal, id)
  }

  prove ways.map(way => removal.size(way)) == firsts.map(id => removal.size_around(id))
  prove pieces.keys().map(way => removal.size(way)) == pieces.values()
}
