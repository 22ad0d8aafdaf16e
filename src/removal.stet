// What would become of a class without one of its entries. The entries that were spelled with one
// of its characters lose the rest of the class. They stay together, as if they shared an unlisted
// speller, unless that character still has several readings.

part proofs/dead_ends, proofs/pieces, proofs/sizes, proofs/subtrees

import ./classes { Class, Effect, count_classes, into_classes, is_grouped_by, lists_once }
import ./dictionary { Entry, EntryId }
import ./forest {
  Forest, Node, loop_comes_around, loop_goes_on, loop_has_previous, previous_is_unique,
}
import ./links { are_spelled, is_listed, speller_at }
import ./survey { Reading, Survey }

// An entry without which the other entries of its class would fall into several classes.
pub data CriticalEntry {
  entry: Entry,
  // How many entries each of those classes would have, largest first.
  pieces: List<Int>,
}

// A grouping with one entry taken out. The claims are stated in its terms, which only follow links,
// and share none of the counting below.
pub spec data Removal { removed: EntryId, survey: Survey, forest: Forest }

// The entry is one of the others in the removed entry's class.
pub spec fn Removal.leaves(self, id: EntryId) -> Bool {
  @survey.entries.has(id) and id != @removed and @forest.joins(id, @removed)
}

// Returns where a node's link leads now.
spec fn Removal.target(self, node: Node) -> Node? {
  if node == :entry(@removed) { return none }
  target = try @forest.links.get(node)
  if target != :entry(@removed) { return target }
  speller = try speller_at(node, @survey)
  if @is_left_in_doubt(speller) { none } else { :unlisted(speller) }
}

// **No guessing.** A character of the removed entry still has several readings without it.
spec fn Removal.is_left_in_doubt(self, character: Str) -> Bool {
  @survey.readings.get(character) is some(ids) and ids.size - 1 > 1
}

spec fn Removal.follow(self, node: Node, steps: Int) -> Node {
  decreases steps

  if steps <= 0 { node } else { @follow(@target(node) else node, steps - 1) }
}

spec data Steps { first: Int, second: Int }

// The two entries still have a chain: following spellers from each leads to the same place.
pub spec fn Removal.joins(self, first: EntryId, second: EntryId) -> Bool {
  opaque
  any steps: Steps {
    @follow(:entry(first), steps.first) == @follow(:entry(second), steps.second)
  }
}

// The effect has the entry's whole class, and then the rest of it, divided as the chains allow.
pub spec fn Removal.has_effect(self, effect: Effect) -> Bool {
  lists_once(effect.before, it => @survey.has_reading(it) and @forest.joins(it.entry, @removed))
    and is_grouped_by(effect.before, (_, _) => true)
    and lists_once(effect.after, it => @survey.has_reading(it) and @leaves(it.entry))
    and is_grouped_by(effect.after, (a, b) => @joins(a, b))
}

// Two other entries of the class have no chain left between them.
pub spec fn Removal.splits_class(self) -> Bool {
  opaque
  any a, _ in @survey.entries {
    any b, _ in @survey.entries { @leaves(a) and @leaves(b) and not @joins(a, b) }
  }
}

// The entry has the lowest id in its piece, and so stands for it.
spec fn Removal.is_first(self, id: EntryId) -> Bool {
  @leaves(id) and every other, _ in @survey.entries {
    if @leaves(other) and @joins(id, other) { id <= other }
  }
}

spec fn Removal.size_around(self, id: EntryId) -> Int {
  @survey.entries.keys().count(other => @leaves(other) and @joins(id, other))
}

// `sizes` has the number of entries in each piece, largest first.
spec fn Removal.has_sizes(self, sizes: [Int]) -> Bool {
  opaque
  firsts = @survey.entries.keys().filter(id => @is_first(id))
  is_permutation(sizes, firsts.map(id => @size_around(id))) and sizes.sorted((a, b) => a > b)
}

spec fn is_described(critical: CriticalEntry, survey: Survey, forest: Forest) -> Bool {
  survey.entries.get(critical.entry.id) == critical.entry
    and Removal { removed: critical.entry.id, survey, forest }.has_sizes(critical.pieces)
}

// **Weak points are exact.**
pub spec fn are_critical(found: [CriticalEntry], survey: Survey, forest: Forest) -> Bool {
  (every it in found { is_described(it, survey, forest) })
    and found.all_distinct(it => it.entry.id)
    and every removed, _ in survey.entries {
      Removal { removed, survey, forest }.splits_class()
        == any it in found { it.entry.id == removed }
    }
}

// Finds them all in a few passes over the links, where trying each removal would take quadratic
// time.
pub fn find_critical(survey: Survey, forest: Forest) -> List<CriticalEntry> {
  proved require are_spelled(forest.links, survey)
  claim are_critical(result, survey, forest)

  looped = forest.looped_nodes()
  subtree_sizes = count_subtrees(survey, forest, looped)
  class_sizes = count_classes(survey, forest)
  users_of = users_of_entries(survey, forest)

  var critical = List<CriticalEntry>()
  for id, users in users_of {
    invariant every it in critical {
      is_described(it, survey, forest)
        and not _rest.has(it.entry.id)
        and Removal { removed: it.entry.id, survey, forest }.splits_class()
    }

    invariant critical.all_distinct(it => it.entry.id)
    invariant every removed, _ in users_of {
      if not _rest.has(removed) and Removal { removed, survey, forest }.splits_class() {
        any it in critical { it.entry.id == removed }
      }
    }

    onward = class_sizes[forest.root(:entry(id))] - subtree_sizes[:entry(id)]
    proof onward_is_the_rest(Removal { removed: id, survey, forest })
    pieces = count_pieces(id, users, onward, survey, forest, looped, subtree_sizes)
    proof split_has_several_pieces(Removal { removed: id, survey, forest }, pieces)
    if pieces.size > 1 {
      sizes = largest_first(pieces)
      proof sizes_are_the_pieces(Removal { removed: id, survey, forest }, pieces, sizes)
      critical.push(CriticalEntry { entry: survey.entries[id], pieces: sizes })
    }
  }

  prove every removed, _ in survey.entries {
    if not users_of.has(removed) { not Removal { removed, survey, forest }.splits_class() }
  } by {
    unused_entry_splits_nothing(Removal { removed, survey, forest })
  }

  critical.sorted_by(found => found.entry.id)
}

// Returns the size of each piece, under the dead end where its entries' path to the removed one now
// stops, or under none if they didn't lead there. `onward` counts those of the class that aren't in
// its subtree.
fn count_pieces(
  removed: EntryId,
  users: [EntryId],
  onward: Int,
  survey: Survey,
  forest: Forest,
  looped: Set<Node>,
  subtree_sizes: Map<Node, Int>,
) -> Map<Node?, Int> {
  spec removal = Removal { removed, survey, forest }

  proved require removal.is_spelled(), are_users(users, removed, forest), onward == removal.onward()
  proved require every node: Node { looped.has(node) == forest.is_looped(node) }
  proved require are_subtree_sizes(subtree_sizes, survey, forest)
  claim removal.has_pieces(result)

  var pieces = Map<Node?, Int>()
  proof nothing_is_counted_yet(removal)
  for at, user in users {
    invariant every dead_end: Node? {
      (pieces.get(dead_end) else 0) == removal.size_through(users[..at], dead_end)
    }

    prove every dead_end: Node? {
      removal.size_through(users[..at + 1], dead_end)
        == removal.size_through(users[..at], dead_end)
          + if dead_end == removal.dead_end_through(:entry(user)) {
            removal.size_behind(user)
          } else {
            0
          }
    } by {
      user_adds_its_entries(removal, users, at, dead_end)
    }

    // If the entry is on a loop, the entries that its own link leads to come back to it through one
    // of its characters. Otherwise they're a piece by themselves.
    added = if looped.has(:entry(user)) { onward } else { subtree_sizes[:entry(user)] }
    pieces.get_or_insert(dead_end_from(user, survey), 0) += added
  }

  if not looped.has(:entry(removed)) { pieces[none] = onward }
  prove every dead_end: Node? { (pieces.get(dead_end) else 0) == removal.size(dead_end) } by {
    users_cover_the_pieces(removal, users, dead_end)
  }

  pieces.retain((_, size) => size > 0)
  pieces
}

fn largest_first(pieces: Map<Node?, Int>) -> List<Int> {
  claim is_permutation(result, pieces.values()) and result.sorted((a, b) => a > b)

  var sizes = pieces.values()
  sizes.sort_with((a, b) => a > b)
  sizes
}

// Counts each entry's subtree: itself, and those that lead to it without following a link of a
// loop.
fn count_subtrees(survey: Survey, forest: Forest, looped: Set<Node>) -> Map<Node, Int> {
  spec ids = survey.entries.keys()

  proved require are_spelled(forest.links, survey)
  proved require every node: Node { looped.has(node) == forest.is_looped(node) }
  claim are_subtree_sizes(result, survey, forest)

  var subtree_sizes = Map.of(survey.entries.keys(), id => (Node.entry(id), 1))
  order = forest.deepest_first()
  prove every id, _ in survey.entries {
    subtree_size_through([], forest, ids, :entry(id)) == 1
  } by {
    subtree_starts_at_one(forest, ids, id)
  }

  for at, node in order {
    invariant every id, _ in survey.entries {
      subtree_sizes.get(:entry(id)) is some(so_far)
        and so_far == subtree_size_through(order[..at], forest, ids, :entry(id))
    }

    proof subtree_is_ready(order, at, forest, ids)
    prove every id, _ in survey.entries {
      subtree_size_through(order[..at + 1], forest, ids, :entry(id))
        == subtree_size_through(order[..at], forest, ids, :entry(id))
          + if hangs_on(forest, node, :entry(id)) { subtree_size(forest, ids, node) } else { 0 }
    } by {
      subtree_is_passed_on(order, at, forest, ids, :entry(id))
    }

    proof loop_goes_on(forest, node)
    target = forest.links[node]
    if target is :entry(_) and not looped.has(node) { subtree_sizes[target] += subtree_sizes[node] }
  }

  prove every id, _ in survey.entries {
    subtree_size_through(order, forest, ids, :entry(id)) == subtree_size(forest, ids, :entry(id))
  } by {
    subtree_is_complete(order, forest, ids, :entry(id))
  }

  subtree_sizes
}

// Returns the entries that link to each entry, for those that have any.
fn users_of_entries(survey: Survey, forest: Forest) -> Map<EntryId, List<EntryId>> {
  proved require are_spelled(forest.links, survey)
  claim every id, users in result { survey.entries.has(id) and are_users(users, id, forest) }
  claim every _, target in forest.links {
    if target is :entry(id) { result.has(id) }
  }

  var users = Map<EntryId, List<EntryId>>()
  for user, _ in survey.entries {
    invariant every id, found in users { survey.entries.has(id) and found.all_distinct(it => it) }
    invariant every id, found in users {
      every it in found {
        forest.links.get(:entry(it)) == Node.entry(id) and not _rest.has(it)
      }
    }

    invariant every done, _ in survey.entries {
      if not _rest.has(done) and forest.links.get(:entry(done)) is some(:entry(id)) {
        users.get(id) is some(found) and found.has(done)
      }
    }

    if forest.links.get(:entry(user)) is some(:entry(id)) { users.get_or_insert(id, []).push(user) }
  }

  users
}

pub fn effect_of_removal(removed: EntryId, survey: Survey, forest: Forest) -> Effect {
  spec removal = Removal { removed, survey, forest }

  proved require are_spelled(forest.links, survey)
  claim removal.has_effect(result)

  root = forest.root(:entry(removed))
  readings = survey.readings_where(id => forest.root(:entry(id)) == root)
  before = into_classes(readings, forest)

  // They all have one root, and so form one class.
  proof joined_readings_are_one_class(before, readings, removed, forest)

  remaining = readings.filter(reading => reading.entry != removed)

  // Each entry has a reading, so these cover the rest of the class.
  prove every id, _ in survey.entries { removal.leaves(id) == remaining.any(it => it.entry == id) }

  rest = Forest.new(links_without(removed, remaining, survey, forest))
  prove removal.has_links(rest.links)
  prove every a in remaining {
    every b in remaining {
      rest.joins(a.entry, b.entry) == removal.joins(a.entry, b.entry)
    }
  } by {
    roots_match_chains(removal, rest, a.entry, b.entry)
  }

  after = into_classes(remaining, rest)
  prove every i in 0..after.size {
    every it in after[i].readings { remaining.has(it) }
  }

  prove is_grouped_by(after, (a, b) => removal.joins(a, b))
  Effect { before, after }
}

fn links_without(
  removed: EntryId,
  remaining: [Reading],
  survey: Survey,
  forest: Forest,
) -> Map<Node, Node> {
  spec removal = Removal { removed, survey, forest }

  proved require are_spelled(forest.links, survey), every it in remaining { it.entry != removed }
  claim every node, target in result { removal.target(node) == target }
  claim every it in remaining {
    result.get(:entry(it.entry)) == removal.target(:entry(it.entry))
  }

  var links = Map<Node, Node>()
  for reading in remaining {
    target = forest.links.get(:entry(reading.entry)) else continue
    if target != :entry(removed) {
      links[:entry(reading.entry)] = target
    } else if dead_end_from(reading.entry, survey) is :unlisted(speller) {
      links[:entry(reading.entry)] = :unlisted(speller)
    }
  }

  links
}

// Returns where following links from `user` stops, once the entry that it links to is removed. If
// its speller has several other readings, it could mean any of them, and so `user` has no link.
fn dead_end_from(user: EntryId, survey: Survey) -> Node {
  speller = survey.entries[user].speller(survey.part) else panic("a linked entry has a speller")
  if survey.readings[speller].size > 2 { :entry(user) } else { :unlisted(speller) }
}
