// What would become of a class without one of its entries. The entries that were spelled with one
// of its characters then share an unlisted speller, so they stay together, but lose the rest.

part proofs/pieces, proofs/weights

import ./classes { Effect, into_classes, is_grouped_by, lists_once }
import ./dictionary { Entry, EntryId }
import ./forest { Forest, Node, loop_goes_on }
import ./links { are_spelled, is_listed, speller_at }
import ./survey { Reading, Survey }

// An entry without which the other entries of its class would fall into several classes.
pub data CriticalEntry {
  entry: Entry,
  // How many entries each of those classes would have, largest first.
  pieces: List<Int>,
}

// A grouping with one entry taken out. The claims are stated in its terms, which only follow links,
// and share none of the counting below.
pub spec data Removal { removed: EntryId, survey: Survey, forest: Forest }

// The entry is one of the others in the removed entry's class.
pub spec fn Removal.leaves(self, id: EntryId) -> Bool {
  @survey.entries.has(id) and id != @removed and @forest.joins(id, @removed)
}

// Returns where a node's link leads now. The removed entry's characters have become unlisted.
spec fn Removal.target(self, node: Node) -> Node? {
  if node == :entry(@removed) { return none }
  target = try @forest.links.get(node)
  if target == :entry(@removed) { :unlisted(try speller_at(node, @survey)) } else { target }
}

spec fn Removal.follow(self, node: Node, steps: Int) -> Node {
  decreases steps

  if steps <= 0 { node } else { @follow(@target(node) else node, steps - 1) }
}

spec data Steps { first: Int, second: Int }

// The two entries still have a chain: following spellers from each leads to the same place.
pub spec fn Removal.joins(self, first: EntryId, second: EntryId) -> Bool {
  opaque
  any steps: Steps {
    @follow(:entry(first), steps.first) == @follow(:entry(second), steps.second)
  }
}

// The effect has the entry's whole class, and then the rest of it, divided as the chains allow.
pub spec fn Removal.has_effect(self, effect: Effect) -> Bool {
  lists_once(effect.before, it => @survey.has_reading(it) and @forest.joins(it.entry, @removed))
    and is_grouped_by(effect.before, (_, _) => true)
    and lists_once(effect.after, it => @survey.has_reading(it) and @leaves(it.entry))
    and is_grouped_by(effect.after, (a, b) => @joins(a, b))
}

// Finds them all in a few passes over the links, where trying each removal would take quadratic
// time.
pub fn find_critical(survey: Survey, forest: Forest) -> List<CriticalEntry> {
  proved require are_spelled(forest.links, survey)

  looped = forest.looped_nodes()
  weights = weigh(survey, forest, looped)
  var class_sizes = Map<Node, Int>()
  for id, _ in survey.entries { class_sizes.increment(forest.root(:entry(id))) }

  var critical = List<CriticalEntry>()
  for id, users in users_of_entries(survey, forest) {
    node = Node.entry(id)
    onward = class_sizes[forest.root(node)] - weights[node]

    // If the entry is on a loop, the entries that its own link leads to come back to it through one
    // of its characters. Otherwise they're a piece by themselves.
    var by_speller = Map<Text, Int>()
    for user in users {
      weight = if looped.has(:entry(user)) { onward } else { weights[:entry(user)] }
      by_speller.get_or_insert(linking_speller(user, survey), 0) += weight
    }

    var pieces = by_speller.values()
    if not looped.has(node) { pieces.push(onward) }
    pieces.retain(size => size > 0)
    if pieces.size > 1 {
      critical.push(CriticalEntry { entry: survey.entries[id], pieces: pieces.sorted().reversed() })
    }
  }

  critical.sorted_by(found => found.entry.id)
}

// Counts the entries that lead to each entry without following a link of a loop, including itself.
fn weigh(survey: Survey, forest: Forest, looped: Set<Node>) -> Map<Node, Int> {
  spec ids = survey.entries.keys()

  proved require are_spelled(forest.links, survey)
  proved require every node: Node { looped.has(node) == forest.is_looped(node) }
  claim every id, _ in survey.entries {
    result.get(:entry(id)) is some(found) and found == weight(forest, ids, :entry(id))
  }

  var weights = Map.of(survey.entries.keys(), id => (Node.entry(id), 1))
  order = forest.deepest_first()
  prove every id, _ in survey.entries { weight_through([], forest, ids, :entry(id)) == 1 } by {
    weight_starts_at_one(forest, ids, id)
  }

  for at, node in order {
    invariant every id, _ in survey.entries {
      weights.get(:entry(id)) is some(so_far)
        and so_far == weight_through(order[..at], forest, ids, :entry(id))
    }

    proof weight_is_ready(order, at, forest, ids)
    prove every id, _ in survey.entries {
      weight_through(order[..at + 1], forest, ids, :entry(id))
        == weight_through(order[..at], forest, ids, :entry(id))
          + if hangs_on(forest, node, :entry(id)) { weight(forest, ids, node) } else { 0 }
    } by {
      weight_is_passed_on(order, at, forest, ids, :entry(id))
    }

    proof loop_goes_on(forest, node)
    target = forest.links[node]
    if target is :entry(_) and not looped.has(node) { weights[target] += weights[node] }
  }

  prove every id, _ in survey.entries {
    weight_through(order, forest, ids, :entry(id)) == weight(forest, ids, :entry(id))
  } by {
    weight_is_complete(order, forest, ids, :entry(id))
  }

  weights
}

// Returns the entries that link to each entry, for those that have any.
fn users_of_entries(survey: Survey, forest: Forest) -> Map<EntryId, List<EntryId>> {
  var users = Map<EntryId, List<EntryId>>()
  for user, _ in survey.entries {
    if forest.links.get(:entry(user)) is some(:entry(id)) { users.get_or_insert(id, []).push(user) }
  }

  users
}

pub fn effect_of_removal(removed: EntryId, survey: Survey, forest: Forest) -> Effect {
  spec removal = Removal { removed, survey, forest }

  proved require are_spelled(forest.links, survey)
  claim removal.has_effect(result)

  root = forest.root(:entry(removed))
  readings = survey.readings_where(id => forest.root(:entry(id)) == root)
  remaining = readings.filter(reading => reading.entry != removed)
  prove every id, _ in survey.entries { removal.leaves(id) == remaining.any(it => it.entry == id) }

  rest = Forest.new(links_without(removed, remaining, survey, forest))
  prove removal.has_links(rest.links)
  prove every a in remaining {
    every b in remaining {
      rest.joins(a.entry, b.entry) == removal.joins(a.entry, b.entry)
    }
  } by {
    roots_match_chains(removal, rest, a.entry, b.entry)
  }

  after = into_classes(remaining, rest)
  prove every i in 0..after.size {
    every it in after[i].readings { remaining.has(it) }
  }

  prove is_grouped_by(after, (a, b) => removal.joins(a, b))
  Effect { before: into_classes(readings, forest), after }
}

fn links_without(
  removed: EntryId,
  remaining: [Reading],
  survey: Survey,
  forest: Forest,
) -> Map<Node, Node> {
  spec removal = Removal { removed, survey, forest }

  proved require are_spelled(forest.links, survey), every it in remaining { it.entry != removed }
  claim every node, target in result { removal.target(node) == target }
  claim every it in remaining {
    result.get(:entry(it.entry)) == removal.target(:entry(it.entry))
  }

  var links = Map<Node, Node>()
  for reading in remaining {
    target = forest.links.get(:entry(reading.entry)) else continue
    links[:entry(reading.entry)] = if target == :entry(removed) {
      :unlisted(linking_speller(reading.entry, survey))
    } else {
      target
    }
  }

  links
}

fn linking_speller(id: EntryId, survey: Survey) -> Str {
  survey.entries[id].speller(survey.part) else panic("an entry with a link has a speller")
}
