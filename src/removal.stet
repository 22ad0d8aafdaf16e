// What would become of a class without one of its entries. The entries that were spelled with one
// of its characters then share an unlisted speller, so they stay together, but lose the rest.

import ./classes { Effect, into_classes }
import ./dictionary { Entry, EntryId }
import ./forest { Forest, Node }
import ./survey { Survey }

// An entry without which the other entries of its class would fall into several classes.
pub data CriticalEntry {
  entry: Entry,
  // How many entries each of those classes would have, largest first.
  pieces: List<Int>,
}

// Finds them all in a few passes over the links, where trying each removal would take quadratic
// time.
pub fn find_critical(survey: Survey, forest: Forest) -> List<CriticalEntry> {
  looped = forest.looped_nodes()
  weights = weigh(survey, forest, looped)
  var class_sizes = Map<Node, Int>()
  for id, _ in survey.entries { class_sizes.increment(forest.root(:entry(id))) }

  var critical = List<CriticalEntry>()
  for id, users in users_of_entries(survey, forest) {
    node = Node.entry(id)
    onward = class_sizes[forest.root(node)] - weights[node]

    // If the entry is on a loop, the entries that its own link leads to come back to it through one
    // of its characters. Otherwise they're a piece by themselves.
    var by_speller = Map<Text, Int>()
    for user in users {
      weight = if looped.has(:entry(user)) { onward } else { weights[:entry(user)] }
      by_speller.get_or_insert(linking_speller(user, survey), 0) += weight
    }

    var pieces = by_speller.values()
    if not looped.has(node) { pieces.push(onward) }
    pieces.retain(size => size > 0)
    if pieces.size > 1 {
      critical.push(CriticalEntry { entry: survey.entries[id], pieces: pieces.sorted().reversed() })
    }
  }

  critical.sorted_by(found => found.entry.id)
}

// Counts the entries that lead to each entry without following a link of a loop, including itself.
fn weigh(survey: Survey, forest: Forest, looped: Set<Node>) -> Map<Node, Int> {
  var weights = Map.of(survey.entries.keys(), id => (Node.entry(id), 1))
  for node in forest.deepest_first() {
    target = forest.links[node]
    if target is :entry(_) and not looped.has(node) { weights[target] += weights[node] }
  }

  weights
}

// Returns the entries that link to each entry, for those that have any.
fn users_of_entries(survey: Survey, forest: Forest) -> Map<EntryId, List<EntryId>> {
  var users = Map<EntryId, List<EntryId>>()
  for user, _ in survey.entries {
    if forest.links.get(:entry(user)) is some(:entry(id)) { users.get_or_insert(id, []).push(user) }
  }

  users
}

pub fn effect_of_removal(removed: EntryId, survey: Survey, forest: Forest) -> Effect {
  root = forest.root(:entry(removed))
  readings = survey.readings_where(id => forest.root(:entry(id)) == root)
  remaining = readings.filter(reading => reading.entry != removed)

  var links = Map<Node, Node>()
  for reading in remaining {
    target = forest.links.get(:entry(reading.entry)) else continue
    links[:entry(reading.entry)] = if target == :entry(removed) {
      :unlisted(linking_speller(reading.entry, survey))
    } else {
      target
    }
  }

  Effect {
    before: into_classes(readings, forest),
    after: into_classes(remaining, Forest.new(links)),
  }
}

fn linking_speller(id: EntryId, survey: Survey) -> Str {
  survey.entries[id].speller(survey.part) else panic("an entry with a link has a speller")
}
