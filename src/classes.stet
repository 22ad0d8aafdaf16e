// Lists the readings that a forest puts together, and compares one forest's classes with another's.

import ./dictionary { EntryId }
import ./forest { Forest, Node }
import ./survey { Reading, Survey }

// Readings that spellings connect, in order of their entries' ids. Two classes may still sound the
// same.
pub data Class { readings: List<Reading> }

// The classes that a change would do away with, and those that their readings would form instead.
// Both are empty if every class would stay as it is.
pub data Effect { before: List<Class>, after: List<Class> }

pub fn into_classes(readings: [Reading], forest: Forest) -> List<Class> {
  proved require readings.all_distinct(reading => reading)
  claim lists_once(result, reading => readings.has(reading))
  claim is_grouped_by(result, (a, b) => forest.joins(a, b))

  by_root = readings.group_by(reading => forest.root(:entry(reading.entry)))
  by_root.values().map(members => Class { readings: members })
}

// The classes have all the wanted readings and no others. No class is empty, or repeats a reading.
pub spec fn lists_once(classes: [Class], is_wanted: fn(Reading) -> Bool) -> Bool {
  (every reading: Reading {
    is_wanted(reading) == any class in classes { class.readings.has(reading) }
  })
    and every class in classes {
      class.readings.size > 0 and class.readings.all_distinct(reading => reading)
    }
}

// Each reading is listed with all those whose entries are joined to its own, and with no others.
pub spec fn is_grouped_by(classes: [Class], are_joined: fn(EntryId, EntryId) -> Bool) -> Bool {
  every i in 0..classes.size {
    every j in 0..classes.size {
      every a in classes[i].readings {
        every b in classes[j].readings { (i == j) == are_joined(a.entry, b.entry) }
      }
    }
  }
}

// Counts the entries that have each root.
pub fn count_classes(survey: Survey, forest: Forest) -> Map<Node, Int> {
  claim every root: Node {
    (result.get(root) else 0) == survey.entries.keys().count(id => forest.root(:entry(id)) == root)
  }

  var sizes = Map<Node, Int>()
  ids = survey.entries.keys()
  for at, id in ids {
    invariant every root: Node {
      (sizes.get(root) else 0) == ids[..at].count(done => forest.root(:entry(done)) == root)
    }

    sizes.increment(forest.root(:entry(id)))
  }

  sizes
}

// The entry's class gains or loses a member.
spec fn is_regrouped(id: EntryId, before: Forest, after: Forest, survey: Survey) -> Bool {
  any other, _ in survey.entries { before.joins(id, other) != after.joins(id, other) }
}

spec fn is_affected(reading: Reading, before: Forest, after: Forest, survey: Survey) -> Bool {
  survey.has_reading(reading) and is_regrouped(reading.entry, before, after, survey)
}

// **No surprises.** The effect has each class that differs, whole, and no class that doesn't.
pub spec fn Effect.is_difference(self, before: Forest, after: Forest, survey: Survey) -> Bool {
  lists_once(@before, reading => is_affected(reading, before, after, survey))
    and lists_once(@after, reading => is_affected(reading, before, after, survey))
    and is_grouped_by(@before, (a, b) => before.joins(a, b))
    and is_grouped_by(@after, (a, b) => after.joins(a, b))
}

pub fn compare(before: Forest, after: Forest, survey: Survey) -> Effect {
  claim result.is_difference(before, after, survey)

  affected = regrouped_entries(before, after, survey)
  readings = survey.readings_where(id => affected.has(id))
  Effect { before: into_classes(readings, before), after: into_classes(readings, after) }
}

// An entry's root before a change, and its root after.
type Roots = (Node, Node)

fn regrouped_entries(before: Forest, after: Forest, survey: Survey) -> Set<EntryId> {
  claim every id, _ in survey.entries { result.has(id) == is_regrouped(id, before, after, survey) }

  // The entries that have the same pair of roots stay together.
  blocks = survey.entries.keys().group_by(id => roots_of(id, before, after))
  pairs = blocks.keys()
  prove every id, _ in survey.entries {
    is_regrouped(id, before, after, survey) == shares_one_root(roots_of(id, before, after), pairs)
  } by {
    regrouped_by_blocks(id, pairs, before, after, survey)
  }

  var affected = Set<EntryId>()
  changed = changed_blocks(pairs)
  for at, pair in changed {
    invariant every id, _ in survey.entries {
      affected.has(id) == changed[..at].has(roots_of(id, before, after))
    }

    affected.extend(blocks[pair])
  }

  affected
}

fn roots_of(id: EntryId, before: Forest, after: Forest) -> Roots {
  (before.root(:entry(id)), after.root(:entry(id)))
}

spec fn shares_one_root(pair: Roots, pairs: [Roots]) -> Bool {
  any other in pairs { (other.0 == pair.0) != (other.1 == pair.1) }
}

proof fn regrouped_by_blocks(
  id: EntryId,
  pairs: [Roots],
  before: Forest,
  after: Forest,
  survey: Survey,
) {
  require every other, _ in survey.entries { pairs.has(roots_of(other, before, after)) }
  require every pair in pairs {
    any other, _ in survey.entries { roots_of(other, before, after) == pair }
  }

  claim is_regrouped(id, before, after, survey)
    == shares_one_root(roots_of(id, before, after), pairs)
}

// A class is unchanged if it's a single block, both before and after.
fn changed_blocks(pairs: [Roots]) -> List<Roots> {
  proved require pairs.all_distinct(pair => pair)
  claim every pair in pairs { result.has(pair) == shares_one_root(pair, pairs) }

  var blocks_before = Map<Node, Int>(), blocks_after = Map<Node, Int>()
  for at, (old_root, new_root) in pairs {
    invariant every root: Node {
      (blocks_before.get(root) else 0) == pairs[..at].count(pair => pair.0 == root)
    }

    invariant every root: Node {
      (blocks_after.get(root) else 0) == pairs[..at].count(pair => pair.1 == root)
    }

    blocks_before.increment(old_root)
    blocks_after.increment(new_root)
  }

  prove every pair in pairs {
    (blocks_before[pair.0] > 1 or blocks_after[pair.1] > 1) == shares_one_root(pair, pairs)
  } by {
    has_another(pairs, pair, other => other.0 == pair.0)
    has_another(pairs, pair, other => other.1 == pair.1)
  }

  pairs.filter(((old_root, new_root)) => blocks_before[old_root] > 1 or blocks_after[new_root] > 1)
}

proof fn has_another(pairs: [Roots], pair: Roots, is_counted: fn(Roots) -> Bool) {
  require pairs.all_distinct(other => other), pairs.has(pair), is_counted(pair)
  claim (pairs.count(is_counted) > 1) == any other in pairs { other != pair and is_counted(other) }
}
