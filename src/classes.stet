// Lists the readings that a forest puts together, and compares one forest's classes with another's.

import ./dictionary { EntryId }
import ./forest { Forest, Node }
import ./survey { Reading, Survey }

// Readings that spellings connect, in order of their entries' ids. Two classes may still sound the
// same.
pub data Class { readings: List<Reading> }

// The classes that a change would do away with, and those that their readings would form instead.
// Both are empty if every class would stay as it is.
pub data Effect { before: List<Class>, after: List<Class> }

pub fn into_classes(readings: [Reading], forest: Forest) -> List<Class> {
  proved require readings.all_distinct(reading => reading)
  claim lists_once(result, reading => readings.has(reading))
  claim is_grouped_by(result, (a, b) => forest.joins(a, b))

  by_root = readings.group_by(reading => forest.root(:entry(reading.entry)))
  by_root.values().map(members => Class { readings: members })
}

// The classes have all the wanted readings and no others. No class is empty, or repeats a reading.
pub spec fn lists_once(classes: [Class], is_wanted: fn(Reading) -> Bool) -> Bool {
  (every reading: Reading {
    is_wanted(reading) == any class in classes { class.readings.has(reading) }
  })
    and every class in classes {
      class.readings.size > 0 and class.readings.all_distinct(reading => reading)
    }
}

// Each reading is listed with all those whose entries are joined to its own, and with no others.
pub spec fn is_grouped_by(classes: [Class], are_joined: fn(EntryId, EntryId) -> Bool) -> Bool {
  every i in 0..classes.size {
    every j in 0..classes.size {
      every a in classes[i].readings {
        every b in classes[j].readings { (i == j) == are_joined(a.entry, b.entry) }
      }
    }
  }
}

pub fn compare(before: Forest, after: Forest, survey: Survey) -> Effect {
  // The entries that have the same pair of roots stay together.
  blocks = survey.entries.keys().group_by(id => (before.root(:entry(id)), after.root(:entry(id))))
  var blocks_before = Map<Node, Int>(), blocks_after = Map<Node, Int>()
  for (old_root, new_root), _ in blocks {
    blocks_before.increment(old_root)
    blocks_after.increment(new_root)
  }

  // A class is unchanged if it's a single block, both before and after.
  var affected = Set<EntryId>()
  for (old_root, new_root), ids in blocks {
    if blocks_before[old_root] > 1 or blocks_after[new_root] > 1 { affected.extend(ids) }
  }

  readings = survey.readings_where(id => affected.has(id))
  Effect { before: into_classes(readings, before), after: into_classes(readings, after) }
}
