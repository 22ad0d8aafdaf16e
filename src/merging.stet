// A forest's classes, as they'd be with more links. Building a new forest for each link would take
// too long. A link from an entry that had none only ever merges two classes.

import graph { UnionFind }
import ./dictionary { EntryId }
import ./forest { Forest, Node }
import ./survey { Survey }

pub type Merging {
  forest: read Forest,
  // A number for each of the forest's classes, under its root.
  numbers: Map<Node, Size>,
  sets: UnionFind,
}

pub fn Merging.new(survey: Survey, forest: Forest) -> Merging {
  var numbers = Map<Node, Size>()
  for id, _ in survey.entries {
    root = forest.root(:entry(id))
    if not numbers.has(root) { numbers[root] = numbers.size }
  }

  Merging { forest, numbers, sets: UnionFind() }
}

// Returns a number that just the entries of this one's class have, until the next merge.
pub fn Merging.class_of(edit self, id: EntryId) -> Size { @sets.find(@number_of(id)) }

pub fn Merging.merge(edit self, first: EntryId, second: EntryId) {
  _ = @sets.union(@number_of(first), @number_of(second))
}

fn Merging.number_of(self, id: EntryId) -> Size { @numbers[@forest.root(:entry(id))] }
