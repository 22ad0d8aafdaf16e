// A forest's classes, as they'd be with more links. Building a new forest for each link would take
// too long. A link from an entry that had none only ever merges two classes.

import graph { UnionFind }
import ./dictionary { EntryId }
import ./forest { Forest, Node }
import ./survey { Survey }

pub type Merging {
  forest: read Forest,
  // A number for each of the forest's classes, under its root.
  numbers: Map<Node, Size>,
  sets: UnionFind,
}

// What tells the classes apart. It's none for a node that's in no entry's class.
pub spec fn Merging.label(self, node: Node) -> Int? {
  number = try @numbers.get(@forest.root(node))
  @sets.smallest_in_set(number)
}

pub spec fn Merging.joins(self, a: EntryId, b: EntryId) -> Bool {
  @label(:entry(a)) is not none and @label(:entry(a)) == @label(:entry(b))
}

// The other forest joins whatever this does.
pub spec fn Merging.is_within(self, other: Forest) -> Bool {
  every a: EntryId {
    every b: EntryId {
      if @joins(a, b) { other.joins(a, b) }
    }
  }
}

// Whatever was together before still is.
pub spec fn Merging.keeps(self, before: Merging) -> Bool {
  (every node: Node { (@label(node) is none) == (before.label(node) is none) }) and every a: Node {
    every b: Node {
      if before.label(a) == before.label(b) { @label(a) == @label(b) }
    }
  }
}

pub fn Merging.new(survey: Survey, forest: Forest) -> Merging {
  claim result.is_within(forest)
  claim every node, target in forest.links { result.label(node) == result.label(target) }

  var numbers = Map<Node, Size>()
  for id, _ in survey.entries {
    invariant every _, number in numbers { number < numbers.size }
    invariant every a, first in numbers {
      every b, second in numbers { (a == b) == (first == second) }
    }

    root = forest.root(:entry(id))
    if not numbers.has(root) { numbers[root] = numbers.size }
  }

  Merging { forest, numbers, sets: UnionFind() }
}

// Returns a number that just the entries of this one's class have, until the next merge.
pub fn Merging.class_of(edit self, id: EntryId) -> Size {
  claim @label(:entry(id)) == result
  claim every node: Node { @label(node) == (old self).label(node) }

  @sets.find(@number_of(id))
}

pub fn Merging.merge(edit self, first: EntryId, second: EntryId) {
  claim @keeps(old self) and @joins(first, second)
  claim every other: Forest {
    if (old self).is_within(other) and other.joins(first, second) { @is_within(other) }
  }

  _ = @sets.union(@number_of(first), @number_of(second))
}

fn Merging.number_of(self, id: EntryId) -> Size { @numbers[@forest.root(:entry(id))] }
