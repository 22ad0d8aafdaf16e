// Works out which doubts need no guess, since all of their candidates are in one class.

import ./dictionary { EntryId }
import ./doubts { Doubt }
import ./forest { Forest }
import ./merging { Merging }
import ./survey { Survey }

// Returns the round in which each doubt gets a proposal, or none for one that stays open.
pub fn find_rounds(doubts: [Doubt], survey: Survey, forest: Forest) -> List<Int?> {
  claim result.size == doubts.size

  var classes = Merging(survey, forest)
  var rounds: List<Int?> = List.filled(doubts.size, none)

  // How many of each doubt's candidates are known to be in the class of its first. Classes only
  // merge, so a round never has to look at those again.
  var joined: List<Size> = List.filled(doubts.size, 0)
  var round = 1
  loop {
    ready = find_ready(doubts, rounds, edit joined, edit classes)
    if ready.is_empty() { return rounds }

    // These links come last, since a round only sees those of the earlier rounds.
    for at in ready {
      rounds[at] = round
      classes.merge(doubts[at].entry.id, doubts[at].candidates[0])
    }

    round += 1
  }
}

// Returns the positions of the remaining doubts that have candidates, all in one class.
fn find_ready(
  doubts: [Doubt],
  rounds: [Int?],
  edit joined: [Size],
  edit classes: Merging,
) -> List<Size> {
  var ready = List<Size>()
  for at, doubt in doubts {
    if rounds[at] is not none or doubt.candidates.is_empty() { continue }
    joined[at] = count_joined(doubt.candidates, joined[at], edit classes)
    if joined[at] == doubt.candidates.size { ready.push(at) }
  }

  ready
}

// Counts the entries as far as they're in the class of the first, given that `known` of them are.
fn count_joined(ids: [EntryId], known: Size, edit classes: Merging) -> Size {
  class = classes.class_of(ids[0])
  var count = known
  while count < ids.size and classes.class_of(ids[count]) == class { count += 1 }
  count
}
