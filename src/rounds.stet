// Works out which doubts need no guess, since all of their candidates are in one class.

part proofs/merges

import ./dictionary { EntryId }
import ./doubts { Doubt }
import ./forest { Forest, Node, groups_keep_a_label }
import ./merging { Merging }
import ./survey { Survey }

// The doubts of a forest, and the round in which each gets a proposal. The claims are stated in its
// terms, which only look at whole forests, and share none of the merging below.
pub spec data Schedule { forest: Forest, doubts: [Doubt], held: Set<EntryId>, rounds: [Int?] }

// The doubt at this position has had its proposal, once `done` rounds are over.
pub spec fn Schedule.is_proposed_by(self, at: Int, done: Int) -> Bool {
  @rounds.get(at) is some(some(round)) and round <= done
}

// `after` has the forest's links, and one to any candidate from each doubt of those rounds.
pub spec fn Schedule.is_followed(self, done: Int, after: Forest) -> Bool {
  (every node, target in @forest.links { after.links.get(node) == target })
    and every at in 0..@doubts.size {
      if @is_proposed_by(at, done) { @doubts[at].is_linked_in(after) }
    }
}

// It has those links, and no others.
pub spec fn Schedule.leads_to(self, done: Int, after: Forest) -> Bool {
  @is_followed(done, after) and every node, _ in after.links {
    @forest.links.has(node) or any at in 0..@doubts.size {
      @is_proposed_by(at, done) and node == :entry(@doubts[at].entry.id)
    }
  }
}

// A doubt that was proposed is then in the class of all its candidates. Of the others, the next
// round has just those that aren't held and whose candidates are in one class.
pub spec fn Schedule.is_right_in(self, done: Int, after: Forest) -> Bool {
  every at in 0..@doubts.size {
    if @is_proposed_by(at, done) {
      every candidate in @doubts[at].candidates { after.joins(@doubts[at].entry.id, candidate) }
    } else {
      @is_proposed_by(at, done + 1)
        == (@doubts[at].is_settled_in(after) and not @held.has(@doubts[at].entry.id))
    }
  }
}

pub spec fn Schedule.is_right_after(self, done: Int) -> Bool {
  opaque
  every after: Forest {
    if @leads_to(done, after) { @is_right_in(done, after) }
  }
}

// Returns the round in which each doubt gets a proposal, or none for one that stays open.
pub fn find_rounds(
  doubts: [Doubt],
  held: Set<EntryId>,
  survey: Survey,
  forest: Forest,
) -> List<Int?> {
  claim result.size == doubts.size
  claim every it in result {
    if it is some(round) { round >= 1 }
  }

  claim every at in 0..doubts.size {
    if held.has(doubts[at].entry.id) { result[at] is none }
  }

  claim every done: Int {
    if done >= 0 {
      Schedule { forest, doubts, held, rounds: result }.is_right_after(done)
    }
  }

  var classes = Merging(survey, forest)
  var rounds: List<Int?> = List.filled(doubts.size, none)

  // How many of each doubt's candidates are known to be in the class of its first. Classes only
  // merge, so a round never has to look at those again.
  var joined: List<Size> = List.filled(doubts.size, 0)
  var done = 0
  proof tracking_starts(Schedule { forest, doubts, held, rounds }, classes)
  loop {
    spec before = Schedule { forest, doubts, held, rounds }

    // The classes are those that the rounds so far would give.
    invariant before.is_tracked(done, classes)

    // A later round can't make an earlier one wrong.
    invariant every earlier in 0..done { before.is_right_after(earlier) }

    ready = find_ready(doubts, held, rounds, edit joined, edit classes)
    if ready.is_empty() {
      prove every later: Int {
        if later >= done { before.is_right_after(later) }
      } by {
        nothing_follows(before, done, later, classes)
      }

      return rounds
    }

    // These links come last, since a round only sees those of the earlier rounds.
    spec seen = classes
    make_round(done + 1, ready, doubts, edit rounds, edit classes)
    proof round_is_added(
      before,
      Schedule { forest, doubts, held, rounds },
      done,
      ready,
      seen,
      classes,
    )
    done += 1
  }
}

// Returns the positions of the remaining doubts that aren't held and have candidates, all in one
// class.
fn find_ready(
  doubts: [Doubt],
  held: Set<EntryId>,
  rounds: [Int?],
  edit joined: [Size],
  edit classes: Merging,
) -> List<Size> {
  proved require rounds.size == doubts.size, are_joined(joined, doubts, classes)
  claim are_joined(joined, doubts, classes)
  claim every node: Node { classes.label(node) == (old classes).label(node) }
  claim are_ready(result, doubts, held, rounds, classes)

  spec start = classes
  var ready = List<Size>()
  for at, doubt in doubts {
    invariant every node: Node { classes.label(node) == start.label(node) }
    invariant are_ready(ready, doubts[..at], held, rounds[..at], start)

    if rounds[at] is not none or doubt.candidates.is_empty() { continue }
    joined[at] = count_joined(doubt.candidates, joined[at], edit classes)

    // The holds are looked at last, so that a doubt that's still waiting costs no lookup.
    if joined[at] == doubt.candidates.size and not held.has(doubt.entry.id) { ready.push(at) }
  }

  ready
}

// Counts the entries as far as they're in the class of the first, given that `known` of them are.
fn count_joined(ids: [EntryId], known: Size, edit classes: Merging) -> Size {
  proved require start_together(ids, known, classes)
  claim every node: Node { classes.label(node) == (old classes).label(node) }
  claim start_together(ids, result, classes)
  claim result == ids.size or classes.label(:entry(ids[result])) != classes.label(:entry(ids[0]))

  class = classes.class_of(ids[0])
  var count = known
  while count < ids.size and classes.class_of(ids[count]) == class { count += 1 }

  count
}

fn make_round(
  round: Int,
  ready: [Size],
  doubts: [Doubt],
  edit rounds: [Int?],
  edit classes: Merging,
) {
  proved require every at in ready { at < doubts.size and doubts[at].candidates.size > 0 }
  claim every at in 0..rounds.size {
    rounds[at] == if ready.has(at) { some(round) } else { (old rounds)[at] }
  }

  claim has_links(classes, old classes, ready, doubts)

  for count, at in ready {
    invariant every other in 0..rounds.size {
      rounds[other] == if ready[..count].has(other) { some(round) } else { (old rounds)[other] }
    }

    invariant has_links(classes, old classes, ready[..count], doubts)

    rounds[at] = round
    classes.merge(doubts[at].entry.id, doubts[at].candidates[0])
  }
}
