// Shows that the merged classes are those of any forest with the proposals made, round by round.

part of rounds

// The first `count` entries are in one class.
spec fn start_together(ids: [EntryId], count: Int, classes: Merging) -> Bool {
  count <= ids.size and every at in 0..count { classes.joins(ids[0], ids[at]) }
}

spec fn are_joined(joined: [Size], doubts: [Doubt], classes: Merging) -> Bool {
  joined.size == doubts.size
    and every at in 0..doubts.size { start_together(doubts[at].candidates, joined[at], classes) }
}

spec fn is_ready(doubt: Doubt, classes: Merging) -> Bool {
  doubt.candidates.size > 0 and start_together(doubt.candidates, doubt.candidates.size, classes)
}

spec fn is_split(doubt: Doubt, classes: Merging) -> Bool {
  doubt.candidates.size == 0 or any candidate in doubt.candidates {
    classes.label(:entry(candidate)) != classes.label(:entry(doubt.candidates[0]))
  }
}

// `has` would need the position to fit in 64 bits.
spec fn lists(positions: [Size], at: Int) -> Bool {
  any position in positions { position == at }
}

spec fn are_ready(
  ready: [Size],
  doubts: [Doubt],
  held: Set<EntryId>,
  rounds: [Int?],
  classes: Merging,
) -> Bool {
  rounds.size == doubts.size
    and (every at in ready {
      at < doubts.size
        and rounds[at] is none
        and is_ready(doubts[at], classes)
        and not held.has(doubts[at].entry.id)
    })
    and every at in 0..doubts.size {
      if rounds[at] is none and not lists(ready, at) {
        is_split(doubts[at], classes) or held.has(doubts[at].entry.id)
      }
    }
}

spec fn joins_first(doubt: Doubt, forest: Forest) -> Bool {
  doubt.candidates.first() is some(first) and forest.joins(doubt.entry.id, first)
}

// The ready doubts have joined their first candidates, and nothing else has changed.
spec fn has_links(classes: Merging, before: Merging, ready: [Size], doubts: [Doubt]) -> Bool {
  classes.keeps(before)
    and (every at in ready {
      doubts.get(at) is some(doubt)
        and doubt.candidates.first() is some(first)
        and classes.joins(doubt.entry.id, first)
    })
    and every other: Forest {
      if before.is_within(other)
          and (every at in ready { doubts.get(at) is some(doubt) and joins_first(doubt, other) }) {
        classes.is_within(other)
      }
    }
}

spec fn Schedule.ends_by(self, done: Int) -> Bool {
  @rounds.size == @doubts.size and every it in @rounds {
    if it is some(round) { 1 <= round <= done }
  }
}

// The classes follow every link that those rounds could make, and join nothing more than any forest
// that makes them.
spec fn Schedule.is_tracked(self, done: Int, classes: Merging) -> Bool {
  opaque
  (every node, target in @forest.links { classes.label(node) == classes.label(target) })
    and (every at in 0..@doubts.size {
      if @is_proposed_by(at, done) {
        every candidate in @doubts[at].candidates { classes.joins(@doubts[at].entry.id, candidate) }
      }
    })
    and every after: Forest {
      if @is_followed(done, after) { classes.is_within(after) }
    }
}

proof fn tracking_starts(schedule: Schedule, classes: Merging) {
  require schedule.ends_by(0), classes.is_within(schedule.forest)
  require every node, target in schedule.forest.links {
    classes.label(node) == classes.label(target)
  }

  claim schedule.is_tracked(0, classes)

  prove every after: Forest {
    if schedule.is_followed(0, after) { classes.is_within(after) }
  } by {
    groups_keep_a_label(schedule.forest, node => after.root(node))
  }
}

// The two schedules have made the same proposals, each after its own number of rounds.
spec fn Schedule.agrees(self, done: Int, other: Schedule, other_done: Int) -> Bool {
  identical(@forest, other.forest)
    and identical(@doubts, other.doubts)
    and identical(@held, other.held)
    and every at in 0..@doubts.size {
      @is_proposed_by(at, done) == other.is_proposed_by(at, other_done)
    }
}

proof fn tracking_carries_over(
  schedule: Schedule,
  done: Int,
  other: Schedule,
  other_done: Int,
  classes: Merging,
) {
  require schedule.is_tracked(done, classes), schedule.agrees(done, other, other_done)
  claim other.is_tracked(other_done, classes)
}

// A round that takes the doubts that are ready in the merged classes is right for every forest.
proof fn round_is_right(schedule: Schedule, done: Int, classes: Merging) {
  require schedule.is_tracked(done, classes)
  require every at in 0..schedule.doubts.size {
    if not schedule.is_proposed_by(at, done) {
      if schedule.is_proposed_by(at, done + 1) {
        is_ready(schedule.doubts[at], classes)
          and not schedule.held.has(schedule.doubts[at].entry.id)
      } else {
        is_split(schedule.doubts[at], classes) or schedule.held.has(schedule.doubts[at].entry.id)
      }
    }
  }

  claim schedule.is_right_after(done)

  prove every after: Forest {
    if schedule.leads_to(done, after) { schedule.is_right_in(done, after) }
  } by {
    // The forest joins what the classes do, and the classes follow each of its links.
    prove classes.is_within(after)
    groups_keep_a_label(after, node => classes.label(node))
  }
}

proof fn nothing_follows(schedule: Schedule, done: Int, later: Int, classes: Merging) {
  require schedule.ends_by(done), later >= done, schedule.is_tracked(done, classes)
  require are_ready([], schedule.doubts, schedule.held, schedule.rounds, classes)
  claim schedule.is_right_after(later)

  round_is_right(schedule, later, classes)
}

proof fn round_stays_right(before: Schedule, schedule: Schedule, done: Int) {
  require before.is_right_after(done),
    before.agrees(done, schedule, done),
    before.agrees(done + 1, schedule, done + 1)
  claim schedule.is_right_after(done)
}

proof fn round_is_added(
  before: Schedule,
  schedule: Schedule,
  done: Int,
  ready: [Size],
  seen: Merging,
  classes: Merging,
) {
  require done >= 0, before.ends_by(done), before.is_tracked(done, seen)
  require every earlier in 0..done { before.is_right_after(earlier) }
  require identical(schedule.forest, before.forest), identical(schedule.doubts, before.doubts)
  require identical(schedule.held, before.held)
  require are_ready(ready, before.doubts, before.held, before.rounds, seen),
    has_links(classes, seen, ready, before.doubts)
  require schedule.rounds.size == before.rounds.size
  require every at in 0..schedule.rounds.size {
    if lists(ready, at) {
      schedule.rounds[at] is some(round) and round == done + 1
    } else {
      schedule.rounds[at] == before.rounds[at]
    }
  }

  claim schedule.is_tracked(done + 1, classes)
  claim every earlier in 0..=done { schedule.is_right_after(earlier) }

  prove every earlier in 0..done { schedule.is_right_after(earlier) } by {
    round_stays_right(before, schedule, earlier)
  }

  tracking_carries_over(before, done, schedule, done, seen)
  round_is_right(schedule, done, seen)
  tracking_goes_on(schedule, done, ready, seen, classes)
}

proof fn tracking_goes_on(
  schedule: Schedule,
  done: Int,
  ready: [Size],
  seen: Merging,
  classes: Merging,
) {
  require schedule.is_tracked(done, seen), has_links(classes, seen, ready, schedule.doubts)
  require every at in ready {
    at < schedule.doubts.size and is_ready(schedule.doubts[at], seen)
  }

  require every at in 0..schedule.doubts.size {
    schedule.is_proposed_by(at, done + 1) == (schedule.is_proposed_by(at, done) or lists(ready, at))
  }

  claim schedule.is_tracked(done + 1, classes)

  prove every after: Forest {
    if schedule.is_followed(done + 1, after) { classes.is_within(after) }
  } by {
    prove schedule.is_followed(done, after)
    prove seen.is_within(after)
    prove every at in ready { joins_first(schedule.doubts[at], after) }
  }
}
