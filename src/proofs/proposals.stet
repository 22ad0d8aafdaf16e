// Shows that the advice says what the rounds found, and what making its proposals does.

part of advice

proof fn each_doubt_is_listed(
  advice: Advice,
  doubts: [Doubt],
  rounds: [Int?],
  evidence: Evidence,
  rhymes: [Rhyme],
) {
  require are_proposals(advice.proposals, doubts, rounds), are_open(advice.open, doubts, rounds)
  require every doubt in doubts { doubt.is_exact(evidence, rhymes) }
  require doubts.all_distinct(doubt => doubt.entry.id)
  require every id, _ in evidence.survey.entries {
    if speller_in_doubt(id, evidence) is not none {
      any doubt in doubts { doubt.entry.id == id }
    }
  }

  claim advice.lists_the_doubts(evidence, rhymes)
}

proof fn rounds_are_listed(advice: Advice, schedule: Schedule, held: [EntryId]) {
  require every id: EntryId { schedule.held.has(id) == held.has(id) }
  require every proposal in advice.proposals { not held.has(proposal.doubt.entry.id) }
  require are_proposals(advice.proposals, schedule.doubts, schedule.rounds)
  require are_open(advice.open, schedule.doubts, schedule.rounds)
  require advice.proposals.sorted((a, b) => a.round < b.round)
  require every it in schedule.rounds {
    if it is some(round) { round >= 1 }
  }

  require every done: Int {
    if done >= 0 { schedule.is_right_after(done) }
  }

  claim advice.has_right_rounds(schedule.forest, held)
}

pub proof fn choices_fit(advice: Advice, choices: [Choice], evidence: Evidence, rhymes: [Rhyme]) {
  require advice.lists_the_doubts(evidence, rhymes), advice.allows(choices)
  claim every choice in choices { choice.fits(evidence.survey) }
}

// Making the choices gives each proposed entry one of its candidates, and is about no other entry.
proof fn choices_are_made(
  advice: Advice,
  choices: [Choice],
  before: Evidence,
  after: Evidence,
  rhymes: [Rhyme],
  id: EntryId,
) {
  require advice.lists_the_doubts(before, rhymes), advice.allows(choices)
  require identical(after.survey, before.survey),
    has_choices_added(after.choices, before.choices, choices)
  claim every speller: Text {
    after.choices.get((speller, none)) == before.choices.get((speller, none))
  }

  claim every speller: Text {
    if not advice.is_proposed(id) {
      after.choices.get((speller, id)) == before.choices.get((speller, id))
    }
  }

  claim every it in advice.proposals {
    if it.doubt.entry.id == id {
      after.choices.get((it.doubt.speller, id)) is some(reading)
        and it.doubt.candidates.has(reading)
    }
  }
}

pub proof fn links_are_made(
  advice: Advice,
  choices: [Choice],
  before: Evidence,
  after: Evidence,
  rhymes: [Rhyme],
  old_forest: Forest,
  new_forest: Forest,
) {
  require advice.lists_the_doubts(before, rhymes), advice.allows(choices)
  require identical(after.survey, before.survey),
    has_choices_added(after.choices, before.choices, choices)
  require are_targets(old_forest.links, before), are_targets(new_forest.links, after)
  claim advice.finally_leads_to(old_forest, new_forest)
  claim every id, _ in before.survey.entries {
    speller_in_doubt(id, after)
      == if advice.is_proposed(id) { none } else { speller_in_doubt(id, before) }
  } by {
    choices_are_made(advice, choices, before, after, rhymes, id)
  }

  prove every id, _ in before.survey.entries {
    if not advice.is_proposed(id) {
      new_forest.links.get(:entry(id)) == old_forest.links.get(:entry(id))
    }
  } by {
    choices_are_made(advice, choices, before, after, rhymes, id)
  }

  prove every it in advice.proposals {
    it.doubt.is_linked_in(new_forest) and not old_forest.links.has(:entry(it.doubt.entry.id))
  } by {
    doubt_is_gathered(it.doubt, before, rhymes)
    doubt_has_no_link(it.doubt.entry.id, before, old_forest.links)
    choices_are_made(advice, choices, before, after, rhymes, it.doubt.entry.id)
  }
}

// The second forest joins each proposed entry to all of its candidates, so it follows every link of
// the first.
pub proof fn any_candidates_join_as_much(
  advice: Advice,
  held: [EntryId],
  before: Forest,
  first: Forest,
  second: Forest,
) {
  require advice.has_right_rounds(before, held),
    advice.finally_leads_to(before, first),
    advice.finally_leads_to(before, second)
  claim every a: EntryId {
    every b: EntryId {
      if first.joins(a, b) { second.joins(a, b) }
    }
  }

  prove advice.is_right_in(Int.max_value(), second, held)

  groups_keep_a_label(first, node => second.root(node))
}

proof fn first_is_settled(advice: Advice, held: [EntryId], forest: Forest) {
  require advice.has_right_rounds(forest, held), advice.proposals.size > 0
  claim advice.proposals[0].doubt.is_settled_in(forest)

  prove advice.leads_to(advice.proposals[0].round - 1, forest, forest)
}

proof fn settled_is_not_open(
  advice: Advice,
  settled: Doubt,
  before: Evidence,
  after: Evidence,
  rhymes: [Rhyme],
  held: [EntryId],
  forest: Forest,
) {
  require settled.is_exact(after, rhymes),
    settled.is_settled_in(forest),
    not held.has(settled.entry.id),
    identical(after.survey, before.survey)
  require every it in advice.open {
    every doubt in it.doubts {
      doubt.is_exact(before, rhymes)
        and (held.has(doubt.entry.id) or not doubt.is_settled_in(forest))
    }
  }

  claim every it in advice.open {
    every doubt in it.doubts { doubt.entry.id != settled.entry.id }
  } by {
    settled_doubt_stays(settled, doubt, after, before, rhymes, forest)
  }
}

pub proof fn nothing_is_left(
  advice: Advice,
  again: Advice,
  before: Evidence,
  after: Evidence,
  rhymes: [Rhyme],
  held: [EntryId],
  old_forest: Forest,
  new_forest: Forest,
) {
  require advice.lists_the_doubts(before, rhymes), advice.has_right_rounds(old_forest, held)
  require again.lists_the_doubts(after, rhymes), again.has_right_rounds(new_forest, held)
  require every proposal in again.proposals { not held.has(proposal.doubt.entry.id) }
  require identical(after.survey, before.survey), advice.finally_leads_to(old_forest, new_forest)
  require every id, _ in before.survey.entries {
    speller_in_doubt(id, after)
      == if advice.is_proposed(id) { none } else { speller_in_doubt(id, before) }
  }

  claim again.proposals.size == 0
  claim every id: EntryId { again.is_open(id) == advice.is_open(id) }

  // The first new proposal would be for a doubt that was left open with these very classes.
  if again.proposals.size > 0 {
    first = again.proposals[0].doubt
    first_is_settled(again, held, new_forest)
    doubt_is_gathered(first, after, rhymes)
    prove advice.is_right_in(Int.max_value(), new_forest, held)
    settled_is_not_open(advice, first, before, after, rhymes, held, new_forest)
  }

  prove every it in advice.open {
    every doubt in it.doubts { again.is_open(doubt.entry.id) }
  } by {
    doubt_is_gathered(doubt, before, rhymes)
  }

  prove every it in again.open {
    every doubt in it.doubts { advice.is_open(doubt.entry.id) }
  } by {
    doubt_is_gathered(doubt, after, rhymes)
  }
}
