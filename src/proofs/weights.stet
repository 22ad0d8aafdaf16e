// Shows that adding up the sizes of an open speller's classes gives its weight, whichever
// candidates the proposals name.

part of advice

spec fn sum_of_sizes(doubts: [Doubt], survey: Survey, forest: Forest) -> Int {
  doubts.sum(
    doubt => survey.entries.keys()
      .count(id => forest.root(:entry(id)) == forest.root(:entry(doubt.entry.id)))
  )
}

proof fn sizes_add_up(doubts: [Doubt], survey: Survey, forest: Forest) {
  require doubts.all_distinct(doubt => doubt.entry.id)
  require every doubt in doubts {
    forest.root(:entry(doubt.entry.id)) == :entry(doubt.entry.id)
  }

  claim sum_of_sizes(doubts, survey, forest) == weight_of(doubts, survey, forest)
  decreases doubts.size

  if doubts.last() is some(last) {
    rest = doubts[..doubts.size - 1]
    sizes_add_up(rest, survey, forest)
  }
}

proof fn weight_follows_the_classes(
  doubts: [Doubt],
  survey: Survey,
  first: Forest,
  second: Forest,
) {
  require every a: EntryId {
    every b: EntryId { first.joins(a, b) == second.joins(a, b) }
  }

  claim weight_of(doubts, survey, first) == weight_of(doubts, survey, second)
}

proof fn open_is_ranked(
  advice: Advice,
  before: Evidence,
  after: Evidence,
  rhymes: [Rhyme],
  held: [EntryId],
  old_forest: Forest,
  new_forest: Forest,
) {
  require advice.lists_the_doubts(before, rhymes), advice.has_right_rounds(old_forest, held)
  require every proposal in advice.proposals { proposal.names_the_lowest() }
  require identical(after.survey, before.survey),
    has_choices_added(after.choices, before.choices, advice.choices())
  require are_targets(old_forest.links, before), are_targets(new_forest.links, after)
  require advice.open.sorted((a, b) => a.weight > b.weight)
  require every it in advice.open {
    it.weight == sum_of_sizes(it.doubts, before.survey, new_forest)
  }

  claim advice.is_ranked(before.survey, old_forest)

  links_are_made(advice, advice.choices(), before, after, rhymes, old_forest, new_forest)
  prove every it in advice.open {
    every doubt in it.doubts {
      new_forest.root(:entry(doubt.entry.id)) == :entry(doubt.entry.id)
    }
  } by {
    doubt_is_gathered(doubt, before, rhymes)
    prove advice.is_open(doubt.entry.id)
    doubt_has_no_link(doubt.entry.id, after, new_forest.links)
    dead_end_is_a_root(new_forest, :entry(doubt.entry.id))
  }

  prove every other: Forest {
    every it in advice.open {
      if advice.finally_leads_to(old_forest, other) {
        it.weight == weight_of(it.doubts, before.survey, other)
      }
    }
  } by {
    sizes_add_up(it.doubts, before.survey, new_forest)
    any_candidates_join_as_much(advice, held, old_forest, new_forest, other)
    any_candidates_join_as_much(advice, held, old_forest, other, new_forest)
    weight_follows_the_classes(it.doubts, before.survey, new_forest, other)
  }
}
