// Groups the readings in a rhyme dictionary by sound, by following their spellings.

import ./src/advice {
  Advice, advise, any_candidates_join_as_much, choices_fit, links_are_made, nothing_is_left,
}
import ./src/chains { Chain, Connection, chain_keeps_the_root, find_connection }
import ./src/classes { Class, Effect, compare, into_classes, is_grouped_by, lists_once }
import ./src/dictionary { Dictionary, Entry, EntryId, Part }
import ./src/doubts { UnresolvedSpeller, find_unresolved }
import ./src/evidence { BadChoice, Choice, Evidence, has_choices_added }
import ./src/forest { Forest, Node }
import ./src/links {
  Link, are_targets, is_attested, link_targets, speller_at, speller_in_doubt, targets_are_spelled,
}
import ./src/removal { CriticalEntry, Removal, are_critical, effect_of_removal, find_critical }
import ./src/rhymes { BadRhyme, Rhyme, are_acceptable }
import ./src/survey {
  BadEntry, Reading, Survey, came_from_database, had_bad_entry, is_illegible, keeps_every_answer,
}

claim never uses Dictionary.readings except [Grouping.gather]

// An id that isn't one of the grouping's entries.
pub data UnknownEntry { id: EntryId }

UnknownEntry is Shown {
  fn text(self) -> Text { "entry {Int(@id)} wasn't gathered" }
}

// The classes of one edition, for either opening sounds or endings. It never changes, and doesn't
// call the database again.
pub type Grouping { evidence: Evidence, forest: Forest }
  claim are_targets(@forest.links, @evidence)

// Groups the readings of `characters`, along with those of every speller that they lead to. The
// database is asked about each character once.
export fn Grouping.gather(edition: Str, part: Part, characters: [Text]) -> Grouping fails BadEntry {
  claim fails == had_bad_entry(part)
  claim if succeeds {
    result.evidence.survey.part == part and result.evidence.choices.is_empty()
  }

  claim before Dictionary.readings(asked_edition, _) { asked_edition == edition }
  claim before Dictionary.readings(_, asked) { Dictionary.readings(character: asked) never called }
  claim if succeeds {
    every character in characters { Dictionary.readings(character: character) called }
  }

  // **Nothing lost,** and nothing made up.
  claim if succeeds {
    keeps_every_answer(result.evidence.survey.entries, result.evidence.survey.readings)
      and came_from_database(result.evidence.survey.readings)
  }

  Grouping.of(Evidence.new(Survey.gather(edition, part, characters)))
}

// Returns the grouping that has these choices as well as this one's. A choice replaces an earlier
// one with the same `speller` and `only_in`.
export fn Grouping.with_choices(self, choices: [Choice]) -> Grouping fails BadChoice {
  claim succeeds == every choice in choices { choice.fits(@evidence.survey) }
  claim if succeeds { identical(result.evidence.survey, @evidence.survey) }
  claim if succeeds {
    has_choices_added(result.evidence.choices, @evidence.choices, choices)
  }

  // **No guessing.** An entry keeps its link, or its lack of one, unless a choice is about it.
  claim if succeeds {
    every id, entry in @evidence.survey.entries {
      result.forest.links.get(:entry(id)) == @forest.links.get(:entry(id))
        or any choice in choices {
          entry.speller(@evidence.survey.part) == choice.speller
            and (choice.only_in is none or choice.only_in == id)
        }
    }
  }

  Grouping.of(@evidence.with_choices(choices))
}

// Returns how the classes would change with these choices, without making them.
export fn Grouping.effect_of(self, choices: [Choice]) -> Effect fails BadChoice {
  claim succeeds == every choice in choices { choice.fits(@evidence.survey) }
  claim if succeeds {
    result.is_difference(@forest, @with_choices(choices).forest, @evidence.survey)
  }

  compare(@forest, @with_choices(choices).forest, @evidence.survey)
}

fn Grouping.of(take evidence: Evidence) -> Grouping {
  Grouping { forest: Forest.new(link_targets(evidence)), evidence }
}

// Returns every class, in order of their first entries.
export fn Grouping.classes(self) -> List<Class> {
  // **Nothing lost.**
  claim lists_once(result, reading => @evidence.survey.has_reading(reading))
  claim is_grouped_by(result, (a, b) => @forest.joins(a, b))

  into_classes(@evidence.survey.all_readings(), @forest)
}

fn Grouping.root(self, id: EntryId) -> Node { @forest.root(:entry(id)) }

// Returns a shortest chain of evidence between two entries, if they're in the same class.
export fn Grouping.connection(self, first: EntryId, second: EntryId) -> Connection
    fails UnknownEntry {
  claim succeeds == (@evidence.survey.entries.has(first) and @evidence.survey.entries.has(second))
  claim if succeeds { (result is :linked(_)) == (@root(first) == @root(second)) }
  claim if succeeds and result is :linked(chain) { chain.connects(first, second, @evidence) }
  claim never panics
  claim terminates

  @check_gathered(first)
  @check_gathered(second)
  find_connection(first, second, @evidence, @forest)
}

// Returns the entries whose removal would split a class, in order of their ids.
export fn Grouping.critical_entries(self) -> List<CriticalEntry> {
  claim are_critical(result, @evidence.survey, @forest)

  // Removing an entry relies on each link having a speller.
  proof targets_are_spelled(@forest.links, @evidence)
  find_critical(@evidence.survey, @forest)
}

// Returns the entry's class, and what would be left of it without the entry. No other spelling
// takes a new meaning, so a removal never resolves a speller.
export fn Grouping.effect_of_removing(self, id: EntryId) -> Effect fails UnknownEntry {
  claim succeeds == @evidence.survey.entries.has(id)
  claim if succeeds { @without(id).has_effect(result) }

  @check_gathered(id)
  proof targets_are_spelled(@forest.links, @evidence)
  effect_of_removal(id, @evidence.survey, @forest)
}

spec fn Grouping.without(self, id: EntryId) -> Removal {
  Removal { removed: id, survey: @evidence.survey, forest: @forest }
}

fn Grouping.check_gathered(self, id: EntryId) fails UnknownEntry {
  if not @evidence.survey.entries.has(id) { fail UnknownEntry { id } }
}

// Returns the entry with this id, if it was gathered.
export fn Grouping.entry(self, id: EntryId) -> Entry? { @evidence.survey.entries.get(id) }

// Returns the doubts' entries by speller, in order of the first entry of each. A doubt is an entry
// whose speller has several readings, and no choice that applies to it.
export fn Grouping.unresolved_spellers(self) -> List<UnresolvedSpeller> {
  claim every unresolved in result { unresolved.is_exact(@evidence) }
  claim every id, _ in @evidence.survey.entries {
    if speller_in_doubt(id, @evidence) is not none {
      any unresolved in result { unresolved.used_in.has(id) }
    }
  }

  find_unresolved(@evidence, @forest)
}

// Returns the choices that follow without a guess, and ranks the doubts that would be left. It
// makes no choice. `rhymes` may cover any of the entries, and only counts for endings.
export fn Grouping.propose(self, rhymes: [Rhyme]) -> Advice fails BadRhyme {
  claim succeeds == are_acceptable(rhymes, @evidence.survey)
  claim if succeeds { result.lists_the_doubts(@evidence, rhymes) }
  claim if succeeds {
    every proposal in result.proposals { proposal.names_the_lowest() }
  }

  claim if succeeds {
    result.has_right_rounds(@forest, []) and result.allows(result.choices())
  }

  claim if succeeds { result.is_ranked(@evidence.survey, @forest) }

  // It's the same as holding nothing, so the lemmas below about `propose_holding` cover this too.
  claim if succeeds {
    @propose_holding(rhymes, []) returns advice and result == advice
  }

  @propose_holding(rhymes, []) catch UnknownEntry(_) { panic("no entry is held") }
}

// Answers as `propose` does, except that a doubt whose entry is in `held` gets no proposal, and is
// listed as open. It fails for a bad rhyme, or else for the first held id that wasn't gathered.
export fn Grouping.propose_holding(self, rhymes: [Rhyme], held: [EntryId]) -> Advice
    fails BadRhyme | UnknownEntry {
  spec unknown = held.first_where(id => not @evidence.survey.entries.has(id))

  claim if not are_acceptable(rhymes, @evidence.survey) {
    fails BadRhyme
  } else if unknown is some(first) {
    fails UnknownEntry { id } and id == first
  } else {
    succeeds
  }

  // **A hold holds.**
  claim if succeeds {
    every id in held {
      not result.is_proposed(id)
        and if speller_in_doubt(id, @evidence) is not none { result.is_open(id) }
    }
  }

  claim if succeeds { result.lists_the_doubts(@evidence, rhymes) }
  claim if succeeds {
    every proposal in result.proposals { proposal.names_the_lowest() }
  }

  claim if succeeds {
    result.has_right_rounds(@forest, held) and result.allows(result.choices())
  }

  claim if succeeds { result.is_ranked(@evidence.survey, @forest) }

  // This comes first, since a bad rhyme is reported before a bad hold.
  advice = advise(@evidence, @forest, rhymes, held)
  for id in held { @check_gathered(id) }

  advice
}

// Returns the characters that the edition has no entry for, whether they were asked for or turned
// up as spellers. They're in no class.
export fn Grouping.unlisted_characters(self) -> List<Text> {
  claim every character: Text {
    result.has(character)
      == (@evidence.survey.readings.get(character) is some(ids) and ids.size == 0)
  }

  @evidence.survey.readings.filter((_, ids) => ids.is_empty()).keys().sorted()
}

// **Nothing lost.** Whatever a spelling links is in one class.
pub proof fn links_are_followed(grouping: Grouping, link: Link) {
  require is_attested(link, grouping.evidence)
  claim grouping.root(link.entry.id) == grouping.forest.root(link.target())
}

// **Damage isn't evidence.** Two entries of one class have a chain, and no link of any chain has a
// mark in its speller.
pub proof fn links_are_legible(grouping: Grouping, link: Link) {
  require is_attested(link, grouping.evidence)
  claim not is_illegible(link.speller)
}

// **Never read as itself.** Unless an entry has a choice for it alone, a speller with several
// readings either links it to another entry, or leaves it a doubt.
pub proof fn entry_is_not_read_as_itself(grouping: Grouping, id: EntryId, speller: Text) {
  require speller_at(:entry(id), grouping.evidence.survey) == speller
  require grouping.evidence.survey.readings.get(speller) is some(readings) and readings.size > 1
  require not grouping.evidence.choices.has((speller, id))
  claim if grouping.forest.links.get(:entry(id)) is some(target) {
    target is :entry(other) and other != id
  } else {
    speller_in_doubt(id, grouping.evidence) == speller
  }
}

// **Unlinked isn't different,** and it isn't an oversight either: if the evidence bears out any
// chain between two entries, they're in one class, and so `connection` finds one.
pub proof fn no_chain_is_missed(grouping: Grouping, chain: Chain, first: EntryId, second: EntryId) {
  require chain.connects(first, second, grouping.evidence)
  claim grouping.root(first) == grouping.root(second)

  chain_keeps_the_root(chain, first, second, grouping.evidence, grouping.forest)
}

// `after` is what `with_choices` returns, as its claims describe it.
spec fn Grouping.becomes(self, after: Grouping, choices: [Choice]) -> Bool {
  identical(after.evidence.survey, @evidence.survey)
    and has_choices_added(after.evidence.choices, @evidence.choices, choices)
}

// **A proposal is never a guess.** Making them all gives the same classes whichever of its
// candidates each had named.
pub proof fn proposals_are_no_guess(
  grouping: Grouping,
  rhymes: [Rhyme],
  held: [EntryId],
  first: [Choice],
  second: [Choice],
  one: Grouping,
  other: Grouping,
) {
  require grouping.propose_holding(rhymes, held) returns advice
    and advice.allows(first)
    and advice.allows(second)
  require grouping.becomes(one, first), grouping.becomes(other, second)
  claim every a: EntryId {
    every b: EntryId { one.forest.joins(a, b) == other.forest.joins(a, b) }
  }

  advice = grouping.propose_holding(rhymes, held)
  links_are_made(
    advice, first, grouping.evidence, one.evidence, rhymes, grouping.forest, one.forest,
  )
  links_are_made(
    advice, second, grouping.evidence, other.evidence, rhymes, grouping.forest, other.forest,
  )
  any_candidates_join_as_much(advice, held, grouping.forest, one.forest, other.forest)
  any_candidates_join_as_much(advice, held, grouping.forest, other.forest, one.forest)
}

// **My choices stand.** The proposed choices are accepted, and making them changes no link that
// there was. Asking the same question again then proposes nothing, and leaves the same entries
// open.
pub proof fn proposals_can_be_made(
  grouping: Grouping,
  rhymes: [Rhyme],
  held: [EntryId],
  choices: [Choice],
  after: Grouping,
) {
  require grouping.propose_holding(rhymes, held) returns advice and advice.allows(choices)
  claim every choice in choices { choice.fits(grouping.evidence.survey) }
  claim if grouping.becomes(after, choices) {
    every node, target in grouping.forest.links { after.forest.links.get(node) == target }
  }

  claim if grouping.becomes(after, choices) and after.propose_holding(rhymes, held) returns again {
    again.proposals.size == 0 and every id: EntryId {
      again.is_open(id) == grouping.propose_holding(rhymes, held).is_open(id)
    }
  }

  advice = grouping.propose_holding(rhymes, held)

  // A candidate is a reading of its entry's speller, so each choice is accepted.
  choices_fit(advice, choices, grouping.evidence, rhymes)
  if grouping.becomes(after, choices) {
    links_are_made(
      advice, choices, grouping.evidence, after.evidence, rhymes, grouping.forest, after.forest,
    )
    if after.propose_holding(rhymes, held) returns again {
      nothing_is_left(
        advice, again, grouping.evidence, after.evidence, rhymes, held, grouping.forest,
        after.forest,
      )
    }
  }
}
