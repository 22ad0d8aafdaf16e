// The entries whose speller waits for a choice, and the readings that it may have in each.

import ./dictionary { Entry, EntryId }
import ./evidence { Evidence }
import ./forest { Forest }
import ./links { are_targets, speller_in_doubt }
import ./rhymes { BadRhyme, Rhyme, RhymeNames, are_acceptable, are_names, name_rhymes, rhyme_of }
import ./survey { Survey }

// An entry whose speller has several readings, and no choice that applies to it.
pub data Doubt {
  entry: Entry,
  speller: Text,
  // The readings that the speller may have here, in order of their ids. There may be none.
  candidates: List<EntryId>,
  // Its other readings: first the entry itself if that's one, and then in order of their ids.
  ruled_out: List<RuledOut>,
}

pub data RuledOut { reading: EntryId, reason: Objection }

// Why an entry can't mean one of its speller's readings.
pub type Objection =
  // No syllable is spelled with itself.
  | entry_itself
  // An ending speller is read in its entry's own rhyme.
  | other_rhyme

// A speller with several readings, and the entries that it leaves without a link.
pub data UnresolvedSpeller { speller: Text, readings: List<EntryId>, used_in: List<EntryId> }

// Returns why the entry can't mean this one of its speller's readings, or none if it can.
spec fn Doubt.objection(self, reading: EntryId, survey: Survey, rhymes: [Rhyme]) -> Objection? {
  opaque
  if reading == @entry.id { return :entry_itself }
  has_rhymes = survey.part is :ending
    and rhyme_of(@entry.id, rhymes) is not none
    and every other in survey.readings.get(@speller) else [] { rhyme_of(other, rhymes) is not none }

  if has_rhymes and rhyme_of(reading, rhymes) != rhyme_of(@entry.id, rhymes) {
    :other_rhyme
  } else {
    none
  }
}

// The entry is in doubt, and each reading of its speller is a candidate or is rightly ruled out.
pub spec fn Doubt.is_exact(self, evidence: Evidence, rhymes: [Rhyme]) -> Bool {
  opaque
  readings = evidence.survey.readings.get(@speller) else return false
  evidence.survey.entries.get(@entry.id) == @entry
    and speller_in_doubt(@entry.id, evidence) == @speller
    and (every reading: EntryId {
      @candidates.has(reading)
        == (readings.has(reading) and @objection(reading, evidence.survey, rhymes) is none)
    })
    and every it: RuledOut {
      @ruled_out.has(it)
        == (readings.has(it.reading)
          and @objection(it.reading, evidence.survey, rhymes) == it.reason)
    }
}

// The doubt has candidates, all in one class.
pub spec fn Doubt.is_settled_in(self, forest: Forest) -> Bool {
  @candidates.size > 0
    and every candidate in @candidates { forest.joins(@candidates[0], candidate) }
}

// The doubt's entry links to one of its candidates, whichever that is.
pub spec fn Doubt.is_linked_in(self, forest: Forest) -> Bool {
  forest.links.get(:entry(@entry.id)) is some(:entry(reading)) and @candidates.has(reading)
}

// It has the speller's readings and at least one entry, and each of those is a doubt about it.
pub spec fn UnresolvedSpeller.is_exact(self, evidence: Evidence) -> Bool {
  evidence.survey.readings.get(@speller) == @readings
    and @used_in.size > 0
    and every id in @used_in { speller_in_doubt(id, evidence) == @speller }
}

// Returns the entry's speller if the entry is a doubt. Nothing else has a speller and no link.
fn unlinked_speller(id: EntryId, evidence: Evidence, forest: Forest) -> Str? {
  proved require are_targets(forest.links, evidence), evidence.survey.entries.has(id)
  claim result == speller_in_doubt(id, evidence)

  if forest.links.has(:entry(id)) { return none }
  evidence.survey.entries[id].speller(evidence.survey.part)
}

// Returns the doubts' entries by speller, in order of the first entry of each.
pub fn find_unresolved(evidence: Evidence, forest: Forest) -> List<UnresolvedSpeller> {
  proved require are_targets(forest.links, evidence)
  claim every unresolved in result { unresolved.is_exact(evidence) }
  claim every id, _ in evidence.survey.entries {
    if speller_in_doubt(id, evidence) is not none {
      any unresolved in result { unresolved.used_in.has(id) }
    }
  }

  var found = Map<Text, UnresolvedSpeller>()
  ids = evidence.survey.entries.keys().sorted()
  for at, id in ids {
    invariant every speller, unresolved in found {
      unresolved.speller == speller and unresolved.is_exact(evidence)
    }

    invariant every done in ids[..at] {
      if speller_in_doubt(done, evidence) is some(speller) {
        found.get(speller) is some(unresolved) and unresolved.used_in.has(done)
      }
    }

    speller = unlinked_speller(id, evidence, forest) else continue
    edit unresolved = found.get_or_insert_by(speller, () => {
      UnresolvedSpeller { speller, readings: evidence.survey.readings[speller], used_in: [] }
    })

    unresolved.used_in.push(id)
  }

  found.values()
}

// Returns the doubts in order of their ids.
pub fn find_doubts(evidence: Evidence, forest: Forest, rhymes: [Rhyme]) -> List<Doubt>
    fails BadRhyme {
  proved require are_targets(forest.links, evidence)
  claim succeeds == are_acceptable(rhymes, evidence.survey)
  claim if succeeds {
    every doubt in result { doubt.is_exact(evidence, rhymes) }
  }

  claim if succeeds { result.all_distinct(doubt => doubt.entry.id) }
  claim if succeeds {
    every id, _ in evidence.survey.entries {
      if speller_in_doubt(id, evidence) is not none {
        any doubt in result { doubt.entry.id == id }
      }
    }
  }

  names = name_rhymes(rhymes, evidence.survey)
  var doubts = List<Doubt>()
  ids = evidence.survey.entries.keys().sorted()
  for at, id in ids {
    invariant every doubt in doubts { doubt.is_exact(evidence, rhymes) }
    invariant every doubt in doubts { ids[..at].has(doubt.entry.id) }
    invariant doubts.all_distinct(doubt => doubt.entry.id)
    invariant every done in ids[..at] {
      if speller_in_doubt(done, evidence) is not none {
        any doubt in doubts { doubt.entry.id == done }
      }
    }

    speller = unlinked_speller(id, evidence, forest) else continue
    readings = evidence.survey.readings[speller]
    (candidates, ruled_out) = sift(id, readings, names)
    doubt = Doubt { entry: evidence.survey.entries[id], speller, candidates, ruled_out }
    proof names_give_the_objections(doubt, readings, names, evidence.survey, rhymes)
    prove doubt.is_exact(evidence, rhymes)
    doubts.push(doubt)
  }

  doubts
}

// Divides the readings of an entry's speller into the candidates and the rest.
fn sift(id: EntryId, readings: [EntryId], names: RhymeNames) -> (List<EntryId>, List<RuledOut>) {
  claim every reading: EntryId {
    result.0.has(reading)
      == (readings.has(reading)
        and reading != id
        and not is_elsewhere(reading, id, readings, names))
  }

  claim every it: RuledOut {
    result.1.has(it)
      == (readings.has(it.reading) and match it.reason {
        :entry_itself => it.reading == id
        :other_rhyme => is_elsewhere(it.reading, id, readings, names)
      })
  }

  var candidates = List<EntryId>(), ruled_out = List<RuledOut>()
  rhyme = required_rhyme(id, readings, names)
  for reading in readings {
    if reading == id {
      ruled_out.insert(0, RuledOut { reading, reason: :entry_itself })
    } else if rhyme is some(name) and names[reading] != name {
      ruled_out.push(RuledOut { reading, reason: :other_rhyme })
    } else {
      candidates.push(reading)
    }
  }

  (candidates, ruled_out)
}

spec fn is_elsewhere(
  reading: EntryId,
  id: EntryId,
  readings: [EntryId],
  names: RhymeNames,
) -> Bool {
  names.has(id)
    and (every other in readings { names.has(other) })
    and names.get(reading) != names.get(id)
}

proof fn names_give_the_objections(
  doubt: Doubt,
  readings: [EntryId],
  names: RhymeNames,
  survey: Survey,
  rhymes: [Rhyme],
) {
  require are_names(names, rhymes, survey), survey.entries.has(doubt.entry.id)
  require survey.readings.get(doubt.speller) == readings
  claim every reading in readings {
    match doubt.objection(reading, survey, rhymes) {
      some(:entry_itself) => reading == doubt.entry.id
      some(:other_rhyme) => is_elsewhere(reading, doubt.entry.id, readings, names)
      none =>
        reading != doubt.entry.id and not is_elsewhere(reading, doubt.entry.id, readings, names)
    }
  }
}

// Returns the rhyme that a candidate has to be in. There's none unless every reading has a rhyme,
// or one could be left as the only candidate just because nothing is known about it.
fn required_rhyme(id: EntryId, readings: [EntryId], names: RhymeNames) -> Str? {
  name = try names.get(id)
  if readings.all(reading => names.has(reading)) { name } else { none }
}

pub proof fn doubt_is_gathered(doubt: Doubt, evidence: Evidence, rhymes: [Rhyme]) {
  require doubt.is_exact(evidence, rhymes)
  claim evidence.survey.entries.has(doubt.entry.id)
  claim speller_in_doubt(doubt.entry.id, evidence) == doubt.speller
}

// Choices about other entries don't change a doubt's candidates.
pub proof fn settled_doubt_stays(
  first: Doubt,
  second: Doubt,
  before: Evidence,
  after: Evidence,
  rhymes: [Rhyme],
  forest: Forest,
) {
  require first.is_exact(before, rhymes),
    second.is_exact(after, rhymes),
    identical(after.survey, before.survey)
  claim if first.entry.id == second.entry.id and first.is_settled_in(forest) {
    second.is_settled_in(forest)
  }

  prove if first.entry.id == second.entry.id {
    every reading: EntryId {
      first.candidates.has(reading) == second.candidates.has(reading)
    }
  }
}
