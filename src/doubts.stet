// The entries whose speller waits for a choice, and the readings that it may have in each.

import ./dictionary { Entry, EntryId }
import ./evidence { Evidence }
import ./rhymes { RhymeNames }

// An entry whose speller has several readings, and no choice that applies to it.
pub data Doubt {
  entry: Entry,
  speller: Text,
  // The readings that the speller may have here, in order of their ids. There may be none.
  candidates: List<EntryId>,
  // Its other readings: first the entry itself if that's one, and then in order of their ids.
  ruled_out: List<RuledOut>,
}

pub data RuledOut { reading: EntryId, reason: Objection }

// Why an entry can't mean one of its speller's readings.
pub type Objection =
  // No syllable is spelled with itself.
  | entry_itself
  // An ending speller is read in its entry's own rhyme.
  | other_rhyme

// Returns the doubts in order of their ids.
pub fn find_doubts(evidence: Evidence, names: RhymeNames) -> List<Doubt> {
  var doubts = List<Doubt>()
  for id in evidence.survey.entries.keys().sorted() {
    entry = evidence.survey.entries[id]
    speller = entry.speller(evidence.survey.part) else continue
    readings = evidence.survey.readings[speller]
    if readings.size > 1 and evidence.chosen_reading(speller, id) is none {
      (candidates, ruled_out) = sift(id, readings, names)
      doubts.push(Doubt { entry, speller, candidates, ruled_out })
    }
  }

  doubts
}

// Divides the readings of an entry's speller into the candidates and the rest.
fn sift(id: EntryId, readings: [EntryId], names: RhymeNames) -> (List<EntryId>, List<RuledOut>) {
  var candidates = List<EntryId>(), ruled_out = List<RuledOut>()
  rhyme = required_rhyme(id, readings, names)
  for reading in readings {
    if reading == id {
      ruled_out.insert(0, RuledOut { reading, reason: :entry_itself })
    } else if rhyme is some(name) and names[reading] != name {
      ruled_out.push(RuledOut { reading, reason: :other_rhyme })
    } else {
      candidates.push(reading)
    }
  }

  (candidates, ruled_out)
}

// Returns the rhyme that a candidate has to be in. There's none unless every reading has a rhyme,
// or one could be left as the only candidate just because nothing is known about it.
fn required_rhyme(id: EntryId, readings: [EntryId], names: RhymeNames) -> Str? {
  name = try names.get(id)
  if readings.all(reading => names.has(reading)) { name } else { none }
}
