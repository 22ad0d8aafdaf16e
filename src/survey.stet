// Reads from the database all that a grouping needs, so that nothing later has to call it.

import unicode
import ./dictionary { Dictionary, Entry, EntryId, Part }

// Why the database's answers can't be used as evidence.
pub type BadEntry =
  // The entry's citation is blank.
  | uncited(EntryId)
  // The entry's speller is blank. A speller that's lost has to be given as none.
  | blank_speller(EntryId)
  // The database gave two different entries with this id.
  | inconsistent(EntryId)

BadEntry is Shown {
  fn text(self) -> Text {
    match self {
      :uncited(id) => "entry {Int(id)} has no citation"
      :blank_speller(id) => "entry {Int(id)} has a blank speller"
      :inconsistent(id) => "the database gave two different entries with the id {Int(id)}"
    }
  }
}

// One way to read a character, and the entry that gives it.
pub data Reading { character: Text, entry: EntryId }

// Some characters of one edition, and all that their spellers for one part lead to.
pub type Survey {
  pub readonly part: Part,
  pub readonly entries: Map<EntryId, Entry> = Map(),
  // The entries of each character that was looked up, in order of their ids.
  pub readonly readings: Map<Text, List<EntryId>> = Map(),
}
  claim every id, entry in @entries { entry.id == id and is_cited(entry) }

// Looks up each character, and then each speller that turns up, once. It follows every reading of a
// speller that has several, since any of them may be chosen later.
pub fn Survey.gather(edition: Str, part: Part, characters: [Text]) -> Survey fails BadEntry {
  claim if succeeds { result.part == part }
  claim before Dictionary.readings(asked_edition, _) { asked_edition == edition }

  var survey = Survey { part }
  var waiting = copy characters
  while waiting.pop() is some(character) {
    if survey.readings.has(character) { continue }

    entries = Dictionary.readings(edition, character)
    for entry in entries {
      survey.add(entry)
      if entry.speller(part) is some(speller) { waiting.push(speller) }
    }

    // An entry that lists a character twice still gives it only one reading.
    var ids = entries.map(entry => entry.id).sorted()
    ids.dedup()
    survey.readings[character] = ids
  }

  survey
}

pub fn Survey.all_readings(self) -> List<Reading> { @readings_where(_ => true) }

// Returns the readings of some entries, in order of their ids and then of their characters.
pub fn Survey.readings_where(self, is_wanted: pure fn(EntryId) -> Bool) -> List<Reading> {
  claim every character, ids in @readings {
    every entry in ids {
      if is_wanted(entry) { result.has(Reading { character, entry }) }
    }
  }

  var readings = List<Reading>()
  for character, ids in @readings {
    for entry in ids {
      if is_wanted(entry) { readings.push(Reading { character, entry }) }
    }
  }

  readings.sort_by(reading => (reading.entry, reading.character[..]))
  readings
}

fn Survey.add(edit self, entry: Entry) fails BadEntry {
  if not is_cited(entry) { fail :uncited(entry.id) }

  // Otherwise all the entries with a blank would be linked, as if they shared a speller.
  if entry.speller(@part) is some(speller) and is_blank(speller) { fail :blank_speller(entry.id) }

  if @entries.get(entry.id) is some(known) {
    if known != entry { fail :inconsistent(entry.id) }
  } else {
    @entries[entry.id] = entry
  }
}

pub fn is_cited(entry: Entry) -> Bool { not is_blank(entry.citation) }

// Chinese text has a space of its own, which `Str.is_blank` doesn't know.
fn is_blank(text: Str) -> Bool { unicode.trim(text).is_empty() }
