// Reads from the database all that a grouping needs, so that nothing later has to call it.

import unicode
import ./dictionary { Dictionary, Entry, EntryId, Part }

// Why the database's answers can't be used as evidence.
pub type BadEntry =
  // The entry's citation is blank.
  | uncited(EntryId)
  // The entry's speller is blank. A speller that's lost has to be given as none.
  | blank_speller(EntryId)
  // The entry's speller has a mark such as □ in it. One that's illegible has to be given as none.
  | illegible_speller(EntryId)
  // The database gave two different entries with this id.
  | inconsistent(EntryId)

BadEntry is Shown {
  fn text(self) -> Text {
    match self {
      :uncited(id) => "entry {Int(id)} has no citation"
      :blank_speller(id) => "entry {Int(id)} has a blank speller"
      :illegible_speller(id) => {
        "entry {Int(id)} has an illegible speller, which has to be given as lost"
      }
      :inconsistent(id) => "the database gave two different entries with the id {Int(id)}"
    }
  }
}

// One way to read a character, and the entry that gives it.
pub data Reading { character: Text, entry: EntryId }

// Some characters of one edition, and all that their spellers for one part lead to.
pub type Survey {
  pub readonly part: Part,
  pub readonly entries: Map<EntryId, Entry>,
  // The entries of each character that was looked up, in order of their ids.
  pub readonly readings: Map<Text, List<EntryId>>,
}
  claim every id, entry in @entries { entry.id == id and is_cited(entry) }
  // **Damage isn't evidence.**
  claim every _, entry in @entries {
    if entry.speller(@part) is some(speller) { not is_illegible(speller) }
  }
  // Nothing refers to what wasn't gathered.
  claim every _, entry in @entries {
    if entry.speller(@part) is some(speller) { @readings.has(speller) }
  }
  claim every _, ids in @readings {
    every id in ids { @entries.has(id) }
  }
  // An entry gives at least one character a reading, and gives none of them two.
  claim every id, _ in @entries { is_read_somewhere(id, @readings) }
  claim every _, ids in @readings { ids.all_distinct(id => id) }

spec fn is_read_somewhere(id: EntryId, readings: Map<Text, List<EntryId>>) -> Bool {
  any _, ids in readings { ids.has(id) }
}

pub spec fn Survey.has_reading(self, reading: Reading) -> Bool {
  @readings.get(reading.character) is some(ids) and ids.has(reading.entry)
}

// **Nothing lost.** If a reading were dropped, a speller with two could pass for having one.
pub spec fn keeps_every_answer(
  entries: Map<EntryId, Entry>,
  readings: Map<Text, List<EntryId>>,
) -> Bool {
  every Dictionary.readings(_, character) returned answer {
    readings.get(character) is some(ids)
      and every entry in answer { ids.has(entry.id) and entries.get(entry.id) == entry }
  }
}

// The database was asked about each of these characters, and gave each of their readings.
pub spec fn came_from_database(readings: Map<Text, List<EntryId>>) -> Bool {
  every character, ids in readings {
    any Dictionary.readings(_, asked) returned answer {
      asked == character and every id in ids {
        any entry in answer { entry.id == id }
      }
    }
  }
}

spec fn was_returned(entry: Entry) -> Bool {
  any Dictionary.readings(_, _) returned answer { answer.has(entry) }
}

// The database returned an incomplete entry, or two with the same id.
pub spec fn had_bad_entry(part: Part) -> Bool {
  any Dictionary.readings(_, _) returned answer {
    any entry in answer {
      is_incomplete(entry, part)
        or any Dictionary.readings(_, _) returned other_answer {
          any other in other_answer { other.id == entry.id and other != entry }
        }
    }
  }
}

spec fn is_incomplete(entry: Entry, part: Part) -> Bool {
  is_blank(entry.citation)
    or (entry.speller(part) is some(speller) and (is_blank(speller) or is_illegible(speller)))
}

// Looks up each character, and then each speller that turns up, once. It follows every reading of a
// speller that has several, since any of them may be chosen later.
pub fn Survey.gather(edition: Str, part: Part, characters: [Text]) -> Survey fails BadEntry {
  claim fails == had_bad_entry(part)
  claim if succeeds { result.part == part }
  claim before Dictionary.readings(asked_edition, _) { asked_edition == edition }
  claim if succeeds {
    every character in characters { result.readings.has(character) }
  }

  claim if succeeds { keeps_every_answer(result.entries, result.readings) }
  claim if succeeds { came_from_database(result.readings) }

  var entries = Map<EntryId, Entry>(), readings = Map<Text, List<EntryId>>()
  var waiting = copy characters
  while waiting.pop() is some(character) {
    invariant every id, entry in entries { entry.id == id and not is_incomplete(entry, part) }
    invariant every _, entry in entries { was_returned(entry) }
    invariant every _, entry in entries {
      if entry.speller(part) is some(speller) { readings.has(speller) or waiting.has(speller) }
    }

    invariant every _, ids in readings {
      every id in ids { entries.has(id) }
    }

    invariant every _, ids in readings { ids.all_distinct(id => id) }
    invariant every asked in characters { readings.has(asked) or waiting.has(asked) }
    invariant every id, _ in entries { is_read_somewhere(id, readings) }
    invariant keeps_every_answer(entries, readings)
    invariant came_from_database(readings)

    if readings.has(character) { continue }

    answer = Dictionary.readings(edition, character)
    add_entries(edit entries, answer, part)
    waiting.append(spellers_of(answer, part))
    readings[character] = ids_of(answer)
  }

  Survey { part, entries, readings }
}

fn add_entries(edit entries: Map<EntryId, Entry>, answer: [Entry], part: Part) fails BadEntry {
  claim if succeeds {
    every entry in answer {
      entries.get(entry.id) == entry and not is_incomplete(entry, part)
    }
  }

  claim if fails {
    any entry in answer {
      is_incomplete(entry, part) or (entries.get(entry.id) is some(known) and known != entry)
    }
  }

  claim every id, entry in old entries { entries.get(id) == entry }
  claim every id, entry in entries {
    (old entries).has(id) or (entry.id == id and answer.has(entry))
  }

  for entry in answer {
    if not is_cited(entry) { fail :uncited(entry.id) }

    // Otherwise entries with the same blank or mark would be linked, as if they shared a speller.
    if entry.speller(part) is some(speller) {
      if is_blank(speller) { fail :blank_speller(entry.id) }
      if is_illegible(speller) { fail :illegible_speller(entry.id) }
    }

    if entries.get(entry.id) is some(known) {
      if known != entry { fail :inconsistent(entry.id) }
    } else {
      entries[entry.id] = entry
    }
  }
}

fn spellers_of(entries: [Entry], part: Part) -> List<Text> {
  claim every entry in entries {
    if entry.speller(part) is some(speller) { result.has(speller) }
  }

  var spellers = List<Text>()
  for entry in entries {
    if entry.speller(part) is some(speller) { spellers.push(speller) }
  }

  spellers
}

// An entry that lists a character twice still gives it only one reading.
fn ids_of(entries: [Entry]) -> List<EntryId> {
  claim result.all_distinct(id => id)
  claim every entry in entries { result.has(entry.id) }
  claim every id in result {
    any entry in entries { entry.id == id }
  }

  Set.of(entries.map(entry => entry.id)).keys().sorted()
}

pub fn Survey.all_readings(self) -> List<Reading> { @readings_where(_ => true) }

// Returns the readings of some entries, in order of their ids and then of their characters.
pub fn Survey.readings_where(self, is_wanted: pure fn(EntryId) -> Bool) -> List<Reading> {
  claim every character, ids in @readings {
    every entry in ids {
      if is_wanted(entry) { result.has(Reading { character, entry }) }
    }
  }

  claim every reading in result { @has_reading(reading) and is_wanted(reading.entry) }
  claim result.all_distinct(reading => reading)

  var readings = List<Reading>()
  for character, ids in @readings {
    invariant every reading in readings {
      @has_reading(reading) and is_wanted(reading.entry) and not _rest.has(reading.character)
    }

    invariant readings.all_distinct(reading => reading)

    for at, entry in ids {
      invariant every reading in readings {
        if reading.character == character { ids[..at].has(reading.entry) }
      }

      if is_wanted(entry) { readings.push(Reading { character, entry }) }
    }
  }

  readings.sort_by(reading => (reading.entry, reading.character[..]))
  readings
}

fn is_cited(entry: Entry) -> Bool { not is_blank(entry.citation) }

// `Str.is_blank` doesn't know the space of Chinese text, or the characters that take up no room.
pub fn is_blank(text: Str) -> Bool { unicode.trim_where(text, is_invisible).is_empty() }

fn is_invisible(character: Char) -> Bool {
  character.is_space()
    or unicode.is_default_ignorable(character)
    or unicode.category(character) is :control
}

// One mark is enough, since two half-legible spellers such as ⿰木□ needn't be the same character.
pub fn is_illegible(text: Str) -> Bool { text.chars.any(is_mark) }

// What a transcription has in place of a character that can't be read.
fn is_mark(character: Char) -> Bool { character is '□' | '■' | '〓' | '\u{FFFD}' | '?' | '？' }
