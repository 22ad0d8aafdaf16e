// A fake database, and short ways to write what the other tests give the library.

import /src/dictionary { Dictionary, Entry, EntryId, Part }
import /sound_chains { Grouping }
import /src/classes { Class }
import /src/evidence { Choice }
import /src/rhymes { Rhyme }

pub data Row { characters: List<Text>, entry: Entry }

// A database with one edition, which is called "test".
pub data Book { rows: List<Row> }

pub Book is Dictionary {
  fn readings(self, edition: Str, character: Str) -> List<Entry> {
    if edition != "test" { return [] }
    @rows.filter(row => row.characters.has(character)).map(row => row.entry)
  }
}

// Reads lines such as "洪紅 戶公", which has the characters of an entry and then its two spellers.
// An _ is a lost speller. The entries are numbered from 1.
pub fn book(lines: [Str]) -> Book {
  var rows = List<Row>()
  for index, line in lines {
    [characters, spellers] = line.words().map(word => word.char_list()) else panic("two words")
    entry = Entry {
      id: EntryId(index + 1),
      citation: "line {index + 1}",
      opening: unless_lost(spellers[0]),
      ending: unless_lost(spellers[1]),
    }

    rows.push(Row { characters: characters.map(character => "{character}"), entry })
  }

  Book { rows }
}

fn unless_lost(speller: Char) -> Text? {
  if speller == '_' { none } else { "{speller}" }
}

pub fn ids(numbers: [Int]) -> List<EntryId> { numbers.map(number => EntryId(number)) }

pub fn rhyme(id: Int, name: Str) -> Rhyme { Rhyme { entry: EntryId(id), name } }

// A choice for all of a speller's uses.
pub fn everywhere(speller: Str, reading: Int) -> Choice {
  Choice { speller, reading: EntryId(reading) }
}

// A choice for the entry `id` alone.
pub fn just_in(id: Int, speller: Str, reading: Int) -> Choice {
  Choice { speller, reading: EntryId(reading), only_in: EntryId(id) }
}

// Groups every character of the book.
pub fn Book.grouped(self, part: Part) -> Grouping {
  characters = @rows.flat_map(row => row.characters)
  with Dictionary = self { Grouping.gather("test", part, characters) }
}

// Returns each class's characters as one word.
pub fn words(classes: [Class]) -> List<Text> {
  classes.map(class => class.readings.map(reading => reading.character).join(""))
}
