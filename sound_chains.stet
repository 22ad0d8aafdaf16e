// Groups the readings in a rhyme dictionary by sound, by following their spellings.

import ./src/chains { Connection, find_connection }
import ./src/dictionary { Entry, EntryId, Part }
import ./src/forest { Forest, Node }
import ./src/links { Link, are_targets, is_attested, link_targets }
import ./src/survey { BadEntry, Reading, Survey }

// Readings that spellings connect, in order of their entries' ids. Two classes may still sound the
// same.
pub data Class { readings: List<Reading> }

// A speller with several readings, and the entries that it leaves without a link.
pub data UnresolvedSpeller { speller: Text, readings: List<EntryId>, used_in: List<EntryId> }

// An id that isn't one of the grouping's entries.
pub data UnknownEntry { id: EntryId }

UnknownEntry is Shown {
  fn text(self) -> Text { "entry {Int(@id)} wasn't gathered" }
}

// The classes of one edition, for either opening sounds or endings. It never changes, and doesn't
// call the database again.
pub type Grouping { survey: Survey, forest: Forest }
  claim are_targets(@forest.links, @survey)

// Groups the readings of `characters`, along with those of every speller that they lead to. The
// database is asked about each character once.
export fn Grouping.gather(edition: Str, part: Part, characters: [Text]) -> Grouping fails BadEntry {
  claim if succeeds { result.survey.part == part }

  survey = Survey.gather(edition, part, characters)
  Grouping { forest: Forest.new(link_targets(survey)), survey }
}

// Returns every class, in order of their first entries.
export fn Grouping.classes(self) -> List<Class> {
  // Each reading is listed, with all those that share its root, and with no others.
  claim every reading in @survey.all_readings() {
    any class in result { class.readings.has(reading) }
  }

  claim every i in 0..result.size {
    every j in 0..result.size {
      every a in result[i].readings {
        every b in result[j].readings { (i == j) == (@root(a.entry) == @root(b.entry)) }
      }
    }
  }

  by_root = @survey.all_readings().group_by(reading => @root(reading.entry))
  by_root.values().map(readings => Class { readings })
}

fn Grouping.root(self, id: EntryId) -> Node { @forest.root(:entry(id)) }

// Returns a shortest chain of evidence between two entries, if they're in the same class.
export fn Grouping.connection(self, first: EntryId, second: EntryId) -> Connection
    fails UnknownEntry {
  claim succeeds == (@survey.entries.has(first) and @survey.entries.has(second))
  claim if succeeds { (result is :linked(_)) == (@root(first) == @root(second)) }
  claim if succeeds and result is :linked(chain) { chain.connects(first, second, @survey) }

  @check_gathered(first)
  @check_gathered(second)
  find_connection(first, second, @survey, @forest)
}

fn Grouping.check_gathered(self, id: EntryId) fails UnknownEntry {
  if not @survey.entries.has(id) { fail UnknownEntry { id } }
}

// Returns the entry with this id, if it was gathered.
export fn Grouping.entry(self, id: EntryId) -> Entry? { @survey.entries.get(id) }

// Returns the spellers that link nothing because they have several readings, in order of the first
// entry that uses each.
export fn Grouping.unresolved_spellers(self) -> List<UnresolvedSpeller> {
  var found = Map<Text, UnresolvedSpeller>()
  for id in @survey.entries.keys().sorted() {
    if @forest.links.has(:entry(id)) { continue }
    speller = @survey.entries[id].speller(@survey.part) else continue
    edit unresolved = found.get_or_insert_by(speller, () => {
      UnresolvedSpeller { speller, readings: @survey.readings[speller], used_in: [] }
    })

    unresolved.used_in.push(id)
  }

  found.values()
}

// Returns the characters that the edition has no entry for, whether they were asked for or turned
// up as spellers. They're in no class.
export fn Grouping.unlisted_characters(self) -> List<Text> {
  @survey.readings.filter((_, ids) => ids.is_empty()).keys().sorted()
}

// **Nothing lost.** Whatever a spelling links is in one class.
pub proof fn links_are_followed(grouping: Grouping, link: Link) {
  require is_attested(link, grouping.survey)
  claim grouping.root(link.entry.id) == grouping.forest.root(link.target())
}
