// What the library asks of the caller's database.

// The half of a syllable that a speller gives.
pub type Part = opening | ending

// The database's own key for an entry. It only has to be unique within an edition.
pub type EntryId = distinct Int

// One spelling in the dictionary. The homophones that it covers all share it.
pub data Entry {
  id: EntryId,
  // Where a reader can find the entry. It can't be blank.
  citation: Text,
  // The character that spells the opening sound, or none if it's lost or illegible.
  opening: Text?,
  // The character that spells the rest of the syllable, or none if it's lost or illegible.
  ending: Text?,
}

// The caller's database.
pub port Dictionary {
  // Returns an entry for each reading of a character, or an empty list if the edition doesn't have
  // the character. Characters are compared exactly, so give each one a single form.
  readings(edition: Str, character: Str) readonly -> List<Entry>
}

pub fn Entry.speller(self, part: Part) -> Str? {
  match part {
    :opening => @opening
    :ending => @ending
  }
}
