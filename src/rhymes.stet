// The rhymes that a scholar gives with a question, to narrow what an ending speller may mean.

import ./dictionary { EntryId }
import ./survey { Survey, is_blank, is_illegible }

// The rhyme (韻) that an entry is in. Names are compared exactly.
pub data Rhyme { entry: EntryId, name: Text }

// Why the rhyme of a gathered entry was refused.
pub type BadRhyme =
  // The name is blank. An entry whose rhyme isn't known has to be left out.
  | blank(EntryId)
  // The name has a mark such as □ in it.
  | illegible(EntryId)
  // The entry was given two different names.
  | conflicting(EntryId)

BadRhyme is Shown {
  fn text(self) -> Text {
    match self {
      :blank(id) => "entry {Int(id)} has a blank rhyme"
      :illegible(id) => "entry {Int(id)} has an illegible rhyme, which has to be left out"
      :conflicting(id) => "entry {Int(id)} was given two different rhymes"
    }
  }
}

// The name of each entry's rhyme, where that's known and counts.
pub type RhymeNames = Map<EntryId, Text>

// Each gathered entry has at most one name, which is legible, or else the rhymes don't count.
pub spec fn are_acceptable(rhymes: [Rhyme], survey: Survey) -> Bool {
  survey.part is :opening or every rhyme in rhymes {
    if survey.entries.has(rhyme.entry) {
      not is_blank(rhyme.name) and not is_illegible(rhyme.name) and every other in rhymes {
        if other.entry == rhyme.entry { other.name == rhyme.name }
      }
    }
  }
}

pub spec fn rhyme_of(id: EntryId, rhymes: [Rhyme]) -> Text? {
  rhymes.first_where(rhyme => rhyme.entry == id)?.name
}

pub spec fn are_names(names: RhymeNames, rhymes: [Rhyme], survey: Survey) -> Bool {
  every id, _ in survey.entries {
    names.get(id) == if survey.part is :ending { rhyme_of(id, rhymes) } else { none }
  }
}

// Returns the gathered entries' rhymes, or none at all for opening sounds, which don't follow them.
pub fn name_rhymes(rhymes: [Rhyme], survey: Survey) -> RhymeNames fails BadRhyme {
  claim succeeds == are_acceptable(rhymes, survey)
  claim if succeeds { are_names(result, rhymes, survey) }

  var names = RhymeNames()
  if survey.part is :opening { return names }

  for at, rhyme in rhymes {
    invariant every id, name in names { rhymes[..at].has(Rhyme { entry: id, name }) }
    invariant every done in rhymes[..at] {
      if survey.entries.has(done.entry) {
        names.get(done.entry) == done.name
          and not is_blank(done.name)
          and not is_illegible(done.name)
      }
    }

    if not survey.entries.has(rhyme.entry) { continue }

    // Otherwise entries with the same blank or mark would be taken to share a rhyme.
    if is_blank(rhyme.name) { fail :blank(rhyme.entry) }
    if is_illegible(rhyme.name) { fail :illegible(rhyme.entry) }
    if names.get(rhyme.entry) is some(known) and known != rhyme.name {
      fail :conflicting(rhyme.entry)
    }

    names[rhyme.entry] = rhyme.name
  }

  names
}
