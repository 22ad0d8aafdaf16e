// What links may rest on: the edition's entries, and the scholar's choices among readings.

import ./dictionary { EntryId }
import ./survey { Survey }

// A decision that a speller is to be read as the entry `reading` gives it.
pub data Choice {
  speller: Text,
  reading: EntryId,
  // The one entry whose spelling this is about, or none for all that use the speller. A choice for
  // one entry outranks a choice for all.
  only_in: EntryId? = none,
}

// Why a choice was refused.
pub type BadChoice =
  // `reading` isn't one of the speller's gathered readings.
  | not_a_reading(Choice)
  // `only_in` isn't a gathered entry that has this speller for the part that's being grouped.
  | not_its_speller(Choice)

BadChoice is Shown {
  fn text(self) -> Text {
    match self {
      :not_a_reading(choice) => "entry {Int(choice.reading)} isn't a reading of {choice.speller}"
      :not_its_speller(choice) => {
        entry = choice.only_in.map(id => "entry {Int(id)}") else "the entry"
        "{entry} doesn't spell this part with {choice.speller}"
      }
    }
  }
}

pub type Evidence {
  // Each set of choices shares the same survey.
  pub readonly survey: Frozen<Survey>,
  // The chosen reading for each `speller` and `only_in`.
  pub readonly choices: Map<(Text, EntryId?), EntryId>,
}
  claim every scope, reading in @choices { is_reading_of(scope.0, reading, @survey) }

pub fn Evidence.new(take survey: Survey) -> Evidence {
  claim identical(result.survey, old survey) and result.choices.is_empty()

  Evidence { survey: Frozen.of(survey), choices: Map() }
}

// Adds choices to those already made. Each replaces any earlier one with the same scope.
pub fn Evidence.with_choices(self, choices: [Choice]) -> Evidence fails BadChoice {
  claim if succeeds { identical(result.survey, @survey) }

  // **No guessing.** Nothing is chosen unless the scholar chose it.
  claim if succeeds {
    every scope, reading in result.choices {
      @choices.get(scope) == reading
        or choices.has(Choice { speller: scope.0, reading, only_in: scope.1 })
    }
  }

  var chosen = copy @choices
  for choice in choices {
    if not is_reading_of(choice.speller, choice.reading, @survey) { fail :not_a_reading(choice) }
    if choice.only_in is some(id) and not is_speller_of(id, choice.speller, @survey) {
      fail :not_its_speller(choice)
    }

    chosen[(choice.speller, choice.only_in)] = choice.reading
  }

  Evidence { survey: @survey, choices: chosen }
}

// Returns the reading that was chosen for this entry's use of a speller.
pub fn Evidence.chosen_reading(self, speller: Str, id: EntryId) -> EntryId? {
  @choices.get((speller, id)) else @choices.get((speller, none))
}

fn is_reading_of(character: Str, reading: EntryId, survey: Survey) -> Bool {
  survey.readings.get(character) is some(readings) and readings.has(reading)
}

fn is_speller_of(id: EntryId, speller: Str, survey: Survey) -> Bool {
  survey.entries.get(id) is some(entry) and entry.speller(survey.part) == speller
}
