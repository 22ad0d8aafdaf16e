// What links may rest on: the edition's entries, and the scholar's choices among readings.

import ./dictionary { EntryId }
import ./survey { Reading, Survey }

// A decision that a speller is to be read as the entry `reading` gives it.
pub data Choice {
  speller: Text,
  reading: EntryId,
  // The one entry whose spelling this is about, or none for all that use the speller. A choice for
  // one entry outranks a choice for all, which doesn't apply to the entry that it names.
  only_in: EntryId? = none,
}

// Why a choice was refused.
pub type BadChoice =
  // `reading` isn't one of the speller's gathered readings.
  | not_a_reading(Choice)
  // `only_in` isn't a gathered entry that has this speller for the part that's being grouped.
  | not_its_speller(Choice)

BadChoice is Shown {
  fn text(self) -> Text {
    match self {
      :not_a_reading(choice) => "entry {Int(choice.reading)} isn't a reading of {choice.speller}"
      :not_its_speller(choice) => {
        entry = choice.only_in.map(id => "entry {Int(id)}") else "the entry"
        "{entry} doesn't spell this part with {choice.speller}"
      }
    }
  }
}

// A choice's `speller` and `only_in`.
pub type Scope = (Text, EntryId?)

// The chosen reading for each scope.
pub type Chosen = Map<Scope, EntryId>

pub type Evidence {
  // Each set of choices shares the same survey.
  pub readonly survey: Frozen<Survey>,
  pub readonly choices: Chosen,
}
  claim every scope, reading in @choices { is_reading_of(scope.0, reading, @survey) }

pub fn Evidence.new(take survey: Survey) -> Evidence {
  claim identical(result.survey, old survey) and result.choices.is_empty()

  Evidence { survey: Frozen.of(survey), choices: Map() }
}

// The choice names one of its speller's readings, and any entry that it names uses that speller for
// the survey's own part.
pub spec fn Choice.fits(self, survey: Survey) -> Bool {
  if not survey.has_reading(Reading { character: @speller, entry: @reading }) { return false }
  id = @only_in else return true
  entry = survey.entries.get(id) else return false
  match survey.part {
    :opening => entry.opening == @speller
    :ending => entry.ending == @speller
  }
}

// **No guessing.** Each scope has the last reading that the scholar chose for it, or is as it was.
pub spec fn has_choices_added(after: Chosen, before: Chosen, choices: [Choice]) -> Bool {
  every scope: Scope {
    after.get(scope) == (last_choice(choices, scope) else before.get(scope))
  }
}

spec fn last_choice(choices: [Choice], scope: Scope) -> EntryId? {
  claim if result is some(reading) {
    choices.has(Choice { speller: scope.0, reading, only_in: scope.1 })
  }

  claim every choice in choices {
    if (choice.speller, choice.only_in) == scope { result is not none }
  }

  last = choices.last() else return none
  if (last.speller, last.only_in) == scope { return last.reading }
  last_choice(choices[..choices.size - 1], scope)
}

// Adds choices to those already made. Each replaces any earlier one with the same scope.
pub fn Evidence.with_choices(self, choices: [Choice]) -> Evidence fails BadChoice {
  claim succeeds == every choice in choices { choice.fits(@survey) }
  claim if succeeds { identical(result.survey, @survey) }
  claim if succeeds { has_choices_added(result.choices, @choices, choices) }

  var chosen = copy @choices
  for choice in choices {
    if not is_reading_of(choice.speller, choice.reading, @survey) { fail :not_a_reading(choice) }
    if choice.only_in is some(id) and not is_speller_of(id, choice.speller, @survey) {
      fail :not_its_speller(choice)
    }

    chosen[(choice.speller, choice.only_in)] = choice.reading
  }

  Evidence { survey: @survey, choices: chosen }
}

// Returns the reading that was chosen for this entry's use of a speller. No syllable is spelled
// with itself, so a choice for all uses doesn't apply to the entry that it names.
pub fn Evidence.chosen_reading(self, speller: Str, id: EntryId) -> EntryId? {
  if @choices.get((speller, id)) is some(reading) { return reading }
  reading = try @choices.get((speller, none))
  if reading == id { none } else { reading }
}

fn is_reading_of(character: Str, reading: EntryId, survey: Survey) -> Bool {
  survey.readings.get(character) is some(readings) and readings.has(reading)
}

fn is_speller_of(id: EntryId, speller: Str, survey: Survey) -> Bool {
  survey.entries.get(id) is some(entry) and entry.speller(survey.part) == speller
}
