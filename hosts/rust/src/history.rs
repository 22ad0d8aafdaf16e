//! A proposal is only safe while the choices before it stand, so this keeps track of those.

use std::collections::HashMap;
use stet_sound_chains::{Choice, EntryId, UnresolvedSpeller};

/// The choices of one command line so far. Their ranking here has to match the library's.
#[derive(Default)]
pub struct History {
    /// The spellers that were unresolved before any choice was made.
    spellers: Vec<UnresolvedSpeller>,
    /// The reading that was last typed for all of a speller's uses.
    for_all: HashMap<String, EntryId>,
    /// The last choice for each entry alone.
    for_one: HashMap<EntryId, OwnChoice>,
    /// The reading that each entry had from a typed choice at the last `accept`, by speller.
    relied_on: HashMap<String, HashMap<EntryId, EntryId>>,
}

enum OwnChoice {
    Typed { reading: EntryId },
    AcceptedProposal,
}

impl History {
    pub fn new(spellers: Vec<UnresolvedSpeller>) -> History {
        History { spellers, ..History::default() }
    }

    /// Notes an `accept`, and the choices that it made.
    pub fn accept(&mut self, proposed: &[Choice]) {
        for entry in proposed.iter().filter_map(|choice| choice.only_in) {
            self.for_one.insert(entry, OwnChoice::AcceptedProposal);
        }
        for it in &self.spellers {
            let readings = (it.used_in.iter())
                .filter_map(|&entry| Some((entry, self.typed_reading(&it.speller, entry)?)));
            self.relied_on.insert(it.speller.clone(), readings.collect());
        }
    }

    /// Notes a typed choice.
    pub fn add(&mut self, choice: &Choice) {
        if let Some(entry) = choice.only_in {
            self.for_one.insert(entry, OwnChoice::Typed { reading: choice.reading });
        } else {
            self.for_all.insert(choice.speller.clone(), choice.reading);
        }
    }

    /// The choice would take from an entry a reading that an `accept` relied on.
    pub fn is_too_late(&self, choice: &Choice) -> bool {
        let Some(relied_on) = self.relied_on.get(&choice.speller) else { return false };
        if let Some(entry) = choice.only_in {
            return relied_on.get(&entry).is_some_and(|&reading| reading != choice.reading);
        }
        self.for_all.get(&choice.speller) != Some(&choice.reading)
            && relied_on.keys().any(|entry| !self.for_one.contains_key(entry))
    }

    fn typed_reading(&self, speller: &str, entry: EntryId) -> Option<EntryId> {
        match self.for_one.get(&entry) {
            Some(&OwnChoice::Typed { reading }) => Some(reading),
            Some(OwnChoice::AcceptedProposal) => None,
            None => self.for_all.get(speller).copied().filter(|&reading| reading != entry),
        }
    }
}
