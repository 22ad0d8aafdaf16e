//! Carries out a command line's steps, and then its command.

use crate::command_line::{Command, Query, Step, TypedChoice};
use crate::history::History;
use rhyme_report::{report, Database};
use stet_sound_chains::{stet::BoxError, Choice, EntryId, Grouping, Part, Rhyme, UnknownEntry};

/// One part of one edition, with the steps that have been taken so far.
pub struct Session<'a> {
    grouping: Grouping,
    rhymes: &'a [Rhyme],
    held: Vec<EntryId>,
    history: History,
}

impl<'a> Session<'a> {
    pub fn new(database: &'a Database, edition: &str, part: Part) -> Result<Self, BoxError> {
        let grouping = Grouping::gather(edition, part, &database.characters(edition)?, database)?;
        let history = History::new(grouping.unresolved_spellers()?);
        Ok(Session { grouping, rhymes: database.rhymes(edition)?, held: vec![], history })
    }

    pub fn apply(&mut self, step: Step) -> Result<(), BoxError> {
        match step {
            Step::Hold(id) => self.held.push(id),
            // The library would take the time to group everything again.
            Step::Choose(typed) if typed.is_empty() => {}
            Step::Choose(typed) => {
                let choices = self.admit(typed)?;
                self.grouping = self.grouping.with_choices(&choices)?;
            }
            Step::Accept => {
                let proposals = self.grouping.propose_holding(self.rhymes, &self.held)?.proposals;
                let choices: Vec<_> = proposals.into_iter().map(|it| it.choice).collect();
                self.grouping = self.grouping.with_choices(&choices)?;
                self.history.accept(&choices);
            }
        }
        Ok(())
    }

    /// Returns the report that the command asks for.
    pub fn answer(&mut self, command: Command) -> Result<String, BoxError> {
        match command {
            Command::Propose => report::advice_holding(&self.grouping, self.rhymes, &self.held),
            Command::Query(query) => {
                self.check_holds()?;
                self.answer_query(query?)
            }
        }
    }

    fn answer_query(&mut self, query: Query) -> Result<String, BoxError> {
        match query {
            Query::Classes => report::classes(&self.grouping),
            Query::Chain(first, second) => report::chain(&self.grouping, first, second),
            Query::Effect(typed) => {
                let choices = self.admit(typed)?;
                report::effect(&self.grouping, &choices)
            }
            Query::Critical => report::critical(&self.grouping),
            Query::Without(id) => report::removal(&self.grouping, id),
        }
    }

    /// A bad hold stops any command, but the library only sees the holds when it proposes.
    fn check_holds(&self) -> Result<(), BoxError> {
        for &id in &self.held {
            self.grouping.entry(id)?.ok_or(UnknownEntry { id })?;
        }
        Ok(())
    }

    /// Adds choices to the history and returns them, or refuses the first that comes too late.
    fn admit(&mut self, typed: Vec<TypedChoice>) -> Result<Vec<Choice>, BoxError> {
        let mut choices = vec![];
        for TypedChoice { word, choice } in typed {
            if self.history.is_too_late(&choice) {
                // If the library refuses this choice or an earlier one, that's the error.
                choices.push(choice);
                self.grouping.with_choices(&choices)?;
                let fault = "would take away a reading that was chosen before an accept";
                return Err(format!("{word} {fault}, so put it before the first accept").into());
            }
            self.history.add(&choice);
            choices.push(choice);
        }
        Ok(choices)
    }
}
