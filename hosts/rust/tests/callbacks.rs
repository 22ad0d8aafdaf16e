//! What passes between the library and the database.

use rhyme_report::Database;
use std::{cell::RefCell, io};
use stet_sound_chains::{
    stet, stet::BoxError, BadEntry, BadRhyme, Dictionary, Entry, EntryId, Grouping,
    GroupingProposeHoldingFailure, Part, Rhyme, UnknownEntry,
};

/// Notes what it's asked, and goes down when that's one character.
struct Watched {
    database: Database,
    asked: RefCell<Vec<String>>,
    fails_on: Option<&'static str>,
}

impl Watched {
    fn sample(fails_on: Option<&'static str>) -> Watched {
        let database = Database::parse(include_str!("../sample.tsv")).unwrap();
        Watched { database, asked: RefCell::default(), fails_on }
    }
}

impl Dictionary for Watched {
    fn readings(&self, edition: String, character: String) -> Result<Vec<Entry>, BoxError> {
        if self.fails_on == Some(&character) {
            return Err(io::Error::from(io::ErrorKind::TimedOut).into());
        }
        self.asked.borrow_mut().push(character.clone());
        self.database.readings(edition, character)
    }
}

#[test]
fn the_database_is_asked_once_about_each_character_on_the_way() {
    let database = Watched::sample(None);
    let grouping = Grouping::gather("廣韻", Part::Opening, &["東".into()], &database).unwrap();
    assert_eq!(grouping.classes().unwrap().len(), 1);
    assert_eq!(*database.asked.borrow(), ["東", "德", "多", "得"]);
}

#[test]
fn a_database_error_comes_back_and_is_not_taken_for_a_missing_character() {
    let result =
        Grouping::gather("廣韻", Part::Opening, &["東".into()], &Watched::sample(Some("多")));
    let Err(stet::Error::Call(error)) = result else { panic!("the call should have ended") };
    let own: io::Error = error.into_own(|other| io::Error::other(other.to_string()));
    assert_eq!(own.kind(), io::ErrorKind::TimedOut);
}

#[test]
fn an_entry_without_a_citation_is_refused() {
    let database = Database::parse("a\t7\t東\t德\t紅\t").unwrap();
    let result = Grouping::gather("a", Part::Ending, &["東".into()], &database);
    assert!(matches!(result, Err(stet::Error::Failed(BadEntry::Uncited(EntryId(7))))));
}

/// Gives every character the same entry. Unlike a table's, its speller can be blank.
struct OneEntry(Entry);

impl Dictionary for OneEntry {
    fn readings(&self, _edition: String, _character: String) -> Result<Vec<Entry>, BoxError> {
        Ok(vec![self.0.clone()])
    }
}

#[test]
fn an_illegible_speller_can_be_told_from_a_blank_one() {
    let (opening, ending) = (Some("□".into()), Some("\u{200B}".into()));
    let database = OneEntry(Entry { id: EntryId(7), citation: "p. 1".into(), opening, ending });
    let [opening, ending] = [Part::Opening, Part::Ending]
        .map(|part| Grouping::gather("a", part, &["東".into()], &database));
    assert!(matches!(opening, Err(stet::Error::Failed(BadEntry::IllegibleSpeller(EntryId(7))))));
    assert!(matches!(ending, Err(stet::Error::Failed(BadEntry::BlankSpeller(EntryId(7))))));
}

#[test]
fn a_bad_hold_can_be_told_from_a_bad_rhyme() {
    use GroupingProposeHoldingFailure as Failure;

    let database = Database::parse("a\t7\t東\t德\t紅\tp. 1").unwrap();
    let grouping = Grouping::gather("a", Part::Ending, &["東".into()], &database).unwrap();
    let refusal = |name: &str| {
        let rhymes = [Rhyme { entry: EntryId(7), name: name.into() }];
        let result = grouping.propose_holding(&rhymes, &[EntryId(99)]);
        let Err(stet::Error::Failed(failure)) = result else { panic!("it should be refused") };
        failure
    };
    assert!(matches!(refusal("東"), Failure::UnknownEntry(UnknownEntry { id: EntryId(99) })));
    assert!(matches!(refusal("□"), Failure::BadRhyme(BadRhyme::Illegible(EntryId(7)))));
    assert_eq!(refusal("\u{200B}").to_string(), "entry 7 has a blank rhyme");
}

#[test]
fn editions_are_kept_apart() {
    let table = "a\t1\t東\t德\t紅\tp. 1\na\t2\t德\t多\t則\tp. 2\n\
                 b\t1\t東\t都\t紅\tp. 1\nb\t2\t德\t多\t則\tp. 2";
    let database = Database::parse(table).unwrap();
    let characters = ["東".into(), "德".into()];
    for (edition, class_count) in [("a", 1), ("b", 2)] {
        let grouping = Grouping::gather(edition, Part::Opening, &characters, &database).unwrap();
        assert_eq!(grouping.classes().unwrap().len(), class_count);
    }
}

#[test]
fn a_character_may_be_any_text() {
    let database = Database::parse("a\t1\t𠀀\t⿰木古\t\tp. 1\na\t2\t⿰木古\t\t\tp. 2").unwrap();
    let grouping = Grouping::gather("a", Part::Opening, &["𠀀".into()], &database).unwrap();
    let classes = grouping.classes().unwrap();
    let characters: Vec<_> = classes[0].readings.iter().map(|reading| &reading.character).collect();
    assert_eq!(characters, ["𠀀", "⿰木古"]);
}
