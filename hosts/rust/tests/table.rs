//! Reading the demo's table.

use rhyme_report::{report, Database};
use stet_sound_chains::{stet::BoxError, Grouping, Part};

/// Returns the report of an edition's classes.
fn classes(table: &str, edition: &str, part: Part) -> Result<String, BoxError> {
    let database = Database::parse(table)?;
    report::classes(&Grouping::gather(edition, part, &database.characters(edition)?, &database)?)
}

#[test]
fn a_byte_order_mark_does_not_hide_the_first_row() {
    let table = "\u{FEFF}a\t1\t當\t\t\tp. 1\na\t2\t當\t\t\tp. 2\na\t3\t都\t當\t\tp. 3";
    assert_eq!(
        classes(table, "a", Part::Opening).unwrap(),
        "[當#1]\n[當#2]\n[都#3]\nUnresolved: 當 in #3 may be read as in #1 or #2\n"
    );
}

#[test]
fn a_space_after_a_speller_does_not_hide_its_readings() {
    let table = "a\t1\t當\t當 \t\tp. 1\na\t2\t當\t當 \t\tp. 2";
    assert_eq!(
        classes(table, "a", Part::Opening).unwrap(),
        "[當#1]\n[當#2]\nUnresolved: 當 in #1, #2 may be read as in #1 or #2\n"
    );
}

#[test]
fn a_row_without_a_character_is_refused() {
    let error = classes("a\t1\t德\t\t\tp. 1\na\t2\t\t德\t\tp. 2", "a", Part::Opening).unwrap_err();
    assert_eq!(error.to_string(), "line 2 has no character");
}
