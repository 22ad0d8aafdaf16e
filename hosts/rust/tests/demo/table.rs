//! Reading the demo's table.

use crate::helpers::*;
use rhyme_report::{report, Database};
use stet_sound_chains::{stet::BoxError, Entry, EntryId, Grouping, Part, Rhyme};

/// Returns the report of an edition's classes.
fn classes(table: &str, edition: &str, part: Part) -> Result<String, BoxError> {
    let database = Database::parse(table)?;
    report::classes(&Grouping::gather(edition, part, &database.characters(edition)?, &database)?)
}

#[test]
fn a_byte_order_mark_does_not_hide_the_first_row() {
    let table = "\u{FEFF}a\t1\t當\t\t\tp. 1\na\t2\t當\t\t\tp. 2\na\t3\t都\t當\t\tp. 3";
    assert_eq!(
        classes(table, "a", Part::Opening).unwrap(),
        "[當#1]\n[當#2]\n[都#3]\nUnresolved: 當 in #3 may be read as in #1 or #2\n"
    );
}

#[test]
fn a_space_after_a_speller_does_not_hide_its_readings() {
    let table = "a\t1\t當\t當 \t\tp. 1\na\t2\t當\t當 \t\tp. 2";
    assert_eq!(
        classes(table, "a", Part::Opening).unwrap(),
        "[當#1]\n[當#2]\nUnresolved: 當 in #1, #2 may be read as in #1 or #2\n"
    );
}

#[test]
fn a_row_without_a_character_is_refused() {
    let error = classes("a\t1\t德\t\t\tp. 1\na\t2\t\t德\t\tp. 2", "a", Part::Opening).unwrap_err();
    assert_eq!(error.to_string(), "line 2 has no character");
}

/// Returns the sample with one field changed, in every way, along with that row's id.
fn edited_samples(edit: impl Fn(&str) -> String) -> Vec<(EntryId, String)> {
    let lines: Vec<&str> = SAMPLE.lines().collect();
    let mut samples = vec![];
    for (row, line) in lines.iter().enumerate().filter(|(_, line)| !line.starts_with('#')) {
        let fields: Vec<&str> = line.split('\t').collect();
        for column in 0..fields.len() {
            let edited = replaced(&fields, column, &edit(fields[column])).join("\t");
            let id = EntryId(fields[1].parse().unwrap());
            samples.push((id, replaced(&lines, row, &edited).join("\n")));
        }
    }
    samples
}

fn replaced<'a>(items: &[&'a str], at: usize, item: &'a str) -> Vec<&'a str> {
    [&items[..at], &[item], &items[at + 1..]].concat()
}

fn entry(database: &Database, id: EntryId) -> Result<Option<Entry>, BoxError> {
    let grouping =
        Grouping::gather("廣韻", Part::Opening, &database.characters("廣韻")?, database)?;
    Ok(grouping.entry(id)?)
}

#[test]
fn padding_around_any_field_changes_nothing() {
    let tidy = Database::parse(SAMPLE).unwrap();
    let expected = classes(SAMPLE, "廣韻", Part::Opening).unwrap();
    let pads = [" ", "\u{200B}", "\u{200E}", "\u{2060}", "\u{AD}", "\0"];
    let one_sided = pads.into_iter().flat_map(|pad| [(pad, ""), ("", pad)]);
    for (before, after) in one_sided.chain([("\u{3000}", "\u{A0}"), ("\u{FEFF}", "\r")]) {
        for (id, table) in edited_samples(|field| format!("{before}{field}{after}")) {
            let database = Database::parse(&table).unwrap();
            assert_eq!(entry(&database, id).unwrap(), entry(&tidy, id).unwrap());
            assert_eq!(database.rhymes("廣韻").unwrap(), tidy.rhymes("廣韻").unwrap());
            assert_eq!(classes(&table, "廣韻", Part::Opening).unwrap(), expected);
        }
        assert_eq!(classes(&format!("{before}{SAMPLE}"), "廣韻", Part::Opening).unwrap(), expected);
    }
}

#[test]
fn a_row_with_an_empty_field_is_read_or_refused_but_never_dropped() {
    for blank in ["", " ", "\u{200B}"] {
        let mut read_count = 0;
        let samples = edited_samples(|_| blank.into());
        for (id, table) in &samples {
            if let Ok(found) = Database::parse(table).and_then(|database| entry(&database, *id)) {
                assert!(found.is_some(), "{id:?} was dropped");
                read_count += 1;
            }
        }
        // Of the seven fields, just the two spellers and the rhyme may be empty.
        assert_eq!(read_count, samples.len() / 7 * 3);
    }
}

#[test]
fn a_rhyme_is_optional_and_belongs_to_its_edition() {
    let table = "a\t1\t東\t\t\tp. 1\t東\na\t2\t同\t\t\tp. 2\t\na\t3\t中\t\t\tp. 3\t \n\
                 a\t4\t終\t\t\tp. 4\t\nb\t1\t冬\t\t\tp. 1\t冬";
    let database = Database::parse(table).unwrap();
    for (edition, name) in [("a", "東"), ("b", "冬")] {
        let expected = [Rhyme { entry: EntryId(1), name: name.into() }];
        assert_eq!(database.rhymes(edition).unwrap(), expected);
    }
}

#[test]
fn a_row_with_five_or_eight_fields_is_refused() {
    for table in ["a\t1\t東\t\t", "a\t1\t東\t\t\tp. 1\t東\t"] {
        let error = classes(table, "a", Part::Opening).unwrap_err();
        assert_eq!(error.to_string(), "line 1 doesn't have six or seven fields");
    }
}

#[test]
fn the_rhymes_of_the_sample_are_those_of_its_citations() {
    let database = Database::parse(SAMPLE).unwrap();
    let rhymes = database.rhymes("廣韻").unwrap();
    assert_eq!(rhymes.len(), 22);
    for rhyme in rhymes {
        let citation = entry(&database, rhyme.entry).unwrap().unwrap().citation;
        assert!(citation.starts_with(&format!("{}韻 ", rhyme.name)));
    }
}

#[test]
fn a_table_is_read_just_if_its_rows_all_have_six_fields_or_all_have_seven() {
    let row = |edition, count: usize| {
        [edition, "1", "東", "德", "紅", "p. 1", "東", "more"][..count].join("\t")
    };
    // Every table of three rows, each of one to eight fields, on lines 2, 4 and 5.
    for code in 0..8 * 8 * 8 {
        let [first, second, third] = [code / 64, code / 8 % 8, code % 8].map(|it| it + 1);
        let table =
            format!("#\t\n{}\n\t\n{}\n{}", row("a", first), row("a", second), row("b", third));
        let differing = [(4, second), (5, third)].into_iter().find(|&(_, count)| count != first);
        let expected = match (first, differing) {
            (6 | 7, None) => None,
            (6, Some((line, _))) => {
                Some(format!("line {line} doesn't have six fields, as line 2 does"))
            }
            (7, Some((line, _))) => {
                Some(format!("line {line} doesn't have seven fields, as line 2 does"))
            }
            _ => Some("line 2 doesn't have six or seven fields".into()),
        };
        assert_eq!(Database::parse(&table).err().map(|it| it.to_string()), expected, "{table:?}");
    }
}

#[test]
fn a_comma_is_refused_anywhere_among_the_characters_and_in_no_other_field() {
    for comma in ["、", "，", ","] {
        for characters in ["_", "_當", "當_", "當_擋", "當 _ 擋"] {
            let table = format!("a\t1\t{}\t\t\tp. 1", characters.replace('_', comma));
            let error = classes(&table, "a", Part::Opening).unwrap_err();
            assert!(error.to_string().starts_with("line 1 has a comma"));
        }
        assert!(Database::parse(&"#_\na_\t1\t當\t_\t_\t_\t_".replace('_', comma)).is_ok());
    }
}
