//! Reading the demo's table: its fields, its comments and its editions.

use crate::helpers::*;
use rhyme_report::Database;
use stet_sound_chains::{EntryId, Part, Rhyme};

#[test]
fn a_row_with_five_or_eight_fields_is_refused() {
    for table in ["a\t1\t東\t\t", "a\t1\t東\t\t\tp. 1\t東\t"] {
        let error = classes(table, "a", Part::Opening).unwrap_err();
        assert_eq!(error.to_string(), "line 1 doesn't have six or seven fields");
    }
}

#[test]
fn a_row_with_a_field_left_out_is_refused() {
    for (whole, short) in [("同\t徒\t", "同\t"), ("同小韻\t東", "同小韻")] {
        let refusal = "line 4 doesn't have seven fields, as line 3 does";
        assert_every_command_fails(&SAMPLE.replace(whole, short), refusal);
    }
}

#[test]
fn a_table_is_read_just_if_its_rows_all_have_six_fields_or_all_have_seven() {
    let row = |edition, count: usize| {
        [edition, "1", "東", "德", "紅", "p. 1", "東", "more"][..count].join("\t")
    };
    // Every table of three rows, each of one to eight fields, on lines 2, 4 and 5.
    for code in 0..8 * 8 * 8 {
        let [first, second, third] = [code / 64, code / 8 % 8, code % 8].map(|it| it + 1);
        let table =
            format!("#\t\n{}\n\t\n{}\n{}", row("a", first), row("a", second), row("b", third));
        let differing = [(4, second), (5, third)].into_iter().find(|&(_, count)| count != first);
        let expected = match (first, differing) {
            (6 | 7, None) => None,
            (6, Some((line, _))) => {
                Some(format!("line {line} doesn't have six fields, as line 2 does"))
            }
            (7, Some((line, _))) => {
                Some(format!("line {line} doesn't have seven fields, as line 2 does"))
            }
            _ => Some("line 2 doesn't have six or seven fields".into()),
        };
        assert_eq!(Database::parse(&table).err().map(|it| it.to_string()), expected, "{table:?}");
    }
}

#[test]
fn a_row_with_an_empty_field_is_read_or_refused_but_never_dropped() {
    for blank in ["", " ", "\u{200B}"] {
        let mut read_count = 0;
        let samples = edited_samples(|_| blank.into());
        for (id, table) in &samples {
            if let Ok(found) = Database::parse(table).and_then(|database| entry(&database, *id)) {
                assert!(found.is_some(), "{id:?} was dropped");
                read_count += 1;
            }
        }
        // Of the seven fields, just the two spellers and the rhyme may be empty.
        assert_eq!(read_count, samples.len() / 7 * 3);
    }
}

#[test]
fn a_row_without_a_character_is_refused() {
    let error = classes("a\t1\t德\t\t\tp. 1\na\t2\t\t德\t\tp. 2", "a", Part::Opening).unwrap_err();
    assert_eq!(error.to_string(), "line 2 has no character");
}

#[test]
fn a_row_whose_id_is_not_a_number_is_refused() {
    let table = SAMPLE.replace("\t20\t", "\t二十\t");
    assert_every_command_fails(&table, "line 22 has a bad id");
}

#[test]
fn characters_with_a_comma_between_them_are_refused() {
    for characters in ["當、擋", "當，擋", "當, 擋"] {
        let table = SAMPLE.replace("\t20\t當", &format!("\t20\t{characters}"));
        let refusal = "line 22 has a comma among its characters, which take spaces between them";
        assert_every_command_fails(&table, refusal);
    }
}

#[test]
fn a_comma_is_refused_anywhere_among_the_characters_and_in_no_other_field() {
    for comma in ["、", "，", ","] {
        for characters in ["_", "_當", "當_", "當_擋", "當 _ 擋"] {
            let table = format!("a\t1\t{}\t\t\tp. 1", characters.replace('_', comma));
            let error = classes(&table, "a", Part::Opening).unwrap_err();
            assert!(error.to_string().starts_with("line 1 has a comma"));
        }
        assert!(Database::parse(&"#_\na_\t1\t當\t_\t_\t_\t_".replace('_', comma)).is_ok());
    }
}

#[test]
fn a_mark_in_a_speller_is_an_error_for_its_own_part() {
    let table = respelled_sample("□");
    assert_eq!(
        run_on(&table, "opening classes").unwrap_err(),
        "entry 8 has an illegible speller, which has to be given as lost\n"
    );
    assert_eq!(run_on(&table, "ending classes").unwrap(), run("ending classes").unwrap());
}

#[test]
fn a_speller_that_is_given_as_lost_is_accepted() {
    let report = run_on(&respelled_sample(""), "opening classes").unwrap();
    assert!(report.lines().any(|line| line == "[公#8 古#18]"));
}

#[test]
fn a_rhyme_may_be_empty_or_left_out_of_every_row() {
    let rows = SAMPLE.lines().map(|line| line.rsplit_once('\t').map_or(line, |(rest, _)| rest));
    for table in [SAMPLE.replace("同小韻\t東", "同小韻\t"), rows.collect::<Vec<_>>().join("\n")]
    {
        assert_eq!(run_on(&table, "opening classes"), run("opening classes"));
    }
}

#[test]
fn a_rhyme_is_optional_and_belongs_to_its_edition() {
    let table = "a\t1\t東\t\t\tp. 1\t東\na\t2\t同\t\t\tp. 2\t\na\t3\t中\t\t\tp. 3\t \n\
                 a\t4\t終\t\t\tp. 4\t\nb\t1\t冬\t\t\tp. 1\t冬";
    let database = Database::parse(table).unwrap();
    for (edition, name) in [("a", "東"), ("b", "冬")] {
        let expected = [Rhyme { entry: EntryId(1), name: name.into() }];
        assert_eq!(database.rhymes(edition).unwrap(), expected);
    }
}

#[test]
fn the_rhymes_of_the_sample_are_those_of_its_citations() {
    let database = Database::parse(SAMPLE).unwrap();
    let rhymes = database.rhymes("廣韻").unwrap();
    assert_eq!(rhymes.len(), 22);
    for rhyme in rhymes {
        let citation = entry(&database, rhyme.entry).unwrap().unwrap().citation;
        assert!(citation.starts_with(&format!("{}韻 ", rhyme.name)));
    }
}

#[test]
fn a_comment_that_ends_in_a_carriage_return_does_not_hide_a_row() {
    let table = SAMPLE.replace("廣韻\t20\t", "# note\r廣韻\t20\t");
    let refusal = "line 22 is a comment that goes on after a carriage return";
    assert_every_command_fails(&table, refusal);
    assert_eq!(answers(&SAMPLE.replace('\n', "\r\n")), answers(SAMPLE));
}

#[test]
fn only_a_line_feed_ends_a_line() {
    let table = "廣韻\t1\t東\t德\t紅\tp. 1\r# note\n";
    let report = run_on(table, "opening chain 1 1").unwrap();
    assert_eq!(report, "They meet at #1 德紅切 (p. 1\r# note)\n");
    for line_break in ['\u{B}', '\u{C}', '\u{85}', '\u{2028}', '\u{2029}'] {
        let table = SAMPLE.replace("廣韻\t20\t", &format!("# note{line_break}廣韻\t20\t"));
        let refusal = run_on(&table, "opening without 20").unwrap_err();
        assert_eq!(refusal, "entry 20 wasn't gathered\n", "{line_break:?}");
    }
}

#[test]
fn an_edition_that_the_table_lacks_is_an_error() {
    let refusal = run_with(["sample.tsv", "集韻", "opening", "classes"]).unwrap_err();
    assert_eq!(refusal, "there's no edition called 集韻\n");
}

#[test]
fn a_misspelled_edition_shows_in_the_count_of_rows() {
    let table = SAMPLE.replace("廣韻\t20\t", "廣韵\t20\t");
    let rest: Vec<_> = SAMPLE.lines().filter(|line| !line.contains("\t20\t")).collect();
    let report = run_on(&rest.join("\n"), "opening classes").unwrap();
    assert_eq!(
        run_noting(&table, "opening classes"),
        Ok((report, "Rows: 廣韻 21, 廣韵 1\n".into()))
    );
    assert_eq!(run_noting(&table, "opening without 20").unwrap_err(), "entry 20 wasn't gathered\n");
}

#[test]
fn rows_that_share_an_id_are_one_entry_and_are_each_counted() {
    let more = "廣韻\t20\t擋\t丁\t浪\t宕韻 當小韻\t\n\n# note\n集韻\t1\t東\t都\t籠\tp. 1\t東\n";
    let table = format!("{SAMPLE}{more}");
    assert_eq!(
        run_noting(&table, "opening without 20").unwrap(),
        ("Before: [擋#20 當#20]\nAfter: \n".into(), "Rows: 廣韻 23, 集韻 1\n".into())
    );
}

#[test]
fn unless_a_table_is_refused_each_row_is_in_a_class_or_counted_under_another_edition() {
    // A row's edition, and what's between its two characters.
    let rows = [("廣韻", " "), ("廣韻", "、"), ("集韻", " "), ("切韻", " ")];
    // Every three lines that are such rows or comments, with either ending, and then one good row.
    for code in 0..1_000 {
        let (mut table, mut has_slip) = (String::new(), false);
        let (mut editions, mut classes) = (vec![], String::new());
        for (id, digit) in [code / 100, code / 10 % 10, code % 10, 0].into_iter().enumerate() {
            let ending = ["\n", "\r"][digit % 2];
            has_slip |= ending == "\r";
            let Some(&(edition, between)) = rows.get(digit / 2) else {
                table += &format!("# note{ending}");
                continue;
            };
            table += &format!("{edition}\t{id}\t擋{between}當\t\t\tp. 1{ending}");
            has_slip |= between != " ";
            editions.push(edition);
            if edition == "廣韻" {
                classes += &format!("[擋#{id} 當#{id}]\n");
            }
        }
        let counts: Vec<_> = (editions.iter().enumerate())
            .filter(|&(at, edition)| !editions[..at].contains(edition))
            .map(|(_, name)| format!("{name} {}", editions.iter().filter(|&it| it == name).count()))
            .collect();
        let note =
            if counts.len() > 1 { format!("Rows: {}\n", counts.join(", ")) } else { "".into() };
        match run_noting(&table, "opening classes") {
            Ok(answer) => assert_eq!(answer, (classes, note), "{table:?}"),
            Err(error) => assert!(has_slip && error.starts_with("line "), "{table:?}: {error}"),
        }
    }
}
