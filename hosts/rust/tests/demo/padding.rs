//! Padding in the demo's table: some cases first, and then every character that there is.

use crate::helpers::*;
use rhyme_report::Database;
use std::{collections::BTreeMap, sync::LazyLock};
use stet_sound_chains::{
    stet, stet::BoxError, BadEntry, Dictionary, Entry, EntryId, Grouping, Part, Rhyme,
};

#[test]
fn a_byte_order_mark_does_not_hide_the_first_row() {
    let table = "\u{FEFF}a\t1\t當\t\t\tp. 1\na\t2\t當\t\t\tp. 2\na\t3\t都\t當\t\tp. 3";
    assert_eq!(
        classes(table, "a", Part::Opening).unwrap(),
        "[當#1]\n[當#2]\n[都#3]\nUnresolved: 當 in #3 may be read as in #1 or #2\n"
    );
}

#[test]
fn a_space_after_a_speller_does_not_hide_its_readings() {
    let table = "a\t1\t當\t當 \t\tp. 1\na\t2\t當\t當 \t\tp. 2";
    assert_eq!(
        classes(table, "a", Part::Opening).unwrap(),
        "[當#1]\n[當#2]\nUnresolved: 當 in #1, #2 may be read as in #1 or #2\n"
    );
}

#[test]
fn padding_around_any_field_changes_nothing() {
    let tidy = Database::parse(SAMPLE).unwrap();
    let expected = classes(SAMPLE, "廣韻", Part::Opening).unwrap();
    let pads = [" ", "\u{200B}", "\u{200E}", "\u{2060}", "\u{AD}", "\0"];
    let one_sided = pads.into_iter().flat_map(|pad| [(pad, ""), ("", pad)]);
    for (before, after) in one_sided.chain([("\u{3000}", "\u{A0}"), ("\u{FEFF}", "\r")]) {
        for (id, table) in edited_samples(|field| format!("{before}{field}{after}")) {
            let database = Database::parse(&table).unwrap();
            assert_eq!(entry(&database, id).unwrap(), entry(&tidy, id).unwrap());
            assert_eq!(database.rhymes("廣韻").unwrap(), tidy.rhymes("廣韻").unwrap());
            assert_eq!(classes(&table, "廣韻", Part::Opening).unwrap(), expected);
        }
        assert_eq!(classes(&format!("{before}{SAMPLE}"), "廣韻", Part::Opening).unwrap(), expected);
    }
}

#[test]
fn an_invisible_character_does_not_lose_a_reading() {
    let expected = answers(SAMPLE);
    assert_eq!(expected[1].as_deref(), Ok("No link was found. They may still sound the same.\n"));
    for padding in ['\u{200B}', '\u{200E}', '\u{2060}', '\u{AD}', '\0'] {
        for (before, after) in [("廣韻", "\t20\t"), ("\t20\t當", "\t"), ("\t6\t弓", " 宮")] {
            let padded = format!("{before}{padding}{after}");
            let table = SAMPLE.replace(&format!("{before}{after}"), &padded);
            assert_eq!(answers(&table), expected, "{padded:?}");
        }
    }
}

#[test]
fn a_field_with_only_an_invisible_character_is_empty() {
    let table = SAMPLE.replace("廣韻\t20\t", "\u{200B}\t20\t");
    assert_every_command_fails(&table, "line 22 has no edition");
    assert_eq!(answers(&respelled_sample("\u{200B}")), answers(&respelled_sample("")));
}

#[test]
fn an_invisible_character_does_not_make_another_rhyme() {
    let table = table_of(&["中 陟 弓 東\u{200B}", "中 直 眾 東", "蟲 直 中 東"]);
    assert_eq!(
        run_on(&table, "ending propose").unwrap(),
        "Nothing is proposed.
Open: 中, of weight 1
  #3 直中切 (p. 3) may read 中 as in #1 or #2
"
    );
}

#[test]
fn a_blank_rhyme_is_only_padding_so_its_row_gives_none() {
    let table = format!("{}廣韻\t1\t中\t陟\t弓\tp. 1\t\u{200B}", rhymed_table());
    assert_eq!(answers(&table), answers(&rhymed_table()));
}

#[test]
fn of_the_invisible_characters_just_a_variation_selector_makes_another_speller() {
    let classes = |after: &str| {
        let (third, fourth) = (format!("丁 中{after} 莖"), format!("蟲 中{after} 弓"));
        let table = table_of(&["中 陟 弓", "中 直 仲", &third, &fourth]);
        run_on(&table, "opening classes").unwrap()
    };
    assert_eq!(
        classes("\u{200B}"),
        "[中#1]\n[中#2]\n[丁#3]\n[蟲#4]\nUnresolved: 中 in #3, #4 may be read as in #1 or #2\n\
         Not in this edition: 直 陟\n"
    );
    for after in ["\u{FE00}", "\u{FE00}\u{200B}"] {
        let expected = "[中#1]\n[中#2]\n[丁#3 蟲#4]\nNot in this edition: 中\u{FE00} 直 陟\n";
        assert_eq!(classes(after), expected);
    }
}

#[test]
fn only_white_space_separates_the_characters_of_a_row() {
    let without = |between: &str| {
        let table = SAMPLE.replace("弓 宮", &format!("弓{between}宮"));
        run_on(&table, "ending without 6").unwrap()
    };
    for between in [" ", "\u{3000}"] {
        assert_eq!(
            without(between),
            "Before: [中#3 終#4 戎#5 宮#6 弓#6 融#7]\nAfter: [中#3] [終#4 戎#5 融#7]\n"
        );
    }
    assert_eq!(
        without("\u{200B}"),
        "Before: [終#4 戎#5 弓\u{200B}宮#6 融#7]\nAfter: [終#4 戎#5 融#7]\n"
    );
}

/// A dictionary whose one entry is cited by whatever character is asked about.
struct Echo;

impl Dictionary for Echo {
    fn readings(&self, _edition: String, citation: String) -> Result<Vec<Entry>, BoxError> {
        Ok(vec![Entry { id: EntryId(1), citation, opening: None, ending: None }])
    }
}

fn library_calls_blank(character: char) -> bool {
    let result = Grouping::gather("", Part::Opening, &[character.into()], &Echo);
    matches!(result, Err(stet::Error::Failed(BadEntry::Uncited(_))))
}

/// The blank characters and the visible ones, without the two that end a field and a line.
static CHARACTERS: LazyLock<(Vec<char>, Vec<char>)> = LazyLock::new(|| {
    let all = ('\0'..=char::MAX).filter(|it| !['\t', '\n'].contains(it));
    all.partition(|&it| library_calls_blank(it))
});

fn is_selector(character: char) -> bool {
    matches!(u32::from(character), 0xFE00..=0xFE0F | 0xE0100..=0xE01EF)
}

type Contents = (BTreeMap<String, Vec<Entry>>, Vec<Rhyme>);

/// Returns all that the commands can learn of the edition `a`.
fn contents(table: &str) -> Result<Contents, String> {
    let read = || -> Result<Contents, BoxError> {
        let database = Database::parse(table)?;
        let mut readings = BTreeMap::new();
        for character in database.characters("a")? {
            readings.insert(character.clone(), database.readings("a".into(), character)?);
        }
        Ok((readings, database.rhymes("a")?.to_vec()))
    };
    read().map_err(|error| error.to_string())
}

#[test]
fn anything_blank_is_padding_wherever_it_can_stand() {
    // The padding goes at each < and >, and a > follows something visible.
    let table = "<# A comment>\n<\n<\t<\n\
                 <a>\t<1>\t<弓> < <宮>\t<居>\t<戎>\t<p. 1>\t<東>\n\
                 a\t2\t戎\t<\t<\tp. 2\t<";
    let padded = |before: &str, after: &str| table.replace('<', before).replace('>', after);
    let expected = contents(&padded("", ""));
    assert_eq!(expected.as_ref().unwrap().0.len(), 3);
    for &blank in &CHARACTERS.0 {
        let after = if is_selector(blank) { format!("\u{200B}{blank}") } else { blank.into() };
        assert_eq!(contents(&padded(&blank.to_string(), &after)), expected, "{blank:?}");
        let (before, after) = (format!("{blank}{blank}"), format!("{after} {blank}"));
        assert_eq!(contents(&padded(&before, &after)), expected, "{blank:?}");
    }
}

#[test]
fn a_row_whose_edition_or_characters_are_blank_is_refused() {
    for blank in &CHARACTERS.0 {
        let refusal = contents(&format!("{blank}\t1\t東\t\t\tp. 1")).unwrap_err();
        assert_eq!(refusal, "line 1 has no edition", "{blank:?}");
        let refusal = contents(&format!("a\t1\t{blank} {blank}\t\t\tp. 1")).unwrap_err();
        assert_eq!(refusal, "line 1 has no character", "{blank:?}");
    }
}

#[test]
fn just_the_selector_that_is_straight_after_a_character_belongs_to_it() {
    for selector in CHARACTERS.0.iter().filter(|&&it| is_selector(it)) {
        let kept = format!("中{selector}");
        let field = format!("{selector}{kept}{selector}");
        let (readings, rhymes) =
            contents(&format!("a\t1\t{field} 宮\t{field}\t\tp. 1\t{field}")).unwrap();
        assert_eq!(readings[&kept][0].opening.as_ref(), Some(&kept));
        assert_eq!(rhymes[0].name, kept);
    }
}

#[test]
fn nothing_visible_is_taken_for_padding() {
    for chunk in CHARACTERS.1.chunks(1_000) {
        // A row can't have these three among its characters.
        let allowed = chunk.iter().filter(|&&it| !"、，,".contains(it));
        let characters: Vec<_> = allowed.map(char::to_string).collect();
        let table = format!("a\t1\t{}\t\t\tp. 1", characters.join(" "));
        let mut found = Database::parse(&table).unwrap().characters("a").unwrap();
        found.sort();
        assert_eq!(found, characters);
    }
}

#[test]
fn a_comment_is_refused_just_if_something_visible_follows_a_carriage_return() {
    let after = |comment: String| contents(&format!("{comment}\na\t1\t東\t\t\tp. 1")).err();
    for blank in &CHARACTERS.0 {
        assert_eq!(after(format!("\r{blank}# note\r{blank}\r")), None, "{blank:?}");
        let refusal = after(format!("# note\r{blank}.\r")).unwrap_or_default();
        assert_eq!(
            refusal, "line 1 is a comment that goes on after a carriage return",
            "{blank:?}"
        );
    }
}
