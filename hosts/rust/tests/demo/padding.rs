//! The demo's padding is just what the library calls blank, of all the characters there are.

use rhyme_report::Database;
use std::{collections::BTreeMap, sync::LazyLock};
use stet_sound_chains::{
    stet, stet::BoxError, BadEntry, Dictionary, Entry, EntryId, Grouping, Part, Rhyme,
};

/// A dictionary whose one entry is cited by whatever character is asked about.
struct Echo;

impl Dictionary for Echo {
    fn readings(&self, _edition: String, citation: String) -> Result<Vec<Entry>, BoxError> {
        Ok(vec![Entry { id: EntryId(1), citation, opening: None, ending: None }])
    }
}

fn library_calls_blank(character: char) -> bool {
    let result = Grouping::gather("", Part::Opening, &[character.into()], &Echo);
    matches!(result, Err(stet::Error::Failed(BadEntry::Uncited(_))))
}

/// The blank characters and the visible ones, without the two that end a field and a line.
static CHARACTERS: LazyLock<(Vec<char>, Vec<char>)> = LazyLock::new(|| {
    let all = ('\0'..=char::MAX).filter(|it| !['\t', '\n'].contains(it));
    all.partition(|&it| library_calls_blank(it))
});

fn is_selector(character: char) -> bool {
    matches!(u32::from(character), 0xFE00..=0xFE0F | 0xE0100..=0xE01EF)
}

type Contents = (BTreeMap<String, Vec<Entry>>, Vec<Rhyme>);

/// Returns all that the commands can learn of the edition `a`.
fn contents(table: &str) -> Result<Contents, String> {
    let read = || -> Result<Contents, BoxError> {
        let database = Database::parse(table)?;
        let mut readings = BTreeMap::new();
        for character in database.characters("a")? {
            readings.insert(character.clone(), database.readings("a".into(), character)?);
        }
        Ok((readings, database.rhymes("a")?.to_vec()))
    };
    read().map_err(|error| error.to_string())
}

#[test]
fn anything_blank_is_padding_wherever_it_can_stand() {
    // The padding goes at each < and >, and a > follows something visible.
    let table = "<# A comment>\n<\n<\t<\n\
                 <a>\t<1>\t<弓> < <宮>\t<居>\t<戎>\t<p. 1>\t<東>\n\
                 a\t2\t戎\t<\t<\tp. 2\t<";
    let padded = |before: &str, after: &str| table.replace('<', before).replace('>', after);
    let expected = contents(&padded("", ""));
    assert_eq!(expected.as_ref().unwrap().0.len(), 3);
    for &blank in &CHARACTERS.0 {
        let after = if is_selector(blank) { format!("\u{200B}{blank}") } else { blank.into() };
        assert_eq!(contents(&padded(&blank.to_string(), &after)), expected, "{blank:?}");
        let (before, after) = (format!("{blank}{blank}"), format!("{after} {blank}"));
        assert_eq!(contents(&padded(&before, &after)), expected, "{blank:?}");
    }
}

#[test]
fn a_row_whose_edition_or_characters_are_blank_is_refused() {
    for blank in &CHARACTERS.0 {
        let refusal = contents(&format!("{blank}\t1\t東\t\t\tp. 1")).unwrap_err();
        assert_eq!(refusal, "line 1 has no edition", "{blank:?}");
        let refusal = contents(&format!("a\t1\t{blank} {blank}\t\t\tp. 1")).unwrap_err();
        assert_eq!(refusal, "line 1 has no character", "{blank:?}");
    }
}

#[test]
fn just_the_selector_that_is_straight_after_a_character_belongs_to_it() {
    for selector in CHARACTERS.0.iter().filter(|&&it| is_selector(it)) {
        let kept = format!("中{selector}");
        let field = format!("{selector}{kept}{selector}");
        let (readings, rhymes) =
            contents(&format!("a\t1\t{field} 宮\t{field}\t\tp. 1\t{field}")).unwrap();
        assert_eq!(readings[&kept][0].opening.as_ref(), Some(&kept));
        assert_eq!(rhymes[0].name, kept);
    }
}

#[test]
fn nothing_visible_is_taken_for_padding() {
    for chunk in CHARACTERS.1.chunks(1_000) {
        // A row can't have these three among its characters.
        let allowed = chunk.iter().filter(|&&it| !"、，,".contains(it));
        let characters: Vec<_> = allowed.map(char::to_string).collect();
        let table = format!("a\t1\t{}\t\t\tp. 1", characters.join(" "));
        let mut found = Database::parse(&table).unwrap().characters("a").unwrap();
        found.sort();
        assert_eq!(found, characters);
    }
}

#[test]
fn a_comment_is_refused_just_if_something_visible_follows_a_carriage_return() {
    let after = |comment: String| contents(&format!("{comment}\na\t1\t東\t\t\tp. 1")).err();
    for blank in &CHARACTERS.0 {
        assert_eq!(after(format!("\r{blank}# note\r{blank}\r")), None, "{blank:?}");
        let refusal = after(format!("# note\r{blank}.\r")).unwrap_or_default();
        assert_eq!(
            refusal, "line 1 is a comment that goes on after a carriage return",
            "{blank:?}"
        );
    }
}
