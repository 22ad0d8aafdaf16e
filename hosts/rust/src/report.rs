//! Puts the library's answers into words.

use crate::Database;
use std::{collections::HashSet, fmt::Write};
use stet_sound_chains::{
    stet::BoxError, Basis, Choice, Class, Connection, Doubt, Effect, Entry, EntryId, Grouping,
    Link, MeetingPoint, Objection, Rhyme,
};

/// Lists the classes, and the spellers that link nothing.
pub fn classes(grouping: &Grouping) -> Result<String, BoxError> {
    let mut out = String::new();
    for class in grouping.classes()? {
        writeln!(out, "{}", readings(&class))?;
    }
    for unresolved in grouping.unresolved_spellers()? {
        let (used_in, readings) =
            (ids(&unresolved.used_in, ", "), ids(&unresolved.readings, " or "));
        writeln!(
            out,
            "Unresolved: {} in {used_in} may be read as in {readings}",
            unresolved.speller
        )?;
    }
    let unlisted = grouping.unlisted_characters()?;
    if !unlisted.is_empty() {
        writeln!(out, "Not in this edition: {}", unlisted.join(" "))?;
    }
    Ok(out)
}

/// Cites the entries that link two others.
pub fn chain(grouping: &Grouping, first: EntryId, second: EntryId) -> Result<String, BoxError> {
    let Connection::Linked(chain) = grouping.connection(first, second)? else {
        return Ok("No link was found. They may still sound the same.\n".into());
    };
    let mut out = String::new();
    for link in chain.from_first.iter().chain(&chain.from_second) {
        writeln!(out, "{}", step(link))?;
    }
    match chain.meeting {
        MeetingPoint::Entry(entry) => writeln!(out, "They meet at {}", cite(&entry))?,
        MeetingPoint::Unlisted(speller) => writeln!(out, "They meet at the speller {speller}")?,
    }
    Ok(out)
}

/// Shows the classes that some choices would change.
pub fn effect(grouping: &Grouping, choices: &[Choice]) -> Result<String, BoxError> {
    Ok(change(&grouping.effect_of(choices)?))
}

/// Lists the entries whose removal would split a class.
pub fn critical(grouping: &Grouping) -> Result<String, BoxError> {
    let mut out = String::new();
    for found in grouping.critical_entries()? {
        let pieces: Vec<_> = found.pieces.iter().map(i64::to_string).collect();
        writeln!(out, "{} holds together {} entries", cite(&found.entry), pieces.join(" + "))?;
    }
    Ok(out)
}

/// Shows what would be left of an entry's class without it.
pub fn removal(grouping: &Grouping, id: EntryId) -> Result<String, BoxError> {
    Ok(change(&grouping.effect_of_removing(id)?))
}

/// Lists the choices that need no guess, and then the doubts that are left, marking the held ones.
pub fn advice_holding(
    grouping: &Grouping,
    rhymes: &[Rhyme],
    held: &[EntryId],
) -> Result<String, BoxError> {
    let advice = grouping.propose_holding(rhymes, held)?;
    let held: HashSet<_> = held.iter().collect();
    let mut out = String::new();
    if advice.proposals.is_empty() {
        writeln!(out, "Nothing is proposed.")?;
    }
    for proposal in &advice.proposals {
        writeln!(out, "Round {}: {}", proposal.round, typed(&proposal.choice))?;
        writeln!(out, "  {}", candidates(&proposal.doubt))?;
    }
    if advice.open.is_empty() {
        writeln!(out, "Nothing is open.")?;
    }
    for open in &advice.open {
        writeln!(out, "Open: {}, of weight {}", open.speller, open.weight)?;
        for doubt in &open.doubts {
            let mark = if held.contains(&doubt.entry.id) { " (held)" } else { "" };
            writeln!(out, "  {}{mark}", candidates(doubt))?;
        }
    }
    Ok(out)
}

/// Counts each edition's rows if there are several editions, since one may be a misspelling.
pub fn rows(database: &Database) -> Option<String> {
    let counts: Vec<_> =
        database.row_counts().iter().map(|(edition, count)| format!("{edition} {count}")).collect();
    (counts.len() > 1).then(|| format!("Rows: {}", counts.join(", ")))
}

/// Writes a choice as it's given on the command line.
fn typed(choice: &Choice) -> String {
    let only_in = choice.only_in.map(|id| format!("@{}", id.0)).unwrap_or_default();
    format!("{}={}{only_in}", choice.speller, choice.reading.0)
}

fn candidates(doubt: &Doubt) -> String {
    let (entry, speller) = (cite(&doubt.entry), &doubt.speller);
    let mut clauses = vec![if doubt.candidates.is_empty() {
        format!("{entry} has no candidate for {speller}")
    } else {
        format!("{entry} may read {speller} as in {}", ids(&doubt.candidates, " or "))
    }];
    clauses.extend(doubt.ruled_out.iter().map(|it| match it.reason {
        Objection::EntryItself => format!("#{} is the entry itself", it.reading.0),
        Objection::OtherRhyme => format!("#{} is in another rhyme", it.reading.0),
    }));
    clauses.join("; ")
}

fn change(effect: &Effect) -> String {
    if effect.before.is_empty() {
        return "No class would change.\n".into();
    }
    format!("Before: {}\nAfter: {}\n", in_a_row(&effect.before), in_a_row(&effect.after))
}

fn in_a_row(classes: &[Class]) -> String {
    classes.iter().map(readings).collect::<Vec<_>>().join(" ")
}

fn step(link: &Link) -> String {
    let basis = match link.basis {
        Basis::OnlyReading(id) => format!("whose only reading is #{}", id.0),
        Basis::Chosen(id) => format!("whose reading #{} was chosen", id.0),
        Basis::Unlisted => "which isn't in this edition".into(),
    };
    format!("{} is spelled with {}, {basis}", cite(&link.entry), link.speller)
}

fn cite(entry: &Entry) -> String {
    let [opening, ending] = [&entry.opening, &entry.ending].map(|it| it.as_deref().unwrap_or("□"));
    format!("#{} {opening}{ending}切 ({})", entry.id.0, entry.citation)
}

fn readings(class: &Class) -> String {
    let readings: Vec<_> = class
        .readings
        .iter()
        .map(|reading| format!("{}#{}", reading.character, reading.entry.0))
        .collect();
    format!("[{}]", readings.join(" "))
}

fn ids(ids: &[EntryId], separator: &str) -> String {
    ids.iter().map(|id| format!("#{}", id.0)).collect::<Vec<_>>().join(separator)
}
