//! Puts the library's answers into words.

use std::fmt::Write;
use stet_sound_chains::{stet::BoxError, Class, EntryId, Grouping};

/// Lists the classes, and the spellers that link nothing.
pub fn classes(grouping: &Grouping) -> Result<String, BoxError> {
    let mut out = String::new();
    for class in grouping.classes()? {
        writeln!(out, "{}", readings(&class))?;
    }
    for unresolved in grouping.unresolved_spellers()? {
        let (used_in, readings) =
            (ids(&unresolved.used_in, ", "), ids(&unresolved.readings, " or "));
        writeln!(
            out,
            "Unresolved: {} in {used_in} may be read as in {readings}",
            unresolved.speller
        )?;
    }
    let unlisted = grouping.unlisted_characters()?;
    if !unlisted.is_empty() {
        writeln!(out, "Not in this edition: {}", unlisted.join(" "))?;
    }
    Ok(out)
}

fn readings(class: &Class) -> String {
    let readings: Vec<_> = class
        .readings
        .iter()
        .map(|reading| format!("{}#{}", reading.character, reading.entry.0))
        .collect();
    format!("[{}]", readings.join(" "))
}

fn ids(ids: &[EntryId], separator: &str) -> String {
    ids.iter().map(|id| format!("#{}", id.0)).collect::<Vec<_>>().join(separator)
}
