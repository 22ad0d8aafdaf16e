use crate::padding::unpadded;
use std::collections::HashMap;
use stet_sound_chains::{stet::BoxError, Dictionary, Entry, EntryId, Rhyme};

/// Stands in for the phonologists' database.
pub struct Database {
    editions: HashMap<String, Edition>,
}

#[derive(Default)]
struct Edition {
    /// The entries of each character.
    readings: HashMap<String, Vec<Entry>>,
    rhymes: Vec<Rhyme>,
}

impl Database {
    /// Reads a table in the form of sample.tsv. An empty speller is one that's lost, an empty
    /// rhyme is none, and padding around a field or a character is ignored.
    pub fn parse(table: &str) -> Result<Database, BoxError> {
        let mut editions = HashMap::<String, Edition>::new();
        let mut first_row = None;
        for (line, number) in table.lines().zip(1..) {
            if unpadded(line).is_empty() || unpadded(line).starts_with('#') {
                continue;
            }
            let mut fields: Vec<&str> = line.split('\t').map(unpadded).collect();
            // Otherwise a row of seven fields that has lost one would pass for a row of six.
            let (first, field_count) = *first_row.get_or_insert((number, fields.len()));
            if fields.len() != field_count {
                let count = if field_count == 6 { "six" } else { "seven" };
                let fault = format!("doesn't have {count} fields, as line {first} does");
                return Err(format!("line {number} {fault}").into());
            }
            if fields.len() == 6 {
                fields.push("");
            }
            let [edition, id, characters, opening, ending, citation, rhyme] = fields[..] else {
                return Err(format!("line {number} doesn't have six or seven fields").into());
            };
            if edition.is_empty() {
                return Err(format!("line {number} has no edition").into());
            }
            if characters.is_empty() {
                return Err(format!("line {number} has no character").into());
            }
            let id = id.parse().map_err(|_| format!("line {number} has a bad id"))?;
            let entry = Entry {
                id: EntryId(id),
                citation: citation.into(),
                opening: legible(opening),
                ending: legible(ending),
            };
            let edition = editions.entry(edition.into()).or_default();
            let characters = characters.split_whitespace().map(unpadded);
            for character in characters.filter(|it| !it.is_empty()) {
                edition.readings.entry(character.into()).or_default().push(entry.clone());
            }
            if !rhyme.is_empty() {
                edition.rhymes.push(Rhyme { entry: entry.id, name: rhyme.into() });
            }
        }
        Ok(Database { editions })
    }

    /// Returns every character of an edition.
    pub fn characters(&self, edition: &str) -> Result<Vec<String>, BoxError> {
        Ok(self.edition(edition)?.readings.keys().cloned().collect())
    }

    /// Returns the rhymes that an edition's rows give, in the order of the table.
    pub fn rhymes(&self, edition: &str) -> Result<&[Rhyme], BoxError> {
        Ok(&self.edition(edition)?.rhymes)
    }

    fn edition(&self, name: &str) -> Result<&Edition, BoxError> {
        Ok(self.editions.get(name).ok_or_else(|| format!("there's no edition called {name}"))?)
    }
}

impl Dictionary for Database {
    fn readings(&self, edition: String, character: String) -> Result<Vec<Entry>, BoxError> {
        Ok(self.edition(&edition)?.readings.get(&character).cloned().unwrap_or_default())
    }
}

fn legible(speller: &str) -> Option<String> {
    (!speller.is_empty()).then(|| speller.into())
}
