use crate::padding::unpadded;
use std::{array, collections::HashMap};
use stet_sound_chains::{stet::BoxError, Dictionary, Entry, EntryId, Rhyme};

/// Stands in for the phonologists' database.
pub struct Database {
    editions: HashMap<String, Edition>,
}

#[derive(Default)]
struct Edition {
    /// How many other editions appear before it in the table.
    position: usize,
    row_count: usize,
    /// The entries of each character.
    readings: HashMap<String, Vec<Entry>>,
    rhymes: Vec<Rhyme>,
}

/// A line's fields, without their padding.
struct Row<'a> {
    /// The last is the rhyme, which is empty if the line leaves it out.
    fields: [&'a str; 7],
    /// How many fields the line has, in words.
    width: &'static str,
}

impl Row<'_> {
    /// Returns none unless the line has six or seven fields.
    fn split(line: &str) -> Option<Row<'_>> {
        let mut fields: Vec<&str> = line.split('\t').map(unpadded).collect();
        let width = match fields.len() {
            6 => "six",
            7 => "seven",
            _ => return None,
        };
        fields.resize(7, "");
        Some(Row { fields: array::from_fn(|at| fields[at]), width })
    }
}

impl Database {
    /// Reads a table in the form of sample.tsv. An empty speller is one that's lost, an empty
    /// rhyme is none, and padding around a field or a character is ignored.
    pub fn parse(table: &str) -> Result<Database, BoxError> {
        let mut database = Database { editions: HashMap::new() };
        let mut first_row = None;
        for (line, number) in table.lines().zip(1..) {
            let refusal = |fault: &str| BoxError::from(format!("line {number} {fault}"));
            let text = unpadded(line);
            // An editor may show what follows the carriage return as a row.
            if text.starts_with('#') && text.contains('\r') {
                return Err(refusal("is a comment that goes on after a carriage return"));
            }
            if text.is_empty() || text.starts_with('#') {
                continue;
            }
            let row = match (Row::split(line), first_row) {
                (Some(row), None) => row,
                (Some(row), Some((_, width))) if row.width == width => row,
                // Otherwise a row of seven fields that has lost one would pass for a row of six.
                (_, Some((first, width))) => {
                    return Err(refusal(&format!(
                        "doesn't have {width} fields, as line {first} does"
                    )));
                }
                (None, None) => return Err(refusal("doesn't have six or seven fields")),
            };
            first_row.get_or_insert((number, row.width));
            database.add_row(row).map_err(refusal)?;
        }
        Ok(database)
    }

    /// Adds a row to its edition, or says what's wrong with it.
    fn add_row(&mut self, row: Row) -> Result<(), &'static str> {
        let [edition, id, characters, opening, ending, citation, rhyme] = row.fields;
        if edition.is_empty() {
            return Err("has no edition");
        }
        if characters.is_empty() {
            return Err("has no character");
        }
        let id = id.parse().map_err(|_| "has a bad id")?;
        // They would be taken for one character, and each would lose this reading.
        if characters.contains(['、', '，', ',']) {
            return Err("has a comma among its characters, which take spaces between them");
        }
        let entry = Entry {
            id: EntryId(id),
            citation: citation.into(),
            opening: unless_lost(opening),
            ending: unless_lost(ending),
        };
        let position = self.editions.len();
        let edition = self
            .editions
            .entry(edition.into())
            .or_insert(Edition { position, ..Edition::default() });
        edition.row_count += 1;
        for character in characters.split_whitespace().map(unpadded).filter(|it| !it.is_empty()) {
            edition.readings.entry(character.into()).or_default().push(entry.clone());
        }
        if !rhyme.is_empty() {
            edition.rhymes.push(Rhyme { entry: entry.id, name: rhyme.into() });
        }
        Ok(())
    }

    /// Returns each edition's name and number of rows, in order of first appearance.
    pub fn row_counts(&self) -> Vec<(&str, usize)> {
        let mut editions: Vec<_> = self.editions.iter().collect();
        editions.sort_by_key(|(_, edition)| edition.position);
        editions.into_iter().map(|(name, edition)| (name.as_str(), edition.row_count)).collect()
    }

    /// Returns every character of an edition.
    pub fn characters(&self, edition: &str) -> Result<Vec<String>, BoxError> {
        Ok(self.edition(edition)?.readings.keys().cloned().collect())
    }

    /// Returns the rhymes that an edition's rows give, in the order of the table.
    pub fn rhymes(&self, edition: &str) -> Result<&[Rhyme], BoxError> {
        Ok(&self.edition(edition)?.rhymes)
    }

    fn edition(&self, name: &str) -> Result<&Edition, BoxError> {
        Ok(self.editions.get(name).ok_or_else(|| format!("there's no edition called {name}"))?)
    }
}

impl Dictionary for Database {
    fn readings(&self, edition: String, character: String) -> Result<Vec<Entry>, BoxError> {
        Ok(self.edition(&edition)?.readings.get(&character).cloned().unwrap_or_default())
    }
}

fn unless_lost(speller: &str) -> Option<String> {
    (!speller.is_empty()).then(|| speller.into())
}
