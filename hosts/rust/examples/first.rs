use stet_sound_chains::{stet::BoxError, Connection, Dictionary, Entry, EntryId, Grouping, Part};

struct Database;

impl Dictionary for Database {
    fn readings(&self, _edition: String, character: String) -> Result<Vec<Entry>, BoxError> {
        let (id, opening, ending, citation) = match character.as_str() {
            "東" => (1, "德", "紅", "東韻 東小韻"),
            "德" | "得" => (2, "多", "則", "德韻 德小韻"),
            "多" => (3, "得", "何", "歌韻 多小韻"),
            _ => return Ok(vec![]),
        };
        let (opening, ending) = (Some(opening.into()), Some(ending.into()));
        Ok(vec![Entry { id: EntryId(id), citation: citation.into(), opening, ending }])
    }
}

fn main() -> Result<(), BoxError> {
    let grouping = Grouping::gather("廣韻", Part::Opening, &["東".into()], &Database)?;
    if let Connection::Linked(chain) = grouping.connection(EntryId(1), EntryId(3))? {
        for link in chain.from_first.iter().chain(&chain.from_second) {
            println!("{} is spelled with {}", link.entry.citation, link.speller);
        }
    }
    for critical in grouping.critical_entries()? {
        println!("The class depends on {}", critical.entry.citation);
    }
    Ok(())
}
