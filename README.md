# Sound chains
A rhyme dictionary spells a syllable with two other characters (反切), one for its opening sound and one for its ending. This library follows those spellers through your Rust database, groups the readings that they connect (系聯), and shows which single entries each class depends on.

## Using it
Build the crate, and add `stet_sound_chains = { path = "dist/rust" }` to your dependencies:

    stet release sound_chains.stet --lib rust -o dist/rust

Then implement `Dictionary`, whose one method returns an entry for each reading of a character. Homophones that share one spelling (a 小韻) should return the same entry, with the same id. Give an illegible speller as `None`, and not as a mark such as □, which would be taken for a character.

```rust
use stet_sound_chains::{stet::BoxError, Connection, Dictionary, Entry, EntryId, Grouping, Part};

struct Database;

impl Dictionary for Database {
    fn readings(&self, _edition: String, character: String) -> Result<Vec<Entry>, BoxError> {
        let (id, opening, ending, citation) = match character.as_str() {
            "東" => (1, "德", "紅", "東韻 東小韻"),
            "德" | "得" => (2, "多", "則", "德韻 德小韻"),
            "多" => (3, "得", "何", "歌韻 多小韻"),
            _ => return Ok(vec![]),
        };
        let (opening, ending) = (Some(opening.into()), Some(ending.into()));
        Ok(vec![Entry { id: EntryId(id), citation: citation.into(), opening, ending }])
    }
}

fn main() -> Result<(), BoxError> {
    let grouping = Grouping::gather("廣韻", Part::Opening, &["東".into()], &Database)?;
    if let Connection::Linked(chain) = grouping.connection(EntryId(1), EntryId(3))? {
        for link in chain.from_first.iter().chain(&chain.from_second) {
            println!("{} is spelled with {}", link.entry.citation, link.speller);
        }
    }
    for critical in grouping.critical_entries()? {
        println!("The class depends on {}", critical.entry.citation);
    }
    Ok(())
}
```

That's hosts/rust/examples/first.rs. A `Grouping` covers one edition and one part of the syllable. It never changes, doesn't call the database again, and can be shared by threads.

| Method | Returns |
|-|-|
| `gather(edition, part, characters, database)` | A grouping of those characters, and of every speller that they lead to |
| `classes()` | The readings in each class |
| `connection(first, second)` | A shortest chain of cited entries between two entries, or `NoLinkFound` |
| `critical_entries()` | The entries whose removal would split a class, and the sizes of the pieces |
| `effect_of_removing(id)` | An entry's class, and what would be left of it |
| `unresolved_spellers()` | The spellers that link nothing, because they have several readings |
| `effect_of(choices)` | The classes that choosing among those readings would change, before and after |
| `with_choices(choices)` | A new grouping with the choices made. Keep the old one to take them back |
| `unlisted_characters()`, `entry(id)` | The characters that the edition lacks, and one entry |

An entry can only be critical for the readings that were gathered, so pass every character to find them all. NOTES.md has the finer rules.

## The demo
hosts/rust is a small caller that reads a table of entries. Once the crate is built:

    cd hosts/rust
    cargo run -q --example first
    cargo run -q -- sample.tsv 廣韻 opening classes
    cargo run -q -- sample.tsv 廣韻 ending chain 10 2
    cargo run -q -- sample.tsv 廣韻 ending critical
    cargo run -q -- sample.tsv 廣韻 ending without 1
    cargo run -q -- sample.tsv 廣韻 opening effect 當=15
    cargo run -q -- sample.tsv 廣韻 opening 當=15 chain 17 11

test/hosts.sh builds the crate and runs the caller's tests. On a generated dictionary of 54,000 readings in 4,500 entries, gathering takes about 50 ms, listing the classes 16 ms, and finding the critical entries or one effect under 5 ms.

## What's proved
- Gathering looks up each character that you ask for and each speller that turns up, in the edition that you name, and keeps every reading that the database returns.
- Each of those readings is in just one class, and entries that a spelling links are in the same class.
- Any two entries of a class have an unbroken chain of gathered entries, and `connection` always finds one. It finds none between classes.
- Every link of a chain is its entry's speller for the grouping's own part, so opening sounds and endings are never mixed.
- A speller with several readings links only to the one that the grouping's choices name, which is a reading of that speller. A new grouping has no choices.

No answer can say that two classes sound different, since the types have no such case.

## What's only tested
The critical entries, the effects of choices and removals, that your choices are the ones applied, and the list of unresolved spellers are compared with a slow model on generated dictionaries. So are the classes, which also shows that no reading is invented or listed twice. The critical entries are checked too by really deleting each entry from 4,000 small dictionaries.

That a chain is the shortest, the order of results, the refusal of blank citations, bad entries and bad choices, and the Rust caller are only tested.
