# Sound chains
A rhyme dictionary spells a syllable with two other characters (反切), one for its opening sound and one for its ending. This library follows those spellers through your Rust database, groups the readings that they connect (系聯), and shows which single entries each class depends on.

## Using it
Build the crate, and add `stet_sound_chains = { path = "dist/rust" }` to your dependencies:

    stet release sound_chains.stet --lib rust -o dist/rust

Then implement `Dictionary`, whose one method returns an entry for each reading of a character. Homophones that share one spelling (a 小韻) should return the same entry, with the same id.

Give an illegible speller as lost, which is `None`. Gathering fails with `BadEntry::IllegibleSpeller` if a speller for the part being grouped has one of six marks anywhere in it, as ⿰木□ does, even if the edition lists the mark as a character. They are □ (U+25A1), ■ (U+25A0), 〓 (U+3013), the replacement character (U+FFFD), ? (U+003F) and ？ (U+FF1F). Any other placeholder is taken for a character, and so can join the entries that share it. A mark is accepted in a citation, in the speller for the other part, and as a character that you ask about.

```rust
use stet_sound_chains::{stet::BoxError, Connection, Dictionary, Entry, EntryId, Grouping, Part};

struct Database;

impl Dictionary for Database {
    fn readings(&self, _edition: String, character: String) -> Result<Vec<Entry>, BoxError> {
        let (id, opening, ending, citation) = match character.as_str() {
            "東" => (1, "德", "紅", "東韻 東小韻"),
            "德" | "得" => (2, "多", "則", "德韻 德小韻"),
            "多" => (3, "得", "何", "歌韻 多小韻"),
            _ => return Ok(vec![]),
        };
        let (opening, ending) = (Some(opening.into()), Some(ending.into()));
        Ok(vec![Entry { id: EntryId(id), citation: citation.into(), opening, ending }])
    }
}

fn main() -> Result<(), BoxError> {
    let grouping = Grouping::gather("廣韻", Part::Opening, &["東".into()], &Database)?;
    if let Connection::Linked(chain) = grouping.connection(EntryId(1), EntryId(3))? {
        for link in chain.from_first.iter().chain(&chain.from_second) {
            println!("{} is spelled with {}", link.entry.citation, link.speller);
        }
    }
    for critical in grouping.critical_entries()? {
        println!("The class depends on {}", critical.entry.citation);
    }
    Ok(())
}
```

That's hosts/rust/examples/first.rs. A `Grouping` covers one edition and one part of the syllable. It never changes, doesn't call the database again, and can be shared by threads.

| Method | Returns |
|-|-|
| `gather(edition, part, characters, database)` | A grouping of those characters, and of every speller that they lead to |
| `classes()` | The readings in each class |
| `connection(first, second)` | A shortest chain of cited entries between two entries, or `NoLinkFound` |
| `critical_entries()` | The entries whose removal would split a class, and the sizes of the pieces |
| `effect_of_removing(id)` | An entry's class, and what would be left of it |
| `unresolved_spellers()` | The spellers that link nothing, because they have several readings |
| `propose(rhymes)` | The choices among those readings that need no guess, and the other doubts, heaviest first |
| `propose_holding(rhymes, held)` | The same, with the held entries' doubts left open |
| `effect_of(choices)` | The classes that choosing among those readings would change, before and after |
| `with_choices(choices)` | A new grouping with the choices made. Keep the old one to take them back |
| `unlisted_characters()`, `entry(id)` | The characters that the edition lacks, and one entry |

An entry can only be critical for the readings that were gathered, so pass every character to find them all. NOTES.md has the finer rules.

## Proposals
A *doubt* is an entry whose speller has several readings and no choice that applies to it. Its *candidates* are those readings, except the entry itself. For endings you may also give entries' rhymes (韻), whose names are compared exactly. If a doubt's entry and every reading of its speller have one, the readings in other rhymes are ruled out too. That may leave no candidate.

A choice for all of a speller's uses doesn't apply to the entry that it names, since no syllable is spelled with itself. It still replaces an earlier choice for all uses, so that entry is a doubt like any other, unless it has a choice for it alone. Such a choice may name the entry itself.

```rust
let advice = grouping.propose(&[Rhyme { entry: EntryId(1), name: "東".into() }])?;
let choices: Vec<_> = advice.proposals.iter().map(|it| it.choice.clone()).collect();
let effect = grouping.effect_of(&choices)?;
let grouping = grouping.with_choices(&choices)?;
```

- `advice.proposals` come in rounds, from 1, and then by entry id. Each round looks at the classes as they'd be with the earlier rounds' proposals. A doubt whose candidates are all in one class gets the one with the lowest id, as a choice for that entry alone.
- `advice.open` has the other doubts, by speller. A speller's weight is the number of entries in its open doubts' classes, with all the proposals made. The heaviest comes first, and of two alike, the one with the lowest open doubt's id.
- Each doubt shows its entry, its candidates, and the readings that were ruled out and why.

Making all the proposals gives the same classes whichever candidates they name. **But chains and critical entries can depend on which candidate was named.** The lowest id is only a convention, and once you make a proposal, a chain shows it as chosen, like any other choice.

The question fails with a `BadRhyme` if a gathered entry's rhyme is blank or has one of the six marks, or if it's given two different ones. Ids that weren't gathered are ignored, and a grouping of opening sounds ignores all the rhymes.

### Holding an entry back
If you distrust a spelling, hold its entry and take the rest:

```rust
let advice = grouping.propose_holding(&rhymes, &[EntryId(16)])?;
```

A held doubt gets no proposal. It's listed in `advice.open` like any other open doubt, and counts toward its speller's weight. The answer doesn't mark it, so look for its id in your list. A held entry can still be another doubt's candidate, and holds count only in the question that they're given with.

Holding an entry that isn't a doubt does nothing. It keeps its link, so proposals can still rest on its spelling.

This fails with a `GroupingProposeHoldingFailure`. That's a `BadRhyme` as above, or else an `UnknownEntry` for the first held id that wasn't gathered.

## The demo
hosts/rust is a small caller that reads a table of entries, in UTF-8. To give a speller as lost, leave its field empty. A seventh field may give the row's rhyme, and an empty one means none.

- Everything that counts as blank, such as a space, a control or a zero-width space, is padding. It's ignored around a field and around each of a row's characters, and a field or line of padding alone is empty. But a variation selector (U+FE00 to U+FE0F, U+E0100 to U+E01EF) straight after a visible character belongs to it.
- Every row must have as many fields as the table's first, six or seven. The first that differs is refused, and the error names both lines.
- A row is refused if it has no edition or no character, or if its characters field has 、 or ， or a plain comma. Put spaces between the characters.
- A line that begins with `#` is a comment. It's refused if anything visible in it follows a carriage return.
- If the table has several editions, a command that succeeds also writes a line such as `Rows: 廣韻 21, 廣韵 1` to standard error, in order of first appearance.

Some slips get past these checks. A misspelled edition is another edition, which only the `Rows:` line shows. Characters that are run together are taken for one. Fields can be misplaced unnoticed if their number is right. Only a line feed ends a line of the table. So a comment after a row's lone carriage return is part of its last field, and a row after another kind of line break in a comment is part of that comment.

Once the crate is built:

    cd hosts/rust
    cargo run -q --example first
    cargo run -q -- sample.tsv 廣韻 opening classes
    cargo run -q -- sample.tsv 廣韻 ending chain 10 2
    cargo run -q -- sample.tsv 廣韻 ending critical
    cargo run -q -- sample.tsv 廣韻 ending without 1
    cargo run -q -- sample.tsv 廣韻 opening effect 當=15
    cargo run -q -- sample.tsv 廣韻 opening 當=15 chain 17 11
    cargo run -q -- sample.tsv 廣韻 opening propose
    cargo run -q -- sample.tsv 廣韻 opening accept classes
    cargo run -q -- sample.tsv 廣韻 opening hold:16 propose

`propose` prints each choice as you'd type it. Among the choices before a command, `accept` makes all that would be proposed at that point, and `hold:16` holds entry 16 for each `accept` after it and for `propose`, which ends a held doubt's line with ` (held)`. Repeat it to hold other entries. A hold that isn't a gathered entry's id stops any command.

Accepted proposals rest on the choices before them. So the demo refuses a choice, also in `effect`, that would take from an entry the reading that a choice typed before an earlier `accept` gave it. It judges each choice in turn, and the error names the one to put before the first `accept`. You may still replace an accepted proposal, but other proposals can rest on the one that you've replaced, and they stay.

test/hosts.sh builds the crate and runs the caller's tests. On a generated dictionary of 54,000 readings in 4,500 entries, gathering takes about 100 ms, listing the classes 30 ms, and finding the critical entries or one effect under 5 ms. Proposals take about as long there. With 4,000 entries and 2,000 doubts in as many rounds they take 0.1 s, or 0.3 s if each speller has 2,000 readings. That time grows with the number of rounds times the number of doubts.

## What's proved
These are claimed of the functions that Rust calls, in sound_chains.stet, for any dictionary and any choices.

- **Gathering** asks the database about each character that you give and each speller that turns up, once, in the edition that you name. It keeps every reading that comes back, and makes none up. It refuses the answers if, and only if, an entry has a blank citation, a speller for this part that's blank or has a mark, or the id of a different entry.
- **Classes.** Each gathered reading is listed exactly once, and nothing else is. Two entries are in one class if, and only if, the evidence has a chain between them.
- **Chains.** `connection` always finds an unbroken chain of gathered entries within a class, and finds none between classes. Every link is its entry's speller for the grouping's own part, so opening sounds and endings are never mixed.
- **Damage isn't evidence.** No class rests on a speller that has one of the six marks.
- **No guessing.** A speller with several readings links only to the one that was chosen. A new grouping has no choices, and `with_choices` adds exactly those that you give, and changes no link of an entry that they aren't about. A choice for one entry outranks a choice for all the uses of its speller, and otherwise the later one wins.
- **Never read as itself.** Unless an entry has a choice for it alone, a speller with several readings either links it to another entry or leaves it a doubt.
- **Choices are accepted** if, and only if, each names a reading of its speller, and any entry that it names uses that speller for this part.
- **Critical entries.** An entry is listed if, and only if, the rest of its class would fall apart without it. Its `pieces` are the sizes of the classes that would be left, largest first.
- **Effects.** `effect_of` accepts the same choices as `with_choices`, and shows exactly the classes that would differ, whole, before and after. `effect_of_removing` shows the entry's class, and then the rest of it, divided by the chains that remain.
- **What's reported.** `unresolved_spellers` has just the entries whose speller has several readings and no choice that applies to them, each under that speller and its readings. `unlisted_characters` has just the characters that were looked up and had no entry.
- **Doubts.** `propose` refuses if, and only if, the grouping is of endings and a gathered entry has a rhyme that's blank or has a mark, or two different ones. Otherwise every doubt is proposed or open, exactly once, with just its candidates, and the right reason for each other reading.
- **Proposals.** A doubt that isn't held is proposed in the first round in which it has candidates and they're all in one class. If there's no such round, it stays open. A proposal names its lowest candidate, for its entry alone.
- **A proposal is never a guess.** `with_choices` accepts the proposals, and making them all gives the same classes whichever candidates they name. That only adds links, so it overrules no choice that you've already made. Asking again with the same rhymes and holds then proposes nothing, and leaves the same entries open.
- **Weights.** Each open speller is listed once, with the number of entries in its open doubts' classes once the proposals are made.
- **Holds.** A held doubt is never proposed, and is always open. `propose_holding` refuses the same rhymes as `propose`. Otherwise it refuses if, and only if, a held id wasn't gathered, and names the first. Everything above about doubts, proposals and weights is true of its answers too. With nothing held, it answers as `propose` does.

The compiler also checks that only gathering calls the database, and that no method changes a grouping. No answer can say that two classes sound different, since the types have no such case.

## Where the proofs stop
- They take your database's answers and your rhymes as the truth about the edition, and don't cover your Rust code or the generated crate that passes values to and from it.
- They're about calls that return. Only `connection` is proved always to end without a panic. In the other methods, lookups and sums are checked at run time, and one that failed would end that call with an error.
- "Never a guess" assumes that your earlier choices stand. If you change one of them, the proposals that you've made stay, and a class may then depend on which candidate they named. To avoid that, make the change in the grouping from before the proposals, and ask again. The library doesn't refuse such a change, though the demo does if the choice was typed.
- "Without an entry" means that no other spelling takes a new meaning. Entries that were linked to it by the same speller stay together, unless that speller would still have several readings. Deleting the entry from the database can also settle a speller on another reading, and those new links may join pieces that were shown apart.
- A speller that the edition doesn't list counts as evidence, and joins the entries that share it. That includes a placeholder other than the six marks, and a variant form of a speller that has several readings.
- The claims rely on the code to say what's blank and what has a mark.

## What's only tested
- That a chain is the shortest.
- The order of results, other than that of `pieces`, rounds and weights, and that it doesn't depend on the order of the characters or of the database's rows.
- What counts as blank or as having a mark, and which reason, entry or choice a refusal names, other than for a hold.
- That a doubt lists no reading twice, and that asking again shows the open doubts with the same weights and in the same order.
- That making the proposals with some entries held, and then the rest with none, ends with the same classes as never holding them.
- That gathering looks up nothing more than it needs, that an unresolved speller and its uses are listed only once, and `entry`.
- Speed, use from several threads, and that a database's error comes back to you.
- The demo, including how it reads its table and which choices it refuses after an `accept`. Its padding is compared with what the library calls blank, for every character.

The classes, chains, effects, critical entries, proposals and open doubts, with and without holds, are also compared with a slow model, on generated dictionaries with any ids and with characters that look alike. Removals are checked too by really deleting each entry and gathering again, in 4,000 small dictionaries and in generated ones with choices. Any split that this makes has to have been shown.
