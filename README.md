# Sound chains
A rhyme dictionary spells a syllable with two other characters (反切), one for its opening sound and one for its ending. This library follows those *spellers* through your Rust database, and groups the readings that they connect into *classes* (系聯). It cites the chain of entries behind each link, and shows which single entries a class depends on.

## A first example
This program has a dictionary of three entries. It groups them by opening sound, asks why entries 1 and 3 are in one class, and then asks which entries hold that class together.

```rust
use stet_sound_chains::{stet::BoxError, Connection, Dictionary, Entry, EntryId, Grouping, Part};

struct Database;

impl Dictionary for Database {
    fn readings(&self, _edition: String, character: String) -> Result<Vec<Entry>, BoxError> {
        let (id, opening, ending, citation) = match character.as_str() {
            "東" => (1, "德", "紅", "東韻 東小韻"),
            "德" | "得" => (2, "多", "則", "德韻 德小韻"),
            "多" => (3, "得", "何", "歌韻 多小韻"),
            _ => return Ok(vec![]),
        };
        let (opening, ending) = (Some(opening.into()), Some(ending.into()));
        Ok(vec![Entry { id: EntryId(id), citation: citation.into(), opening, ending }])
    }
}

fn main() -> Result<(), BoxError> {
    let grouping = Grouping::gather("廣韻", Part::Opening, &["東".into()], &Database)?;
    if let Connection::Linked(chain) = grouping.connection(EntryId(1), EntryId(3))? {
        for link in chain.from_first.iter().chain(&chain.from_second) {
            println!("{} is spelled with {}", link.entry.citation, link.speller);
        }
    }
    for critical in grouping.critical_entries()? {
        println!("The class depends on {}", critical.entry.citation);
    }
    Ok(())
}
```

It's in hosts/rust/examples/first.rs. From the top of this repository, build the library as a crate, and run the program:

```sh
stet release sound_chains.stet --lib rust -o dist/rust
cd hosts/rust
cargo run -q --example first
```

The program prints this. Entries 1 and 3 are linked because 德 and 得 share entry 2, and without that entry they'd fall apart.

```text
東韻 東小韻 is spelled with 德
歌韻 多小韻 is spelled with 得
The class depends on 德韻 德小韻
```

To try a table of your own without writing any Rust, see [The demo](#the-demo).

## Using the library
Add `stet_sound_chains = { path = "dist/rust" }` to your dependencies, with the path to the crate that you built. Then implement `Dictionary`, whose one method returns an entry for each reading of a character. Homophones that share one spelling (a 小韻) should return the same entry, with the same id.

A `Grouping` covers one edition and one *part* of the syllable, which is its opening sound or its ending. It never changes, doesn't call the database again, and can be shared by threads.

| Method | Returns |
|-|-|
| `gather(edition, part, characters, database)` | A grouping of those characters, and of every speller that they lead to |
| `classes()` | The readings in each class |
| `connection(first, second)` | A shortest chain of cited entries between two entries, or `NoLinkFound` |
| `critical_entries()` | The entries whose removal would split a class, and the sizes of the pieces |
| `effect_of_removing(id)` | An entry's class, and what would be left of it |
| `unresolved_spellers()` | The spellers that link nothing, because they have several readings |
| `propose(rhymes)` | The choices among those readings that need no guess, and the other doubts, heaviest first |
| `propose_holding(rhymes, held)` | The same, with the held entries' doubts left open |
| `effect_of(choices)` | The classes that choosing among those readings would change, before and after |
| `with_choices(choices)` | A new grouping with the choices made. Keep the old one to take them back |
| `unlisted_characters()`, `entry(id)` | The characters that the edition lacks, and one entry |

An entry can only be critical for the readings that were gathered, so pass every character to find them all. NOTES.md has the rules that must always hold, and some finer ones.

### Lost and illegible spellers
Give an illegible speller as lost, which is `None`. Gathering fails with `BadEntry::IllegibleSpeller` if a speller for the part being grouped has one of six *marks* anywhere in it, as ⿰木□ does, even if the edition lists the mark as a character. The marks are □ (U+25A1), ■ (U+25A0), 〓 (U+3013), the replacement character (U+FFFD), ? (U+003F) and ？ (U+FF1F).

Any other placeholder is taken for a character, and so can join the entries that share it. A mark is accepted in a citation, in the speller for the other part, and as a character that you ask about.

### Choosing among a speller's readings
A speller with several readings links nothing until you say which one is meant. A `Choice` names the speller and the entry that gives that reading. It's for all of the speller's uses, unless its `only_in` names one entry. A choice for one entry outranks a choice for all uses, and otherwise the later choice wins, even within one call.

A choice for all uses doesn't apply to the entry that it names, since no syllable is spelled with itself. It still replaces an earlier choice for all uses, so that entry is left without a link, unless it has a choice for it alone. Such a choice may name the entry itself.

### Proposals
The library can propose the choices that need no guess. A *doubt* is an entry whose speller has several readings and no choice that applies to it. Its *candidates* are those readings, except the entry itself. For endings you may also give entries' rhymes (韻), whose names are compared exactly. If a doubt's entry and every reading of its speller have one, the readings in other rhymes are ruled out too. That may leave no candidate.

These lines ask for the proposals, look at their effect, and make them:

```rust
let advice = grouping.propose(&[Rhyme { entry: EntryId(1), name: "東".into() }])?;
let choices: Vec<_> = advice.proposals.iter().map(|it| it.choice.clone()).collect();
let effect = grouping.effect_of(&choices)?;
let grouping = grouping.with_choices(&choices)?;
```

- `advice.proposals` come in rounds, from 1, and then by entry id. Each round looks at the classes as they'd be with the earlier rounds' proposals. A doubt whose candidates are all in one class gets the one with the lowest id, as a choice for that entry alone.
- `advice.open` has the other doubts, by speller. A speller's weight is the number of entries in its open doubts' classes, with all the proposals made. The heaviest comes first, and of two alike, the one with the lowest open doubt's id.
- Each doubt shows its entry, its candidates, and the readings that were ruled out and why.

Making all the proposals gives the same classes whichever candidates they name. **But chains and critical entries can depend on which candidate was named.** The lowest id is only a convention, and once you make a proposal, a chain shows it as chosen, like any other choice. Since it's a choice for one entry, it also outranks your later choice for all uses.

`propose` fails with a `BadRhyme` if a gathered entry's rhyme is blank or has one of the six marks, or if it's given two different ones. Ids that weren't gathered are ignored, and a grouping of opening sounds ignores all the rhymes.

### Holding an entry back
If you distrust a spelling, hold its entry and take the rest:

```rust
let advice = grouping.propose_holding(&rhymes, &[EntryId(16)])?;
```

A held doubt gets no proposal. It's listed in `advice.open` like any other open doubt, and counts toward its speller's weight. The answer doesn't mark it, so look for its id in your list. A held entry can still be another doubt's candidate, but a doubt that would need its proposal stays open. Holds count only in the question that they're given with.

Holding an entry that isn't a doubt does nothing. It keeps its link, so proposals can still rest on its spelling.

When `propose_holding` fails, it's with a `GroupingProposeHoldingFailure`. That's a `BadRhyme` as above, or else an `UnknownEntry` for the first held id that wasn't gathered.

### Speed
On a generated dictionary of 54,000 readings in 4,500 entries, gathering takes about 100 ms, listing the classes 30 ms, and finding the critical entries or one effect under 5 ms. Proposals take about as long there. With 4,000 entries and 2,000 doubts in as many rounds they take 0.1 s, or 0.3 s if each speller has 2,000 readings. That time grows with the number of rounds times the number of doubts.

## The demo
hosts/rust is a small program that reads a table of entries and prints the library's answers. Once the crate is built, run it in that folder. Give it a table, an edition, `opening` or `ending`, and a command:

```console
$ cargo run -q -- sample.tsv 廣韻 ending chain 10 2
#10 呼東切 (東韻 烘小韻) is spelled with 東, whose only reading is #1
#1 德紅切 (東韻 東小韻) is spelled with 紅, whose only reading is #9
#2 徒紅切 (東韻 同小韻) is spelled with 紅, whose only reading is #9
They meet at #9 戶公切 (東韻 洪小韻)
$ cargo run -q -- sample.tsv 廣韻 ending without 1
Before: [東#1 同#2 公#8 洪#9 紅#9 烘#10]
After: [同#2 公#8 洪#9 紅#9] [烘#10]
```

`#10` is the entry with the id 10, and each pair of square brackets is a class. The demo prints □ for a lost speller, just like a real □ in the other part's speller.

| Command | What it prints |
|-|-|
| `classes` | The classes, the spellers that link nothing, and the characters that the edition lacks |
| `chain 10 2` | The entries that link entries 10 and 2 |
| `critical` | The entries whose removal would split a class |
| `without 1` | Entry 1's class, and what would be left of it without that entry |
| `effect 當=15` | The classes that one or more further choices would change |
| `propose` | The choices that need no guess, and then the other doubts |

A command that fails exits with 1, and writes only to standard error.

### Choices, `accept` and holds
Choices go before the command. In the sample, 當 has two readings, which are entries 15 and 20. `當=15` reads it as entry 15 does, in all of its uses. `當=15@17` does so only in the spelling of entry 17.

```console
$ cargo run -q -- sample.tsv 廣韻 opening chain 17 15
No link was found. They may still sound the same.
$ cargo run -q -- sample.tsv 廣韻 opening 當=15@17 chain 17 15
#17 當經切 (青韻 丁小韻) is spelled with 當, whose reading #15 was chosen
They meet at #15 都郎切 (唐韻 當小韻)
```

`propose` prints each choice as you'd type it. The word `accept`, among the choices, makes all that would be proposed at that point.

```console
$ cargo run -q -- sample.tsv 廣韻 opening propose
Round 1: 中=3@16
  #16 中莖切 (耕韻 丁小韻) may read 中 as in #3 or #19
Open: 當, of weight 4
  #13 當孤切 (模韻 都小韻) may read 當 as in #15 or #20
  #17 當經切 (青韻 丁小韻) may read 當 as in #15 or #20
Open: 丁, of weight 1
  #20 丁浪切 (宕韻 當小韻) may read 丁 as in #16 or #17
$ cargo run -q -- sample.tsv 廣韻 opening accept chain 16 3
#16 中莖切 (耕韻 丁小韻) is spelled with 中, whose reading #3 was chosen
They meet at #3 陟弓切 (東韻 中小韻)
```

`hold:16`, among the choices, holds entry 16 for each `accept` after it and for `propose`, which ends a held doubt's line with ` (held)`. Repeat it to hold other entries. A hold that isn't a gathered entry's id stops any command.

Accepted proposals rest on the choices before them. So the demo refuses a choice, also in `effect`, that would take from an entry the reading that a choice typed before an earlier `accept` gave it. It judges each choice in turn, and the error names the one to put before the first `accept`. You may still replace an accepted proposal, but other proposals can rest on the one that you've replaced, and they stay.

### The table
The table is UTF-8 text, like hosts/rust/sample.tsv. Each row is one line, with tabs between these fields:

| Field | Example | What it holds |
|-|-|-|
| 1. Edition | 廣韻 | The name that you give on the command line |
| 2. Id | 6 | A whole number that stands for the entry within its edition |
| 3. Characters | 弓 宮 | The characters that have this reading, with spaces between them |
| 4. Opening speller | 居 | The speller for the opening sound, or nothing if it's lost |
| 5. Ending speller | 戎 | The speller for the ending, or nothing if it's lost |
| 6. Citation | 東韻 弓小韻 | Where a reader can find the entry |
| 7. Rhyme | 東 | The entry's rhyme, or nothing for none. A table may leave this field out of every row |

- Everything that counts as blank, such as a space, a control or a zero-width space, is padding. It's ignored around a field and around each of a row's characters, and a field or line of padding alone is empty. But a variation selector (U+FE00 to U+FE0F, U+E0100 to U+E01EF) straight after a visible character belongs to it.
- Every row must have as many fields as the table's first, six or seven. The first that differs is refused, and the error names both lines.
- A row is refused if it has no edition or no character, if its id isn't a number, or if its characters field has 、 or ， or a plain comma.
- A line that begins with `#` is a comment. It's refused if anything visible in it follows a carriage return.
- If the table has several editions, a command that succeeds also writes a line such as `Rows: 廣韻 21, 廣韵 1` to standard error, in order of first appearance.

If a table has several bad entries, such as two with no citation, the one that's named can differ between runs.

Some slips get past these checks. A misspelled edition is another edition, which only the `Rows:` line shows. Characters that are run together are taken for one. Fields can be misplaced unnoticed if their number is right.

Only a line feed ends a line of the table. So a comment after a row's lone carriage return is part of its last field, and a row after another kind of line break in a comment is part of that comment.

## What's proved
`stet prove` proves these rules for any dictionary and any choices. They're claimed of the functions that Rust calls, in sound_chains.stet.

- **Gathering** asks the database about each character that you give and each speller that turns up, once, in the edition that you name. It keeps every reading that comes back, and makes none up. It refuses the answers if, and only if, an entry has a blank citation, a speller for this part that's blank or has a mark, or the id of a different entry.
- **Classes.** Each gathered reading is listed exactly once, and nothing else is. Two entries are in one class if, and only if, the evidence has a chain between them.
- **Chains.** `connection` always finds an unbroken chain of gathered entries within a class, and finds none between classes. Every link is its entry's speller for the grouping's own part, so opening sounds and endings are never mixed.
- **Damage isn't evidence.** No class rests on a speller that has one of the six marks.
- **No guessing.** A speller with several readings links only to the one that was chosen. A new grouping has no choices, and `with_choices` adds exactly those that you give, and changes no link of an entry that they aren't about. A choice for one entry outranks a choice for all the uses of its speller, and otherwise the later one wins.
- **Never read as itself.** Unless an entry has a choice for it alone, a speller with several readings either links it to another entry or leaves it a doubt.
- **Choices are accepted** if, and only if, each names a reading of its speller, and any entry that it names uses that speller for this part.
- **Critical entries.** An entry is listed if, and only if, the rest of its class would fall apart without it. Its `pieces` are the sizes of the classes that would be left, largest first.
- **Effects.** `effect_of` accepts the same choices as `with_choices`, and shows exactly the classes that would differ, whole, before and after. `effect_of_removing` shows the entry's class, and then the rest of it, divided by the chains that remain.
- **What's reported.** `unresolved_spellers` has just the entries whose speller has several readings and no choice that applies to them, each under that speller and its readings. `unlisted_characters` has just the characters that were looked up and had no entry.
- **Doubts.** `propose` refuses if, and only if, the grouping is of endings and a gathered entry has a rhyme that's blank or has a mark, or two different ones. Otherwise every doubt is proposed or open, exactly once, with just its candidates, and the right reason for each other reading.
- **Proposals.** A doubt that isn't held is proposed in the first round in which it has candidates and they're all in one class. If there's no such round, it stays open. A proposal names its lowest candidate, for its entry alone.
- **A proposal is never a guess.** `with_choices` accepts the proposals, and making them all gives the same classes whichever candidates they name. That only adds links, so it overrules no choice that you've already made. Asking again with the same rhymes and holds then proposes nothing, and leaves the same entries open.
- **Weights.** Each open speller is listed once, with the number of entries in its open doubts' classes once the proposals are made.
- **Holds.** A held doubt is never proposed, and is always open. `propose_holding` refuses the same rhymes as `propose`. Otherwise it refuses if, and only if, a held id wasn't gathered, and names the first. Everything above about doubts, proposals and weights is true of its answers too. With nothing held, it answers as `propose` does.

The compiler also checks that only gathering calls the database, and that no method changes a grouping. No answer can say that two classes sound different, since the types have no such case.

## Where the proofs stop
- The proofs take your database's answers and your rhymes as the truth about the edition, and don't cover your Rust code or the generated crate that passes values to and from it.
- They're about calls that return. Only `connection` is proved always to end without a panic. In the other methods, lookups and sums are checked at run time, and one that failed would end that call with an error.
- "Never a guess" assumes that your earlier choices stand. If you change one of them, the proposals that you've made stay, and a class may then depend on which candidate they named. To avoid that, make the change in the grouping from before the proposals, and ask again. The library doesn't refuse such a change, though the demo does if the choice was typed.
- "Without an entry" means that no other spelling takes a new meaning. Entries that were linked to it by the same speller stay together, unless that speller would still have several readings. Deleting the entry from the database can also settle a speller on another reading, and those new links may join pieces that were shown apart.
- A speller that the edition doesn't list counts as evidence, and joins the entries that share it. That includes a placeholder other than the six marks, and a variant form of a speller that has several readings.
- The claims rely on the code to say what's blank and what has a mark.

## What's only tested
`stet test --scripts` runs the library's tests, and then test/hosts.sh, which builds the crate and runs the tests in Rust. These things are tested, but not proved:

- A chain is the shortest that there is.
- Results come in the right order, which doesn't depend on the order of the characters or of the database's rows. Only the order of `pieces`, rounds and weights is proved.
- The right text counts as blank or as having a mark.
- A refusal names the right reason, entry or choice. That's proved only for a hold.
- A doubt lists no reading twice, and asking again shows the open doubts with the same weights and in the same order.
- Making the proposals with some entries held, and then the rest with none, ends with the same classes as never holding them.
- Gathering looks up nothing more than it needs, and an error from your database comes back to you.
- An unresolved speller and its uses are listed only once, and `entry` returns the entry as the database gave it.
- The library is fast at real sizes, and several threads can use one grouping.
- The demo works as described, including how it reads its table and which choices it refuses after an `accept`. Its padding is compared with what the library calls blank, for every character.

The classes, chains, effects, critical entries, proposals and open doubts, with and without holds, are also compared with a slow model, on generated dictionaries with any ids and with characters that look alike. Removals are checked too by really deleting each entry and gathering again, in 4,000 small dictionaries and in generated ones with choices. Any split that this makes has to have been shown.
