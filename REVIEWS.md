# Reviews
The bug below is fixed, and the owner has decided all nine questions. The program has changed for 1, 6, 8 and 9, and the rest are settled as built.

## 2027-01-08, at 524c377
**No bug found.**

### What I tried
- The demo, on the release crate, against a model of my own, in 27,000 generated dictionaries of 2 to 90 entries. They had extreme ids, odd characters, repeated and shuffled rows, a second edition, and choices, holds and `accept` in any order. Every command's output matched exactly, except that chains were compared only by length.
- A Rust caller with an empty dictionary, NULs in text, a database that fails, panics or calls the library again, 64 threads on one grouping, and small stacks. Memory didn't grow over 12,000 groupings that were passed between threads.
- Chains, loops, stars, trees and all ties, of up to 400,000 entries, with none or all of them held. No call took 3 s. Only very many rounds are slow, as README.md says: 25,000 of them took 15 s.
- The sample cut off at every byte, given twice and reached through a link, the demo's output as its input, and mistyped holds. Nothing panicked, and no mistyped hold was let through.

### For the owner to decide
Each of these follows the written rules, but can mislead without a warning. Entries are numbered from 1, and the commands are the demo's.

1. **An accepted proposal outlives the choice that it rested on.** Take 中 陟弓, 中 直仲, 丁 中莖, 丁 陟經 and 當 丁浪. `opening 中=1 accept` reads entry 5's 丁 as entry 3, since 3 and 4 are then in one class. Change your mind, with `opening 中=1 accept 中=2 classes`, and you get {1, 4} and {2, 3, 5}. Entry 5 is with 3 only because that's the lower id, and `propose` says that nothing is open. With `中=2` alone, entry 5 is an open doubt. Should it be shown again?
2. **An accepted proposal outranks your later choice for all of a speller's uses.** Take 中 陟弓, 中 陟仲 and 蟲 直中, in the rhymes 東, 送 and 東. `ending accept 中=2 classes` takes your choice, but it changes nothing: entry 3 stays with entry 1. Should you be told?
3. **An entry can be critical just for having the lowest id.** Take 中 陟弓, 中 陟仲 and 丁 中莖. `opening accept critical` names entry 1, although entry 2 would serve as well. `opening accept without 1` shows {2} and {3} apart, although deleting row 1 leaves them in one class. Should such an entry be marked?
4. **A placeholder other than the six marks is evidence.** 東 ○紅 and 公 ○紅 are one class of opening sounds. So they are with 囗, ▢, ☐, ﹖ (U+FE56), `-`, `NULL`, U+FFFC or the blank U+2800. It's the same for rhymes. Take 中 陟弓, 中 陟仲 and 諷 方中, in the rhymes `-`, 送 and `-`. `ending propose` rules out entry 2, and proposes entry 1. Does your database use any of these?
5. **A variant form gets around "no guessing".** Take 中 陟弓, 中 直仲, 丁 中莖 and 蟲 中弓, with an invisible U+FE00 after the speller 中 in the last two. `opening classes` joins 3 and 4, and shows no doubt. The only sign is that 中 seems to be "Not in this edition". Can your database have such forms?

## 2027-01-08, at 262e441
**One bug, in how the demo reads its table. None found in the library.**

### The bug: an invisible character in the table loses a reading, and a false chain is cited
- **Input.** In sample.tsv, put a zero-width space (U+200B), as text pasted from a web page can have, after the edition of entry 20. The table looks the same as before.

      cd hosts/rust
      sed 's/^廣韻\t20\t/廣韻\xe2\x80\x8b\t20\t/' sample.tsv > padded.tsv
      cargo run -q -- padded.tsv 廣韻 opening chain 17 11

- **The right answer** is the sample's own, "No link was found", or else an error that names the line. 當 has two readings, 15 and 20, and neither was chosen. README.md says that padding around a field is ignored, and NOTES.md counts a zero-width space as blank. With an equally invisible U+FEFF there, the answer is right.
- **What it did.** It exits with 0 and no warning, and prints a chain that begins `#17 當經切 (青韻 丁小韻) is spelled with 當, whose only reading is #15`. Entry 20 is in no class. That breaks "Nothing lost" and "No guessing".
- **Other forms.** U+200E, U+2060 and NUL after an edition lose the row too. So does an edition that's only U+200B, although a row with no edition should be refused. U+200B after entry 20's character 當 gives the same false chain. It also turns an open doubt into a proposal: take 中 陟弓, 中 直眾 and 蟲 直中, all in the rhyme 東, with U+200B after the first rhyme. `ending propose` says that "#1 is in another rhyme", and proposes entry 2.

### What I tried
- 30,000 generated dictionaries through a Rust caller, gathering only some of the characters. I checked every link, citation and meeting point of 949,000 chains against a model of my own, and that each was shortest. The database was asked just what was needed. Links, critical entries and proposals agreed with those from gathering everything.
- The same dictionaries with rows and characters shuffled, choices made one at a time, and the crate's `borrowed` functions and `compact`. Every answer was the same, even between equally short chains.
- Long sessions: 100,000 choices in a row, 100,000 groupings alive at once, groupings dropped as their threads end, and eight threads choosing while the first grouping is dropped. Keeping a grouping to go back to costs about 1 MB at 54,000 readings.
- Gathering and six methods under 574 memory limits each. A call was either stopped or right, and the grouping still worked afterwards.
- Tables with invisible padding, fields left out or added, other separators and mixed line endings.

### For the owner to decide
These go on from the five above. Each follows the written rules, but can mislead without a warning.

6. **A choice for all uses can read an entry as itself.** Take 中 陟弓, 中 中仲 and 丁 中莖. `opening propose` rules out entry 2 for its own speller, and would put all three in one class. `opening 中=2`, which you might choose for entry 3's sake, reads entry 2 as itself too. That leaves {1} and {2, 3}, and `propose` says that nothing is open. Should entry 2 stay a doubt?
7. **Proposals can rest on a spelling that you hold.** Take 中 陟弓, 中 陟仲 and 丁 中莖, and distrust entry 2. It isn't a doubt, so `opening hold:2 accept` still settles entry 3, only because entry 2 has 陟. If the page turns out to have 直, that was a guess. Should you be told that the hold did nothing?
8. **A row with a field left out is still read, if it has a rhyme.** In the sample, delete entry 2's opening speller 徒 along with its tab. The row passes for one of six fields, so its ending speller 紅 is taken for the opening one, and `opening chain 2 9` finds a link. An extra tab in a row with no rhyme shifts the fields the other way. Should a table's rows all have the same number of fields?
9. **Other slips in the table hide a reading too.** Entry 20 with the edition 廣韵, with the characters `當、擋`, or after a comment that ends in a lone carriage return, gives the same false chain as the bug. Should the demo say how many rows it read for each edition, or refuse such a list of characters?
