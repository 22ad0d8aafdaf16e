# Reviews

## 2027-01-08, at 524c377
**No bug found.**

### What I tried
- The demo, on the release crate, against a model of my own, in 27,000 generated dictionaries of 2 to 90 entries. They had extreme ids, odd characters, repeated and shuffled rows, a second edition, and choices, holds and `accept` in any order. Every command's output matched exactly, except that chains were compared only by length.
- A Rust caller with an empty dictionary, NULs in text, a database that fails, panics or calls the library again, 64 threads on one grouping, and small stacks. Memory didn't grow over 12,000 groupings that were passed between threads.
- Chains, loops, stars, trees and all ties, of up to 400,000 entries, with none or all of them held. No call took 3 s. Only very many rounds are slow, as README.md says: 25,000 of them took 15 s.
- The sample cut off at every byte, given twice and reached through a link, the demo's output as its input, and mistyped holds. Nothing panicked, and no mistyped hold was let through.

### For the owner to decide
Each of these follows the written rules, but can mislead without a warning. Entries are numbered from 1, and the commands are the demo's.

1. **An accepted proposal outlives the choice that it rested on.** Take 中 陟弓, 中 直仲, 丁 中莖, 丁 陟經 and 當 丁浪. `opening 中=1 accept` reads entry 5's 丁 as entry 3, since 3 and 4 are then in one class. Change your mind, with `opening 中=1 accept 中=2 classes`, and you get {1, 4} and {2, 3, 5}. Entry 5 is with 3 only because that's the lower id, and `propose` says that nothing is open. With `中=2` alone, entry 5 is an open doubt. Should it be shown again?
2. **An accepted proposal outranks your later choice for all of a speller's uses.** Take 中 陟弓, 中 陟仲 and 蟲 直中, in the rhymes 東, 送 and 東. `ending accept 中=2 classes` takes your choice, but it changes nothing: entry 3 stays with entry 1. Should you be told?
3. **An entry can be critical just for having the lowest id.** Take 中 陟弓, 中 陟仲 and 丁 中莖. `opening accept critical` names entry 1, although entry 2 would serve as well. `opening accept without 1` shows {2} and {3} apart, although deleting row 1 leaves them in one class. Should such an entry be marked?
4. **A placeholder other than the six marks is evidence.** 東 ○紅 and 公 ○紅 are one class of opening sounds. So they are with 囗, ▢, ☐, ﹖ (U+FE56), `-`, `NULL`, U+FFFC or the blank U+2800. It's the same for rhymes. Take 中 陟弓, 中 陟仲 and 諷 方中, in the rhymes `-`, 送 and `-`. `ending propose` rules out entry 2, and proposes entry 1. Does your database use any of these?
5. **A variant form gets around "no guessing".** Take 中 陟弓, 中 直仲, 丁 中莖 and 蟲 中弓, with an invisible U+FE00 after the speller 中 in the last two. `opening classes` joins 3 and 4, and shows no doubt. The only sign is that 中 seems to be "Not in this edition". Can your database have such forms?
