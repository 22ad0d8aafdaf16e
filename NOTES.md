# Notes

## Rules that must always hold
1. **Never mixed.** Classes of opening sounds rest only on opening spellers, and classes of endings only on ending spellers.
2. **No guessing.** A speller with several readings links nothing until I choose one of them, even if they're all in one class.
3. **Never read as itself.** A choice for all of a speller's uses never settles an entry on itself. That entry is a doubt like any other, unless it has a choice for it alone or the speller has just one reading.
4. **Always cited.** If two readings are in one class, I get an unbroken chain of cited entries between them.
5. **Nothing lost.** Every reading is in exactly one class, and entries that a spelling links are in the same one.
6. **Unlinked isn't different.** Of two classes I'm told only that no link was found, and never that they sound different.
7. **Weak points are exact.** An entry is called critical if, and only if, the rest of its class would fall apart without it.
8. **Damage isn't evidence.** No two entries are ever put in one class by way of a speller that has one of the six marks in README.md.
9. **No surprises.** The effect that I'm shown for a choice is what making it does. Looking at an effect or asking for proposals changes nothing.
10. **My choices stand.** No proposal overrules a choice of mine, and no rhyme or hold refuses one.
11. **A proposal is never a guess.** Making them all gives the same classes whichever of its candidates each had named.
12. **No doubt is dropped.** Every doubt is either proposed or open, exactly once. Once I've made all the proposals, asking again with the same rhymes and holds proposes nothing, and shows the same open doubts.
13. **A hold holds.** A held doubt is never proposed, and is always shown as open. Holding nothing is the same as asking without holds.
14. **Padding changes nothing.** Padding never changes the demo's answer, and every row of its table is either read or refused.

## Other rules of the library
- A variant reading is one of a speller's several readings, and choosing it says which one a spelling means. Another witness's text is another edition.
- Characters are compared exactly, so variant forms are different characters unless the database gives them one form.
- Text is blank if nothing in it shows: it has only spaces, controls, and characters such as a zero-width space or a lone variation selector.
- An entry that's returned twice for a character is one reading, and an id that's held twice counts once.
- A choice applies only to the grouping that it's given to, so a speller is resolved separately for opening sounds and for endings.
- A choice for a speller with one reading is accepted, but a chain still gives that as the speller's only reading, and not as chosen.
- Rhymes only narrow the candidates in the question that they're given with. They link nothing, and aren't remembered.
- Results are in order of entry ids, and then of characters' code points, whatever the order of the characters that were asked for. But of a doubt's ruled-out readings, the entry itself comes first.
- Gathering is refused for the first bad entry that it meets, which can depend on the order of the characters. An entry with several faults is refused for its citation first, then its speller, and then its id.
- A question is refused for the first bad rhyme in my list, even if no doubt depends on that entry. A name that's blank or has a mark is refused for that before it's compared with the entry's other name.

## Other rules of the demo
- Only white space separates a row's characters. Anything else that's invisible between two of them leaves them run together.
- A comment starts at its `#`, so a carriage return before that is only padding.
- The count of rows includes those that share an id, and leaves out comments and empty lines.
- A rhyme belongs to its row's edition. Rows that share an id needn't all give it, and a bad one stops only `propose` and `accept`.
- A word with an `=` in it is a choice, even if it begins with `hold:`, since a speller may be any text.
- Every reading that a typed choice gave is kept once an `accept` follows, even if that proposed nothing. A choice that gives the entry the same reading again is accepted, and so is one for all uses that changes no such entry.
- Of several mistakes, one in the table is named first. The words up to each `accept`, or up to the command, are then judged together, in this order:
  1. A hold that isn't a number.
  2. A choice whose id isn't a number.
  3. The first choice that the library refuses or that comes too late. If it's both, the error is the library's.
  4. A bad rhyme, if `accept` or `propose` is next.
  5. A held id that wasn't gathered.
  6. A mistake in the command itself.
