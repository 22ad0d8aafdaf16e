# Notes

## Open questions
- In the demo's table, should a lone carriage return inside a row be refused, as it is in a comment? For now it's part of its field, so a row that ends in one and is followed by a comment gets that comment in its rhyme or citation.
- Should the other characters that an editor may show as a line break (U+000B, U+000C, U+0085, U+2028 and U+2029) be refused in a comment too? For now they aren't, so a row after one is part of the comment.

## Rules that must always hold
1. **Never mixed.** Classes of opening sounds rest only on opening spellers, and classes of endings only on ending spellers.
2. **No guessing.** A speller with several readings links nothing until I choose one of them.
3. **Always cited.** If two readings are in one class, I get an unbroken chain of cited entries between them.
4. **Nothing lost.** Every reading is in exactly one class, and entries that a spelling links are in the same one.
5. **Unlinked isn't different.** Of two classes I'm told only that no link was found, and never that they sound different.
6. **Weak points are exact.** An entry is called critical if, and only if, the rest of its class would fall apart without it.
7. **No surprises.** The effect that I'm shown for a choice is what making it does, and looking changes nothing.
8. **Damage isn't evidence.** No two entries are ever put in one class by way of a speller that has one of the six marks in README.md.
9. **A proposal is never a guess.** Making them all gives the same classes whichever of its candidates each had named.
10. **No doubt is dropped.** Every doubt is either proposed or open, exactly once. Once I've made all the proposals, asking again with the same rhymes and holds proposes nothing, and shows the same open doubts.
11. **My choices stand.** Asking for proposals changes nothing, and no choice of mine is overruled.
12. **A hold holds.** A held doubt is never proposed, and is always shown as open.
13. **Holding is optional.** With nothing held, the answer is the same as if I couldn't hold entries, and Rust code that doesn't hold any needs no change.
14. **Padding changes nothing.** Padding never changes the demo's answer, and every row of its table is either read or refused.
15. **Never read as itself.** A choice for all of a speller's uses never settles an entry on itself. That entry is a doubt like any other, unless it has a choice for it alone or the speller has just one reading.

## Other rules
- A variant reading is one of a speller's several readings, and choosing it says which one a spelling means. Another witness's text is another edition.
- A speller with several readings waits for a choice, even if they're all in one class. That choice is then proposed, but it's never made for me.
- A speller that the edition doesn't list joins the entries that share it, and the chain says that it's unlisted.
- Characters are compared exactly. Variant forms are different characters unless the database gives them one form. So an unlisted variant form joins the entries that share it, even if the listed form has several readings.
- A choice for one entry outranks a choice for all the uses of a speller. Otherwise the later choice wins, even within one call.
- A choice applies only to the grouping that it's given to, so a speller is resolved separately for opening sounds and for endings.
- A choice is refused if its reading isn't a gathered reading of the speller, or its entry doesn't use that speller for this part. One refusal refuses the whole list. A choice that changes nothing is accepted.
- Removing an entry never gives a spelling a new meaning, so it never settles a speller on its last reading, or falls back on another choice. An entry can therefore be critical although deleting it from the database would bring new links that keep its class whole.
- An entry isn't critical just for giving the reading of a shared speller, since the entries that use the speller stay together without it. But if that speller would still have several readings, they lose their links.
- Gathering fails if an entry has a blank citation, if its speller for this part is blank or has a mark, or if two different entries have one id. An error from the database ends it too, and comes back to the caller.
- A refusal names the first bad entry that gathering meets, which can depend on the order of the characters. An entry with several faults is refused for its citation first, then its speller, and then its id.
- Text is blank if nothing in it shows: it has only spaces, controls, and characters such as a zero-width space or a lone variation selector.
- An entry that's returned twice for a character is one reading.
- Results are in order of entry ids, and then of characters' code points. They don't depend on the order of the characters that were asked for.
- Rhymes only narrow the candidates in the question that they're given with. They link nothing, aren't remembered, and never refuse a choice of mine.
- A bad rhyme refuses the question even if no doubt depends on that entry. The refusal is for the first bad one in my list, and a name that's blank or has a mark is refused for that before it's compared with the entry's other name.
- Of a doubt's ruled-out readings, the entry itself is listed first, and the others follow in order of ids.
- Holds count only in the question that they're given with, and never refuse a choice of mine. A held entry can still be a candidate, but a doubt that would need the held one's proposal stays open.
- Holding an entry that isn't a doubt does nothing, and an id given twice counts once.
- A held id that wasn't gathered refuses the question, for either part. The refusal is for the first such in my list, and a bad rhyme is reported before it.
- A proposal that I've made is a choice for one entry, so it outranks my later choice for all the uses of its speller.
- In the demo, only white space separates a row's characters. Anything else that's invisible between two of them leaves them run together.
- In the demo, a comment starts at its `#`, so a carriage return before that is only padding.
- The demo's count of rows includes those that share an id, and leaves out comments and empty lines.
- In the demo, a rhyme belongs to its row's edition. Rows that share an id needn't all give it, and a bad one stops only `propose` and `accept`.
- In the demo, every reading that a typed choice gave is kept once an `accept` follows, even if that proposed nothing. A choice that gives the entry the same reading again is accepted, and so is one for all uses that changes no such entry.
- In the demo, a choice that the library refuses is reported as that, even if it also comes too late.
- In the demo, if there's both a bad rhyme and a bad hold, `propose` and `accept` name the rhyme, unless a hold before them isn't even a number.
- In the demo, a word with an `=` in it is a choice, even if it begins with `hold:`, since a speller may be any text.
