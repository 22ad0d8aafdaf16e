# Notes

## Open questions
- **What is a "variant reading"?** Here it's one of the several readings of a speller, and choosing it says which one a spelling means. It could also mean another witness's text of an entry. To study one of those, have the database serve it as an edition.
- **Should a speller that the edition doesn't list join the entries that share it?** Here it does, as the traditional rule of shared spellers has it, and the chain says that the speller is unlisted. Nothing in the edition shows that it has only one reading. This also covers a variant form, or a stray space or selector, on a speller that has several readings: the entries that share that form are joined. They could be left unlinked instead.
- **Should a mark for an illegible speller, such as □ or 〓, be refused?** Here it's a character like any other, so all the entries that have it become one class. The database has to give none for it. The library could refuse such marks, given a list of those that the editions use.
- **Is an entry critical if it only gives the reading of a shared speller?** Here it isn't, which follows from the last answer. Without it, the entries that use the speller still share it. But it is if the speller would still have several readings, since the spec doesn't let such a speller join anything.
- **Should removing an entry settle a speller on the one reading that it has left?** Here it doesn't. So an entry can be critical although deleting it from the database would bring new links that keep its class whole.
- **Should a speller with several readings count when they're all in one class already?** Here it doesn't. It waits for a choice like any other.

## Rules that must always hold
1. **Never mixed.** Classes of opening sounds rest only on opening spellers, and classes of endings only on ending spellers.
2. **No guessing.** A speller with several readings links nothing until I choose one of them.
3. **Always cited.** If two readings are in one class, I get an unbroken chain of cited entries between them.
4. **Nothing lost.** Every reading is in exactly one class, and entries that a spelling links are in the same one.
5. **Unlinked isn't different.** Of two classes I'm told only that no link was found, and never that they sound different.
6. **Weak points are exact.** An entry is called critical if, and only if, the rest of its class would fall apart without it.
7. **No surprises.** The effect that I'm shown for a choice is what making it does, and looking changes nothing.

## Other rules
- A choice for one entry outranks a choice for all the uses of a speller. Otherwise the later choice wins, even within one call.
- A choice applies only to the grouping that it's given to, so a speller is resolved separately for opening sounds and for endings.
- A choice is refused if its reading isn't a gathered reading of the speller, or its entry doesn't use that speller for this part. One refusal refuses the whole list. A choice that changes nothing is accepted.
- Removing an entry never gives a spelling a new meaning, so it doesn't resolve a speller that had two readings, or fall back on another choice.
- The entries whose speller meant the removed entry stay together if that speller has at most one other reading. If it has several, they lose their links.
- Gathering fails if an entry has a blank citation, if its speller for this part is blank, or if two different entries have one id. An error from the database ends it too, and comes back to the caller.
- Text is blank if nothing in it shows: it has only spaces, controls, and marks such as a zero-width space or a lone variation selector.
- An entry that's returned twice for a character is one reading.
- Characters are compared exactly. Variant forms are different characters unless the database gives them one form.
- Results are in order of entry ids, and then of characters' code points. They don't depend on the order of the characters that were asked for.
