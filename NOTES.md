# Notes

## Open questions
- **What is a "variant reading"?** Here it's one of the several readings of a speller, and choosing it says which one a spelling means. It could also mean another witness's text of an entry. To study one of those, have the database serve it as an edition.
- **Should a speller that the edition doesn't list join the entries that share it?** Here it does, as the traditional rule of shared spellers has it, and the chain says that the speller is unlisted. Nothing in the edition shows that it has only one reading.
- **Should a speller with several readings count when they're all in one class already?** Here it doesn't. It waits for a choice like any other.

## Rules that must always hold
1. **Never mixed.** Classes of opening sounds rest only on opening spellers, and classes of endings only on ending spellers.
2. **No guessing.** A speller with several readings links nothing until I choose one of them.
3. **Always cited.** If two readings are in one class, I get an unbroken chain of cited entries between them.
4. **Nothing lost.** Every reading is in exactly one class, and entries that a spelling links are in the same one.
5. **Unlinked isn't different.** Of two classes I'm told only that no link was found, and never that they sound different.
6. **Weak points are exact.** An entry is called critical if, and only if, the rest of its class would fall apart without it.
7. **No surprises.** The effect that I'm shown for a choice is what making it does, and looking changes nothing.
