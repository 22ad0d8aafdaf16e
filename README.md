# Sound chains

Follows the spellings of a rhyme dictionary to group its readings by sound. SPEC.md has the brief.
