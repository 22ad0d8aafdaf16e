// Groups the readings in a rhyme dictionary by sound, by following their spellings.

pub module
