import /src/dictionary { Dictionary, Part }
import /tests/books { book, ids, rhyme }
import /tests/model { Mark }

fn names_for(part: Part, rhymes: [Rhyme]) -> RhymeNames {
  with Dictionary = book(["東 德紅", "公 古紅"]) {
    name_rhymes(rhymes, Survey.gather("test", part, ["東", "公"]))
  }
}

test "an entry may be given its rhyme twice, or not at all" {
  names = names_for(:ending, [rhyme(2, "東"), rhyme(2, "東")])
  expect names.keys() == ids([2]) and names.values() == ["東"]
}

test "a blank name is refused" {
  name = each("", " ", "\u{3000}", "\u{200B}")
  expect names_for(:ending, [rhyme(1, "東"), rhyme(2, name)]) fails :blank(EntryId(2))
}

test "a name with a mark in it is refused" {
  name = "{each("", "上平")}{each(Mark.all).character}{each("", "韻")}"
  expect names_for(:ending, [rhyme(1, "東"), rhyme(2, name)]) fails :illegible(EntryId(2))
}

test "two names are refused, however alike they look" {
  other = each("送", "東 ", "東\u{E0100}", "东")
  rhymes = [rhyme(2, "東"), rhyme(1, "東"), rhyme(2, other)]
  expect names_for(:ending, rhymes) fails :conflicting(EntryId(2))
}

test "a refusal is for the first bad rhyme, and for its own fault before a clash" {
  expect names_for(:ending, [rhyme(2, "□"), rhyme(1, "")]) fails :illegible(EntryId(2))
  expect names_for(:ending, [rhyme(1, "東"), rhyme(1, "")]) fails :blank(EntryId(1))
  expect names_for(:ending, [rhyme(1, "東"), rhyme(1, "□")]) fails :illegible(EntryId(1))
}

test "an id that wasn't gathered is ignored, whatever its names" {
  expect names_for(:ending, [rhyme(99, "東"), rhyme(99, each("送", "", "□"))]).is_empty()
}

test "opening sounds ignore the rhymes, even bad ones" {
  expect names_for(:opening, [rhyme(1, "東"), rhyme(1, each("東", "送", "", "□"))]).is_empty()
}
