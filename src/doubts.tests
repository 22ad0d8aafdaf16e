import /src/dictionary { Dictionary }
import /src/evidence { Choice }
import /src/links { link_targets }
import /tests/books { book, everywhere, ids, just_in, rhyme }

// 中 has the readings 1 to 3, and is the ending speller of 3 to 5.
fn doubts_with(rhymes: [(Int, Str)], choices: [Choice] = []) -> List<Doubt> {
  with Dictionary = book(["中 陟弓", "中 陟_", "中 直中", "蟲 直中", "風 方中", "終 職蟲"]) {
    evidence = Evidence.new(Survey.gather("test", :ending, ["風", "終"])).with_choices(choices)
    find_doubts(
      evidence,
      Forest.new(link_targets(evidence)),
      rhymes.map(((id, name)) => rhyme(id, name)),
    )
  }
}

fn candidates_with(rhymes: [(Int, Str)]) -> List<List<EntryId>> {
  doubts_with(rhymes).map(doubt => doubt.candidates)
}

test "a doubt is an entry whose speller has several readings and no choice" {
  expect doubts_with([]).map(doubt => doubt.entry.id) == ids([3, 4, 5])
  expect doubts_with([], [just_in(4, "中", 1)]).map(doubt => doubt.entry.id) == ids([3, 5])
  expect doubts_with([], [everywhere("中", 1)]).is_empty()
}

test "without rhymes, only the entry itself is ruled out" {
  expect candidates_with([]) == [ids([1, 2]), ids([1, 2, 3]), ids([1, 2, 3])]
}

test "a reading in another rhyme is ruled out, even if that leaves no candidate" {
  expect candidates_with([(1, "東"), (2, "送"), (3, "東"), (4, "東"), (5, "東 ")])
    == [ids([1]), ids([1, 3]), []]
}

test "rhymes rule nothing out unless the entry and all of the readings have one" {
  expect candidates_with([(1, "東"), (3, "送"), (4, "東"), (5, "冬")]) == candidates_with([])
  expect candidates_with([(1, "東"), (2, "送"), (3, "送")])[1] == ids([1, 2, 3])
}

test "of the readings that are ruled out, the entry itself comes first" {
  expect doubts_with([(1, "東"), (2, "送"), (3, "冬")])[0].ruled_out == [
    RuledOut { reading: EntryId(3), reason: :entry_itself },
    RuledOut { reading: EntryId(1), reason: :other_rhyme },
    RuledOut { reading: EntryId(2), reason: :other_rhyme },
  ]
}
