// Proposals and open doubts, in cases that were worked out by hand.

import /sound_chains { Grouping, UnknownEntry }
import /src/advice { Advice }
import /src/dictionary { EntryId }
import /src/doubts { Doubt }
import /src/evidence { Choice }
import /src/rhymes { Rhyme }
import ./books { book, everywhere, ids, just_in, rhyme }
import ./model { members }

fn typed(choice: Choice) -> Text {
  "{choice.speller}={Int(choice.reading)}{choice.only_in.map(id => "@{Int(id)}") else ""}"
}

fn readings_of(doubt: Doubt) -> Text {
  ruled_out = doubt.ruled_out.map(it => " not {Int(it.reading)} ({it.reason})")
  "{doubt.candidates.map(id => Int(id))}{ruled_out.join("")}"
}

fn proposed(advice: Advice) -> List<Text> {
  advice.proposals.map(it => "round {it.round}: {typed(it.choice)} of {readings_of(it.doubt)}")
}

fn left_open(advice: Advice) -> List<Text> {
  advice.open.map(it => {
    doubts = it.doubts.map(doubt => "{Int(doubt.entry.id)} of {readings_of(doubt)}")
    "{it.speller} weighs {it.weight}: {doubts.join("; ")}"
  })
}

fn classes_after(grouping: Grouping, advice: Advice) -> List<List<EntryId>> {
  members(grouping.with_choices(advice.proposals.map(it => it.choice)).classes())
}

fn endings() -> Grouping {
  book(["中 陟弓", "中 陟仲", "蟲 直中", "諷 方中", "冬 都中", "風 方中"]).grouped(:ending)
}

fn rhymes() -> List<Rhyme> {
  [rhyme(1, "東"), rhyme(2, "送"), rhyme(3, "東"), rhyme(4, "送"), rhyme(5, "冬")]
}

test "an ending speller is read in its entry's own rhyme" {
  advice = endings().propose(rhymes())
  expect proposed(advice)
    == ["round 1: 中=1@3 of [1] not 2 (other_rhyme)", "round 1: 中=2@4 of [2] not 1 (other_rhyme)"]

  expect left_open(advice)
    == ["中 weighs 2: 5 of [] not 1 (other_rhyme) not 2 (other_rhyme); 6 of [1, 2]"]

  expect advice.proposals.map(it => it.doubt.entry.citation) == ["line 3", "line 4"]
  expect classes_after(endings(), advice) == [ids([1, 3]), ids([2, 4]), ids([5]), ids([6])]
}

test "rhymes settle nothing while a reading has none" {
  advice = endings().propose(each(rhymes().filter(it => it.entry != EntryId(2)), []))
  expect advice.proposals.is_empty()
  expect left_open(advice) == ["中 weighs 4: 3 of [1, 2]; 4 of [1, 2]; 5 of [1, 2]; 6 of [1, 2]"]
}

test "my own choice stands, even against the rhymes" {
  grouping = endings().with_choices([just_in(3, "中", 2)])
  advice = grouping.propose(rhymes())
  expect proposed(advice) == ["round 1: 中=2@4 of [2] not 1 (other_rhyme)"]
  expect classes_after(grouping, advice) == [ids([1]), ids([2, 3, 4]), ids([5]), ids([6])]
}

test "a bad rhyme refuses the question" {
  others = rhymes()[1..].list()
  expect endings().propose(rhymes() + [rhyme(1, "送")]) fails :conflicting(EntryId(1))
  expect endings().propose(others + [rhyme(1, "□韻")]) fails :illegible(EntryId(1))
  expect endings().propose(others + [rhyme(1, each("", " "))]) fails :blank(EntryId(1))
}

test "a repeated rhyme, or a bad one for an id that wasn't gathered, changes nothing" {
  expect endings().propose(rhymes() + [rhyme(1, "東"), rhyme(99, "□")])
    == endings().propose(rhymes())
}

test "a round builds on the one before, and opening sounds ignore the rhymes" {
  grouping = book(["中 陟弓", "中 陟仲", "丁 中莖", "丁 陟經", "當 丁浪"]).grouped(:opening)
  ignored = [rhyme(1, "東"), rhyme(2, "送"), rhyme(3, "□"), rhyme(4, "青"), rhyme(5, "宕")]
  advice = grouping.propose(each([], ignored))
  expect proposed(advice) == ["round 1: 中=1@3 of [1, 2]", "round 2: 丁=3@5 of [3, 4]"]
  expect advice.open.is_empty()
  expect classes_after(grouping, advice) == [ids([1, 2, 3, 4, 5])]
}

test "proposals are listed by round before id" {
  advice =
    book(["當 丁浪", "中 陟弓", "中 陟仲", "丁 中莖", "丁 陟經"]).grouped(:opening).propose([])
  expect proposed(advice) == ["round 1: 中=2@4 of [2, 3]", "round 2: 丁=4@1 of [4, 5]"]
}

test "no syllable is spelled with itself" {
  advice = book(["長 直良", "長 長丈"]).grouped(:opening).propose([])
  expect proposed(advice) == ["round 1: 長=1@2 of [1] not 2 (entry_itself)"]
  expect advice.open.is_empty()
}

test "a doubt that's already in its candidates' class still gets a proposal" {
  advice = book(["都 當孤", "當 都郎", "當 都浪"]).grouped(:opening).propose([])
  expect proposed(advice) == ["round 1: 當=2@1 of [2, 3]"]
}

test "doubts that wait for each other get no proposal" {
  advice = book(["甲 乙丁", "甲 乙戊", "乙 甲己", "乙 甲庚"]).grouped(:opening).propose([])
  expect advice.proposals.is_empty()
  expect left_open(advice)
    == ["乙 weighs 2: 1 of [3, 4]; 2 of [3, 4]", "甲 weighs 2: 3 of [1, 2]; 4 of [1, 2]"]
}

test "the heaviest speller comes first, and of two alike the one with the lowest doubt" {
  lines = [
    "行 戶庚", "行 胡郎", "重 直容", "重 柱用", "蟲 重弓", "傳 重攣", "衡 行京", "杭 衡岡",
    "航 衡唐",
  ]

  whole = book(lines).grouped(:opening).propose([])
  shorter = book(lines[..8]).grouped(:opening).propose([])
  expect whole.proposals.is_empty() and shorter.proposals.is_empty()
  expect left_open(whole) == ["行 weighs 3: 7 of [1, 2]", "重 weighs 2: 5 of [3, 4]; 6 of [3, 4]"]
  expect left_open(shorter) == ["重 weighs 2: 5 of [3, 4]; 6 of [3, 4]", "行 weighs 2: 7 of [1, 2]"]
}

test "a weight counts entries and not characters, with the proposals made" {
  lines = ["行 戶庚", "行 胡郎", "衡蘅長 行京", "長 衡丈", "腸場 長良"]
  advice = book(lines).grouped(:opening).propose([])
  expect proposed(advice) == ["round 1: 長=3@5 of [3, 4]"]
  expect left_open(advice) == ["行 weighs 3: 3 of [1, 2]"]
}

test "a held doubt is open, with its candidates, and counts toward the weight" {
  advice = endings().propose_holding(rhymes(), ids(each([3], [3, 3])))
  expect proposed(advice) == ["round 1: 中=2@4 of [2] not 1 (other_rhyme)"]
  expect left_open(advice) == [
    "中 weighs 3: 3 of [1] not 2 (other_rhyme); "
      + "5 of [] not 1 (other_rhyme) not 2 (other_rhyme); 6 of [1, 2]",
  ]

  expect classes_after(endings(), advice) == [ids([1]), ids([2, 4]), ids([3]), ids([5]), ids([6])]
}

test "holding nothing, a candidate or a doubt that's open anyway changes nothing" {
  expect endings().propose_holding(rhymes(), ids(each([], [1, 5]))) == endings().propose(rhymes())
}

test "the first held id that wasn't gathered refuses the question, unless a bad rhyme does" {
  held = ids([3, 99, 98])
  expect endings().propose_holding(rhymes(), held) fails UnknownEntry { id: EntryId(99) }
  expect endings().propose_holding([rhyme(1, "□韻")] + rhymes()[1..], held) fails :illegible(
    EntryId(1)
  )

  // Opening sounds ignore the rhymes, but not the holds.
  expect book(["中 陟弓"])
    .grouped(:opening)
    .propose_holding([rhyme(1, "□韻")], held) fails UnknownEntry { id: EntryId(3) }
}

test "a held doubt weighs as its whole class, and only in the question that holds it" {
  grouping =
    book(["中 陟弓", "中 陟仲", "丁 中莖", "當 丁浪", "都 當孤", "蟲 中弓"]).grouped(:opening)
  advice = grouping.propose_holding([], ids([3]))
  expect proposed(advice) == ["round 1: 中=1@6 of [1, 2]"]
  expect left_open(advice) == ["中 weighs 3: 3 of [1, 2]"]

  again = grouping.propose([])
  expect proposed(again) == ["round 1: 中=1@3 of [1, 2]", "round 1: 中=1@6 of [1, 2]"]
  expect again.open.is_empty()
}

test "a doubt that needs a held one's proposal stays open" {
  grouping = book(["中 陟弓", "中 陟仲", "丁 中莖", "丁 陟經", "當 丁浪"]).grouped(:opening)
  advice = grouping.propose_holding([], ids([3]))
  expect advice.proposals.is_empty()
  expect left_open(advice) == ["中 weighs 1: 3 of [1, 2]", "丁 weighs 1: 5 of [3, 4]"]
}

test "a held doubt can be the reading that's proposed for another" {
  grouping = book(["中 陟弓", "中 陟仲", "長 中良", "長 長丈"]).grouped(:opening)
  advice = grouping.propose_holding([], ids([3]))
  expect proposed(advice) == ["round 1: 長=3@4 of [3] not 4 (entry_itself)"]
  expect left_open(advice) == ["中 weighs 2: 3 of [1, 2]"]
}

fn self_spelled() -> Grouping { book(["中 陟弓", "中 中仲", "丁 中莖"]).grouped(:opening) }

test "a choice for all uses leaves the entry that it names in doubt, and replaces an earlier one" {
  grouping =
    self_spelled().with_choices(each([], [everywhere("中", 1)])).with_choices([everywhere("中", 2)])
  expect members(grouping.classes()) == [ids([1]), ids([2, 3])]
  expect grouping.unresolved_spellers().map(it => (it.speller, it.used_in)) == [("中", ids([2]))]

  advice = grouping.propose([])
  expect proposed(advice) == ["round 1: 中=1@2 of [1] not 2 (entry_itself)"]
  expect advice.open.is_empty()
  expect classes_after(grouping, advice) == [ids([1, 2, 3])]
}

test "a choice for one entry alone may name that entry" {
  grouping = self_spelled().with_choices([everywhere("中", 2), just_in(2, "中", 2)])
  expect members(grouping.classes()) == [ids([1]), ids([2, 3])]
  expect grouping.unresolved_spellers().is_empty()
  expect grouping.propose([]) == Advice { proposals: [], open: [] }
}

test "the entry that a choice for all uses names can be left with no candidate" {
  grouping =
    book(["中 陟弓", "中 陟中", "蟲 直中"]).grouped(:ending).with_choices([everywhere("中", 2)])
  advice = grouping.propose([rhyme(1, "東"), rhyme(2, "送"), rhyme(3, "送")])
  expect advice.proposals.is_empty()
  expect left_open(advice) == ["中 weighs 2: 2 of [] not 2 (entry_itself) not 1 (other_rhyme)"]
}

test "an entry that's its own speller's only reading is no doubt, whatever is chosen" {
  grouping =
    book(["中 中仲", "丁 中莖"]).grouped(:opening).with_choices(each([], [everywhere("中", 1)]))
  expect members(grouping.classes()) == [ids([1, 2])]
  expect grouping.unresolved_spellers().is_empty()
  expect grouping.propose([]) == Advice { proposals: [], open: [] }
}
