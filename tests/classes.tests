import random
import /sound_chains { Grouping }
import /src/dictionary { Dictionary, EntryId, Part }
import /src/doubts { UnresolvedSpeller }
import ./books { Book, book, ids, words }
import ./model { Letter, Lines, Model, World, book_of, members, model_of }

test "shared, mutual and successive spellers all link" {
  shared = book(["冬 都宗", "當 都郎", "都 __"])
  mutual = book(["當 都郎", "都 當孤"])
  successive = book(["東 德紅", "德 多則", "多 __"])
  expect words(shared.grouped(:opening).classes()) == ["冬當都"]
  expect words(mutual.grouped(:opening).classes()) == ["當都"]
  expect words(successive.grouped(:opening).classes()) == ["東德多"]
}

test "opening sounds and endings are grouped apart" {
  dictionary = book(["東 德紅", "德 多則", "紅 戶公"])
  expect words(dictionary.grouped(:opening).classes()) == ["東德", "紅"]
  expect words(dictionary.grouped(:ending).classes()) == ["東紅", "德"]
}

test "a speller with several readings joins nothing, not even the entries that share it" {
  grouping = book(["都 當孤", "黨 當朗", "當 多郎", "當 丁浪"]).grouped(:opening)
  expect words(grouping.classes()) == ["都", "黨", "當", "當"]
  expect grouping.unresolved_spellers()
    == [UnresolvedSpeller { speller: "當", readings: ids([3, 4]), used_in: ids([1, 2]) }]
}

test "a speller that the edition lacks joins the entries that share it, and a lost one doesn't" {
  grouping = book(["東 德紅", "等 德改", "甲 __", "乙 __"]).grouped(:opening)
  expect words(grouping.classes()) == ["東等", "甲", "乙"]
  expect grouping.unlisted_characters() == ["德"] and grouping.unresolved_spellers().is_empty()
}

test "a character that the edition lacks is reported" with Dictionary = book(["東 東東"]) {
  grouping = Grouping.gather("test", :ending, ["西", "東"])
  expect words(grouping.classes()) == ["東"] and grouping.unlisted_characters() == ["西"]
  expect grouping.entry(EntryId(1))?.citation == "line 1" and grouping.entry(EntryId(2)) is none
  expect Grouping.gather("test", :ending, []).classes().is_empty()
}

test "the classes are the model's, and have each reading once" (world: World) {
  model = model_of(world)
  classes = model.grouped().classes()
  expect members(classes) == model.groups(model.ids())

  listed = classes.flat_map(class => class.readings.map(it => (it.entry, copy it.character)))
  given = model.book.rows.flat_map(row => row.characters.map(it => (row.entry.id, copy it)))
  expect listed.sorted() == given.sorted()
}

test "an id may be any number" {
  var dictionary = book(["東 德紅", "德 多則", "多 得何", "得 __"])
  numbers = [Int.max_value(), -1, 0, Int.min_value()]
  for at, number in numbers { dictionary.rows[at].entry.id = EntryId(number) }
  grouping = dictionary.grouped(:opening)
  expect words(grouping.classes()) == ["得德多東"]
  expect grouping.critical_entries().map(it => it.entry.id) == ids([-1, 0])
  expect words(grouping.effect_of_removing(EntryId(-1)).after) == ["得多", "東"]
}

test "a class is in order of ids, and then of code points" {
  dictionary = book(["𠀀\u{FA0C}東 __", "a 東東"])
  expect words(dictionary.grouped(each(Part.all)).classes()) == ["東\u{FA0C}𠀀a"]
}

test "no answer depends on the order of the characters or of the rows" (world: World, seed: u64) {
  model = model_of(world)
  var shuffled = copy model.book, rng = random.new(seed)
  rng.shuffle(edit shuffled.rows)
  for edit row in shuffled.rows { rng.shuffle(edit row.characters) }

  one = model.grouped()
  other = Model { ..model, book: shuffled }.grouped()
  expect one.classes() == other.classes() and one.critical_entries() == other.critical_entries()
  expect one.unresolved_spellers() == other.unresolved_spellers()
  expect one.unlisted_characters() == other.unlisted_characters()
  for first in model.ids() {
    expect one.effect_of_removing(first) == other.effect_of_removing(first)
    for second in model.ids() {
      expect one.connection(first, second) == other.connection(first, second)
    }
  }
}

test "the other part's spellers make no difference" (lines: Lines, part: Part) {
  var erased = book_of(lines)
  for edit row in erased.rows {
    if part is :opening { row.entry.ending = none } else { row.entry.opening = none }
  }

  expect erased.grouped(part).classes() == book_of(lines).grouped(part).classes()
}

test "asking about fewer characters links them just the same" (lines: Lines, asked: [Letter]) {
  model = Model { book: book_of(lines), part: :opening }
  with Dictionary = model.book {
    found = members(
      Grouping.gather("test", :opening, asked.map(letter => copy letter.character)).classes()
    )
    gathered = found.flat_map(class => class)
    expect asked.all(letter => model.readings(letter.character).all(id => gathered.has(id)))

    whole = model.groups(model.ids()).map(group => group.filter(id => gathered.has(id)))
    expect found == whole.filter(group => not group.is_empty()).sorted()
  }
}

test "the unlisted characters are those asked for or used as spellers that have no entry" (
  lines: Lines,
  asked: [Letter],
) {
  model = Model { book: book_of(lines), part: :ending }
  characters =
    asked.map(letter => copy letter.character) + model.book.rows.flat_map(row => row.characters)
  met = Set.of(characters + model.ids().filter_map(id => model.speller(id))).keys()
  with Dictionary = model.book {
    expect Grouping.gather("test", :ending, characters).unlisted_characters()
      == met.filter(character => model.readings(character).is_empty()).sorted()
  }
}

test "each entry is given back as the database has it" (world: World) {
  model = model_of(world)
  grouping = model.grouped()
  for row in model.book.rows { expect grouping.entry(row.entry.id) == row.entry }
}
