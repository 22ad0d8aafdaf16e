import /sound_chains { Grouping, UnresolvedSpeller }
import /src/dictionary { Dictionary, EntryId, Part }
import ./books { book, ids, words }
import ./model { Letter, Lines, Model, World, book_of, members, model_of }

test "shared, mutual and successive spellers all link" {
  shared = book(["冬 都宗", "當 都郎", "都 ??"])
  mutual = book(["當 都郎", "都 當孤"])
  successive = book(["東 德紅", "德 多則", "多 ??"])
  expect words(shared.grouped(:opening).classes()) == ["冬當都"]
  expect words(mutual.grouped(:opening).classes()) == ["當都"]
  expect words(successive.grouped(:opening).classes()) == ["東德多"]
}

test "opening sounds and endings are grouped apart" {
  dictionary = book(["東 德紅", "德 多則", "紅 戶公"])
  expect words(dictionary.grouped(:opening).classes()) == ["東德", "紅"]
  expect words(dictionary.grouped(:ending).classes()) == ["東紅", "德"]
}

test "a speller with several readings joins nothing, not even the entries that share it" {
  grouping = book(["都 當孤", "黨 當朗", "當 多郎", "當 丁浪"]).grouped(:opening)
  expect words(grouping.classes()) == ["都", "黨", "當", "當"]
  expect grouping.unresolved_spellers()
    == [UnresolvedSpeller { speller: "當", readings: ids([3, 4]), used_in: ids([1, 2]) }]
}

test "a speller that the edition lacks joins the entries that share it, and a lost one doesn't" {
  grouping = book(["東 德紅", "等 德改", "甲 ??", "乙 ??"]).grouped(:opening)
  expect words(grouping.classes()) == ["東等", "甲", "乙"]
  expect grouping.unlisted_characters() == ["德"] and grouping.unresolved_spellers().is_empty()
}

test "a character that the edition lacks is reported" with Dictionary = book(["東 東東"]) {
  grouping = Grouping.gather("test", :ending, ["西", "東"])
  expect words(grouping.classes()) == ["東"] and grouping.unlisted_characters() == ["西"]
  expect grouping.entry(EntryId(1))?.citation == "line 1" and grouping.entry(EntryId(2)) is none
  expect Grouping.gather("test", :ending, []).classes().is_empty()
}

test "the classes are the model's, and have each reading once" (world: World) {
  model = model_of(world)
  classes = model.grouped().classes()
  expect members(classes) == model.groups(model.ids())

  listed = classes.flat_map(class => class.readings.map(it => (it.entry, copy it.character)))
  given = model.book.rows.flat_map(row => row.characters.map(it => (row.entry.id, copy it)))
  expect listed.sorted() == given.sorted()
}

test "the other part's spellers make no difference" (lines: Lines, part: Part) {
  var erased = book_of(lines)
  for edit row in erased.rows {
    if part is :opening { row.entry.ending = none } else { row.entry.opening = none }
  }

  expect erased.grouped(part).classes() == book_of(lines).grouped(part).classes()
}

test "asking about fewer characters links them just the same" (lines: Lines, asked: [Letter]) {
  model = Model { book: book_of(lines), part: :opening }
  with Dictionary = model.book {
    found =
      members(Grouping.gather("test", :opening, asked.map(letter => copy letter.name)).classes())
    gathered = found.flat_map(class => class)
    expect asked.all(letter => model.readings(letter.name).all(id => gathered.has(id)))

    whole = model.groups(model.ids()).map(group => group.filter(id => gathered.has(id)))
    expect found == whole.filter(group => not group.is_empty()).sorted()
  }
}
