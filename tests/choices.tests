import /sound_chains { Grouping }
import /src/dictionary { EntryId }
import /src/evidence { Choice }
import ./books { book, everywhere, ids, just_in, words }
import ./model { Model, Pick, World, members, model_of }

// 當 is read one way in entry 3, and another in entry 4.
fn sample() -> Grouping {
  book(["都 當孤", "黨 當朗", "當 多郎", "當 丁浪", "多 _當", "丁 __"]).grouped(:opening)
}

fn words_after(choices: [Choice]) -> List<Text> { words(sample().with_choices(choices).classes()) }

test "a choice links each use of the speller to that reading alone" {
  expect words_after([]) == ["都", "黨", "當多", "當丁"]
  expect words_after([everywhere("當", 3)]) == ["都黨當多", "當丁"]
  expect words_after([everywhere("當", 4)]) == ["都黨當丁", "當多"]
}

test "a choice for one entry leaves the others unresolved" {
  grouping = sample().with_choices([just_in(1, "當", 3)])
  expect words(grouping.classes()) == ["都當多", "黨", "當丁"]
  expect grouping.unresolved_spellers().map(speller => speller.used_in) == [ids([2])]
}

test "a choice for one entry outranks a choice for all, in either order" {
  expect words_after([just_in(1, "當", 3), everywhere("當", 4)]) == ["都當多", "黨當丁"]
  expect words_after([everywhere("當", 4), just_in(1, "當", 3)]) == ["都當多", "黨當丁"]
}

test "later choices add to the earlier ones, or replace them" {
  first = sample().with_choices([just_in(1, "當", 3), just_in(2, "當", 3)])
  expect words(first.with_choices([just_in(2, "當", 4)]).classes()) == ["都當多", "黨當丁"]
  expect words(first.classes()) == ["都黨當多", "當丁"]
}

test "a chain says that a link was chosen" {
  connection = sample().with_choices([everywhere("當", 4)]).connection(EntryId(1), EntryId(4))
  expect connection is :linked(chain) and chain.from_first[0].basis == :chosen(EntryId(4))
}

test "a reading that the speller doesn't have is refused" {
  choice = each(everywhere("當", 1), everywhere("當", 99), everywhere("西", 3))
  expect words_after([everywhere("當", 3), choice]) fails :not_a_reading(_)
}

test "an entry that doesn't use the speller for this part is refused" {
  // Entry 5 has it as its other speller.
  expect words_after([just_in(each(3, 5, 99), "當", 3)]) fails :not_its_speller(_)
}

test "a refusal names the bad choice, and not another in the list" {
  for_all = [everywhere("當", 3), everywhere("當", 1), everywhere("當", 4)]
  expect words_after(for_all) fails :not_a_reading(Choice { reading: EntryId(1), .. })

  for_one = [just_in(1, "當", 3), just_in(5, "當", 3), just_in(2, "當", 3)]
  expect words_after(for_one) fails :not_its_speller(Choice { only_in: some(EntryId(5)), .. })
}

test "the unresolved spellers are those that the model leaves in doubt" (world: World) {
  model = model_of(world)
  unresolved = model.grouped().unresolved_spellers()
  in_doubt = model.ids().filter(id => model.speller(id) is not none and model.meaning(id) is none)
  expect unresolved.flat_map(it => it.used_in).sorted() == in_doubt
  for it in unresolved {
    expect it.readings == model.readings(it.speller)
    expect it.used_in.all(id => model.speller(id) == it.speller)
  }
}

test "an effect has just the classes that would be joined" {
  effect = sample().effect_of([just_in(1, "當", 3)])
  expect words(effect.before) == ["都", "當多"] and words(effect.after) == ["都當多"]
}

test "changing a choice can split one class and add to another" {
  effect = sample().with_choices([everywhere("當", 3)]).effect_of([just_in(2, "當", 4)])
  expect words(effect.before) == ["都黨當多", "當丁"]
    and words(effect.after) == ["都當多", "黨當丁"]
}

test "a choice within one class has no effect, and a bad one is refused" {
  grouping = book(["都 當孤", "當 都郎", "當 __"]).grouped(:opening)
  effect = grouping.effect_of([everywhere("當", 2)])
  expect effect.before.is_empty() and effect.after.is_empty()
  expect grouping.effect_of([everywhere("當", 1)]) fails :not_a_reading(_)
}

test "an effect is the difference that the choices make" (world: World, picks: [Pick]) {
  model = model_of(world)
  further = model.choices_of(picks)
  grouping = model.grouped()
  effect = grouping.effect_of(further)
  before = grouping.classes()
  after = grouping.with_choices(further).classes()
  expect members(after) == Model { ..model, choices: model.choices + further }.groups(model.ids())
  expect effect.before == before.filter(class => not after.has(class))
  expect effect.after == after.filter(class => not before.has(class))
}

test "the unresolved spellers are listed once each, in order of the entries that use them" {
  grouping = book(["甲 當_", "乙 丁_", "丙 當_", "當丁 __", "當丁 __"]).grouped(:opening)
  expect grouping.unresolved_spellers().map(it => (it.speller, it.used_in))
    == [("當", ids([1, 3])), ("丁", ids([2]))]
}

test "the later of two choices wins within one call" {
  expect words_after([everywhere("當", 3), everywhere("當", 4)])
    == words_after([everywhere("當", 4)])
  expect words_after([just_in(1, "當", 4), just_in(1, "當", 3)])
    == words_after([just_in(1, "當", 3)])
}
