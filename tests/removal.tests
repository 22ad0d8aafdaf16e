import /sound_chains { UnknownEntry }
import /src/dictionary { EntryId, Part }
import ./books { Book, book, everywhere, words }
import ./model { Letter, Line, Model, Pick, World, members, model_of }

fn critical(lines: [Str]) -> List<(Int, List<Int>)> {
  book(lines).grouped(:opening).critical_entries().map(it => (Int(it.entry.id), it.pieces))
}

test "an entry that carries a link onward is critical, and those at the ends aren't" {
  lines = ["東 德紅", "等 德改", "德 多則", "多 __"]
  expect critical(lines) == [(3, [2, 1])]

  effect = book(lines).grouped(:opening).effect_of_removing(EntryId(3))
  expect words(effect.before) == ["東等德多"] and words(effect.after) == ["東等", "多"]
}

test "entries that share a speller don't depend on its entry" {
  expect critical(["東 德紅", "等 德改", each("德 __", "德 德則", "德 東則", "德 多則")]).is_empty()
}

test "an entry is critical if it's all that makes two spellers alike" {
  expect critical(["東 德紅", "多 得何", "德得 __"]) == [(3, [1, 1])]
  expect critical(["東 德紅", "多 得何", "德得 多則"]) == [(3, [1, 1])]
}

test "a loop survives the loss of any entry, but what hangs from it may not" {
  expect critical(["甲 乙_", "乙 丙_", "丙 甲_"]).is_empty()
  expect critical(["甲 乙_", "乙 丙_", "丙 甲_", "丁 甲_", "戊 丁_"]) == [(4, [3, 1])]
}

test "removing one of a speller's readings doesn't move its uses to another" {
  unresolved = book(["都 當孤", "當 多郎", "當 丁浪", "多 __"]).grouped(:opening)
  expect words(unresolved.effect_of_removing(EntryId(2)).after) == ["多"]

  chosen = unresolved.with_choices([everywhere("當", 2)])
  expect words(chosen.effect_of_removing(EntryId(2)).after) == ["都", "多"]
}

test "without its chosen reading, a speller that still has several joins nothing" {
  lines = ["都 當孤", "黨 當朗", "當 __", "當 __", "當 __"]
  grouping = book(lines).grouped(:opening).with_choices([everywhere("當", 3)])
  expect words(grouping.effect_of_removing(EntryId(3)).after) == ["都", "黨"]
  expect grouping.critical_entries().map(it => (it.entry.id, it.pieces)) == [(EntryId(3), [1, 1])]
}

test "without its chosen reading, a speller that has just one other still joins its uses" {
  grouping = book(["都 當孤", "黨 當朗", "當 __", "當 __"])
    .grouped(:opening)
    .with_choices([everywhere("當", 3)])
  expect words(grouping.effect_of_removing(EntryId(3)).after) == ["都黨"]
  expect grouping.critical_entries().is_empty()
}

test "removing an entry that's alone leaves nothing, and an unknown one is refused" {
  grouping = book(["東 德紅"]).grouped(:ending)
  expect grouping.effect_of_removing(EntryId(1)).after.is_empty()
  expect grouping.effect_of_removing(EntryId(2)) fails UnknownEntry { id: EntryId(2) }
}

fn expect_to_match_model(model: Model) {
  grouping = model.grouped()
  var expected = List<(EntryId, List<Int>)>()
  for group in model.groups(model.ids()) {
    for removed in group {
      pieces = model.groups(group.filter(id => id != removed))
      effect = grouping.effect_of_removing(removed)
      expect members(effect.before) == [group] and members(effect.after) == pieces
      if pieces.size > 1 {
        expected.push((removed, pieces.map(it => it.size).sorted().reversed()))
      }
    }
  }

  expect grouping.critical_entries().map(it => (it.entry.id, it.pieces)) == expected.sorted()
}

test "the critical entries are those whose removal splits the model's class" (world: World) {
  expect_to_match_model(model_of(world))
}

// Each of four entries has two characters, and is spelled with any of the eight, an unlisted one or
// none. The first entry needs only four of those, since the rest are the same under other names.
test "in every small dictionary, deleting an entry splits a class just if it's critical" {
  set_time_limit(120s)
  heads = ["ab", "cd", "ef", "gh"]
  spellers = "acz_bdefgh".char_list()
  for code in 0..4_000 {
    picks = [code / 1000, code / 100 % 10, code / 10 % 10, code % 10]
    lines = List.filled_by(4, at => "{heads[at]} {spellers[picks[at]]}_")
    whole = book(lines.map(line => line[..]))
    grouping = whole.grouped(:opening)
    class_count = grouping.classes().size
    found = grouping.critical_entries()
    for row in whole.rows {
      smaller = Book { rows: whole.rows.filter(other => other != row) }
      gained = smaller.grouped(:opening).classes().size - class_count
      if found.first_where(it => it.entry == row.entry) is some(it) {
        expect gained == it.pieces.size - 1
      } else {
        expect gained <= 0
      }
    }
  }
}

// Returns what a scholar has after deleting the entry from the database, and dropping the choices
// that name it.
fn deleted(model: Model, id: EntryId) -> Model {
  Model {
    book: Book { rows: model.book.rows.filter(row => row.entry.id != id) },
    part: model.part,
    choices: model.choices.filter(choice => choice.reading != id and choice.only_in != id),
  }
}

// Deleting an entry can settle a speller on another reading, and so join pieces. Apart from that,
// it leaves just the pieces that were shown.
fn expect_to_match_deletion(model: Model) {
  grouping = model.grouped()
  critical_ids = grouping.critical_entries().map(it => it.entry.id)
  for removed in model.ids() {
    effect = grouping.effect_of_removing(removed)
    shown = members(effect.after)
    smaller = deleted(model, removed)
    left = members(smaller.grouped().classes())
      .map(class => class.filter(id => members(effect.before)[0].has(id)))
      .filter(class => not class.is_empty())
      .sorted()

    expect left.size <= 1 or critical_ids.has(removed)
    expect shown.all(piece => left.any(class => piece.all(id => class.has(id))))

    has_new_link = smaller.ids().any(id => {
      smaller.meaning(id) is some((_, [_])) and smaller.meaning(id) != model.meaning(id)
    })

    expect has_new_link or shown == left
  }
}

test "a removal shows every split that really deleting the entry makes" (world: World) {
  expect_to_match_deletion(model_of(world))
}

// With only three characters, most spellers have several readings.
type Few = Int where 0 <= it < 3
data CrowdedLine { head: Few, homophone: Few?, speller: Few, pick: Pick? }
type Crowd = List<CrowdedLine> where it.size <= 10

fn crowded_model(crowd: Crowd) -> Model {
  lines = crowd.map(line => Line {
    id: 0,
    head: Letter.all[line.head],
    homophone: line.homophone.map(at => Letter.all[at]),
    opening: Letter.all[line.speller],
    ending: none,
  })

  model_of(World { lines, part: :opening, picks: crowd.filter_map(line => line.pick) })
}

test "removals are right where most links rest on choices" (crowd: Crowd) {
  model = crowded_model(crowd)
  expect_to_match_deletion(model)
  expect_to_match_model(model)
}
