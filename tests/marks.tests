// Marks that stand for a character that can't be read.

import /sound_chains { Grouping }
import /src/dictionary { Dictionary, EntryId }
import /src/survey { is_illegible }
import ./books { Book, book, words }
import ./model { Letter, Mark, World, members, model_of }

test "damage to the page doesn't make a class" {
  expect book(["東 □紅", "公 □紅"]).grouped(:opening) fails :illegible_speller(_)
}

test "a speller with a mark anywhere in it is refused" {
  var dictionary = book(["東 □紅", "公 古紅"])
  speller = each("□", "■", "〓", "\u{FFFD}", "?", "？", "⿰木□", "德？", "□\u{FE0F}")
  dictionary.rows[0].entry.opening = speller
  expect dictionary.grouped(:opening) fails :illegible_speller(EntryId(1))
}

test "a mark in an opening speller doesn't stop the endings" {
  grouping = book(["東 □紅", "公 □紅"]).grouped(:ending)
  expect words(grouping.classes()) == ["東公"]
  expect grouping.connection(EntryId(1), EntryId(2)) is :linked(chain)
    and chain.meeting == :unlisted("紅")
}

test "a mark in an ending speller stops only the endings" {
  dictionary = book(["東 德〓", "公 古紅"])
  expect dictionary.grouped(:ending) fails :illegible_speller(EntryId(1))
  expect words(dictionary.grouped(:opening).classes()) == ["東", "公"]
}

test "a mark is refused only if gathering reaches its entry"
    with Dictionary = book(["東 德紅", "德 □則", "公 古紅"]) {
  expect Grouping.gather("test", :opening, ["東"]) fails :illegible_speller(EntryId(2))
  expect words(Grouping.gather("test", :opening, ["公"]).classes()) == ["公"]
}

test "a mark may head an entry or be in a citation, and still can't be a speller" {
  var dictionary = book(["□ 德紅", "冬 德宗"])
  dictionary.rows[0].entry.citation = "□韻 殘葉?"
  expect words(dictionary.grouped(:opening).classes()) == ["□冬"]

  dictionary.rows[1].entry.opening = some("□")
  expect dictionary.grouped(:opening) fails :illegible_speller(EntryId(2))
}

test "a real character that looks like a mark still links" {
  speller = each("\u{53E3}", "\u{56D7}")
  expect words(book(["空 {speller}紅", "康 {speller}岡"]).grouped(:opening).classes()) == ["空康"]
}

test "a blank citation is reported before a mark, and a mark before a clash of ids" {
  var uncited = book(["東 □紅"]), clashing = book(["東 德紅", "東 □紅"])
  uncited.rows[0].entry.citation = ""
  clashing.rows[1].entry.id = EntryId(1)
  expect uncited.grouped(:opening) fails :uncited(EntryId(1))
  expect clashing.grouped(:opening) fails :illegible_speller(EntryId(1))
}

test "of all characters, just the six are marks" {
  set_time_limit(120s)
  var found = List<Text>()
  for code in 0..=0x10FFFF {
    character = Char.of(u32(code)) else continue
    if is_illegible("⿰{character}古") { found.push("{character}") }
  }

  expect found == Mark.all.map(mark => copy mark.character).sorted()
}

type Field = character | citation | opening | ending

// Puts a mark in one field of a line, with or without something legible on each side.
data Damage { line: u8, field: Field, before: Letter?, mark: Mark, after: Letter? }
type Damages = List<Damage> where it.size <= 3

fn Damage.apply(self, edit dictionary: Book) {
  if dictionary.rows.is_empty() { return }
  text = "{@before?.character else ""}{@mark.character}{@after?.character else ""}"
  edit row = dictionary.rows[Int(@line) % dictionary.rows.size]
  match @field {
    :character => row.characters.push_unique(text)
    :citation => row.entry.citation = text
    :opening => row.entry.opening = text
    :ending => row.entry.ending = text
  }
}

test "a mark is refused in this part's speller, and does no harm elsewhere" (
  world: World,
  damages: Damages,
) {
  var model = model_of(world)
  for damage in damages { damage.apply(edit model.book) }
  grouping = model.book.grouped(model.part) catch refusal {
    expect refusal is :illegible_speller(id) and model.illegible().has(id)
    return
  }

  expect model.illegible().is_empty()
  expect members(grouping.with_choices(model.choices).classes()) == model.groups(model.ids())
}
