// Marks that stand for a character that can't be read.

import ./books { Book, book }
import ./model { Letter, Mark, World, members, model_of }

test "damage to the page doesn't make a class" {
  expect book(["東 □紅", "公 □紅"]).grouped(:opening) fails :illegible_speller(_)
}

type Field = character | citation | opening | ending

// Puts a mark in one field of a line, with or without something legible on each side.
data Damage { line: u8, field: Field, before: Letter?, mark: Mark, after: Letter? }
type Damages = List<Damage> where it.size <= 3

fn Damage.apply(self, edit dictionary: Book) {
  if dictionary.rows.is_empty() { return }
  text = "{@before?.character else ""}{@mark.character}{@after?.character else ""}"
  edit row = dictionary.rows[Int(@line) % dictionary.rows.size]
  match @field {
    :character => row.characters.push_unique(text)
    :citation => row.entry.citation = text
    :opening => row.entry.opening = text
    :ending => row.entry.ending = text
  }
}

test "a mark is refused in this part's speller, and does no harm elsewhere" (
  world: World,
  damages: Damages,
) {
  var model = model_of(world)
  for damage in damages { damage.apply(edit model.book) }
  grouping = model.book.grouped(model.part) catch refusal {
    expect refusal is :illegible_speller(id) and model.illegible().has(id)
    return
  }

  expect model.illegible().is_empty()
  expect members(grouping.with_choices(model.choices).classes()) == model.groups(model.ids())
}
