import /sound_chains { Grouping, UnknownEntry }
import /src/dictionary { Dictionary, EntryId, Part }
import /src/links { Link }
import ./books { book }
import ./model { World, model_of }

fn steps(links: [Link]) -> Text {
  links.map(link => "{link.entry.citation} {link.speller}, ").join("")
}

fn chain_text(grouping: Grouping, first: Int, second: Int) -> Text? {
  :linked(chain) = grouping.connection(EntryId(first), EntryId(second)) else return none
  meeting = match chain.meeting {
    :entry(entry) => entry.citation
    :unlisted(speller) => "unlisted {speller}"
  }

  "{steps(chain.from_first)}and {steps(chain.from_second)}at {meeting}"
}

test "a chain cites each entry on the way" {
  grouping = book(["東 德紅", "德得 多則", "多 __", "等 得改"]).grouped(:opening)
  expect chain_text(grouping, 1, 3) == "line 1 德, line 2 多, and at line 3"
  expect chain_text(grouping, 1, 4) == "line 1 德, and line 4 得, at line 2"
  expect chain_text(grouping, 1, 1) == "and at line 1"
}

test "the order of the characters doesn't decide between chains of the same length" {
  characters: List<Text> = each(["東", "多"], ["多", "東"])
  with Dictionary = book(["東 德紅", "德得 多則", "多 得何"]) {
    grouping = Grouping.gather("test", :opening, characters)
    expect chain_text(grouping, 1, 3) == "line 1 德, and line 3 得, at line 2"
  }
}

test "a chain says when it rests on a speller that the edition lacks" {
  grouping = book(["東 德紅", "同 徒紅"]).grouped(:ending)
  expect chain_text(grouping, 1, 2) == "line 1 紅, and line 2 紅, at unlisted 紅"
}

test "entries without a chain are only said to have no link" {
  grouping = book(["多 得何", "得 多則", "都 當孤", "當 都郎"]).grouped(:opening)
  expect grouping.connection(EntryId(1), EntryId(3)) == :no_link_found
}

test "an entry that wasn't gathered is refused" {
  grouping = book(["東 德紅"]).grouped(:opening)
  (first, second) = each((1, 9), (9, 1), (9, 9))
  expect chain_text(grouping, first, second) fails UnknownEntry { id: EntryId(9) }
}

test "the entries that a chain cites are enough to link its ends" (world: World) {
  model = model_of(world)
  grouping = model.grouped()
  for group in model.groups(model.ids()) {
    for first in group {
      for second in model.ids() {
        connection = grouping.connection(first, second)
        expect (connection is :linked(_)) == group.has(second)
        :linked(chain) = connection else continue

        var cited = (chain.from_first + chain.from_second).map(link => link.entry)
        if chain.meeting is :entry(entry) { cited.push(entry) }
        expect cited.all(entry => model.book.rows.any(row => row.entry == entry))

        ids = cited.map(entry => entry.id)
        expect ids.has(first) and ids.has(second) and Set.of(ids).size == ids.size
        expect model.groups(ids).size == 1
      }
    }
  }
}
