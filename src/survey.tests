import /tests/books { Book, Row, book, ids }
import /tests/model { has_mark }

fn asked() -> List<Text> uses Dictionary {
  Dictionary.readings.calls.map(call => copy call.args.character).sorted()
}

test "only one part's spellers are followed, and each is looked up once"
    with Dictionary = book(["東 德紅", "德得 多則", "多 得何", "洪紅 戶公"]) {
  survey = Survey.gather("test", :opening, ["東", "東"])
  expect survey.entries.keys().sorted() == ids([1, 2, 3])
  expect asked() == ["多", "得", "德", "東"]
}

test "every reading of a speller is followed"
    with Dictionary = book(["都 當孤", "當 都郎", "當 丁浪", "丁 當經"]) {
  survey = Survey.gather("test", :opening, ["都"])
  expect survey.readings["當"] == ids([2, 3]) and survey.readings["丁"] == ids([4])
}

test "a character that the edition lacks has no readings" with Dictionary = book(["東 德紅"]) {
  expect Survey.gather("test", :ending, ["東"]).readings["紅"].is_empty()
  expect Survey.gather("other", :ending, ["東"]).readings["東"].is_empty()
}

test "an entry that's returned twice is one reading" {
  row = book(["東 德紅"]).rows[0]
  with Dictionary = Book { rows: [row, row] } {
    expect Survey.gather("test", :opening, ["東"]).readings["東"] == ids([1])
  }
}

test "a blank citation or speller is refused" {
  // The last three are a zero-width space, a byte order mark, and a lone variation selector.
  blank = each("", " ", "\u{3000}", "\u{200B}", "\u{FEFF}", "\u{E0100}")
  var uncited = book(["東 德紅"]), unspelled = book(["東 德紅"])
  uncited.rows[0].entry.citation = blank
  unspelled.rows[0].entry.opening = blank
  with Dictionary = uncited {
    expect Survey.gather("test", :opening, ["東"]) fails :uncited(EntryId(1))
  }

  with Dictionary = unspelled {
    expect Survey.gather("test", :opening, ["東"]) fails :blank_speller(EntryId(1))
  }
}

// The code points that Unicode's own tables say show nothing.
fn invisible_codes() -> Set<Int> {
  var codes = Set<Int>()
  for name in ["White_Space", "Default_Ignorable_Code_Point", "Control"] {
    ranges = unicode.property_ranges(name) else panic("Unicode has this property")
    for range in ranges.chunks(2) {
      for code in range[0]..=range[1] { codes.add(code) }
    }
  }

  codes
}

// Rare characters are often given private or new code points, so those have to count as visible.
test "of all characters, just those that show nothing are blank" {
  set_time_limit(120s)
  invisible = invisible_codes()
  var misjudged = List<Int>()
  for code in 0..=0x10FFFF {
    character = Char.of(u32(code)) else continue
    if is_blank(" {character}{character}") != invisible.has(code) { misjudged.push(code) }
  }

  expect misjudged == []
}

test "two different entries with one id are refused" {
  var clashing = book(["東 德紅", "德 多則"])
  clashing.rows[1].entry.id = EntryId(1)
  with Dictionary = clashing {
    expect Survey.gather("test", :opening, ["東"]) fails :inconsistent(EntryId(1))
  }
}

test "a blank speller for the other part isn't refused" {
  var dictionary = book(["東 德紅"])
  dictionary.rows[0].entry.ending = some("")
  with Dictionary = dictionary {
    expect Survey.gather("test", :opening, ["東"]) succeeds
    expect Survey.gather("test", :ending, ["東"]) fails :blank_speller(EntryId(1))
  }
}

test "anything visible is accepted as it is, as a citation or as a speller with no mark" (
  before: Text,
  after: Text,
) {
  text = each("{before}東{after}", "\u{3000}.\u{3000}", "東韻 ".repeat(1_000))
  var dictionary = book(["東 德紅"])
  dictionary.rows[0].entry.citation = text
  dictionary.rows[0].entry.opening = text
  entry = dictionary.rows[0].entry
  with Dictionary = dictionary {
    expect Survey.gather("test", :ending, ["東"]).entries[EntryId(1)] == entry
    if has_mark(text) {
      expect Survey.gather("test", :opening, ["東"]) fails :illegible_speller(EntryId(1))
    } else {
      expect Survey.gather("test", :opening, ["東"]).entries[EntryId(1)] == entry
    }
  }
}

test "a refusal names the bad entry, and not another reading of its character" {
  sound = book(["東 德紅", "東 都紅", "東 多紅"])
  var uncited = copy sound, unspelled = copy sound, clashing = copy sound
  uncited.rows[1].entry.citation = ""
  unspelled.rows[1].entry.opening = some("")
  clashing.rows[2].entry.id = EntryId(2)
  with Dictionary = uncited {
    expect Survey.gather("test", :opening, ["東"]) fails :uncited(EntryId(2))
  }

  with Dictionary = unspelled {
    expect Survey.gather("test", :opening, ["東"]) fails :blank_speller(EntryId(2))
  }

  with Dictionary = clashing {
    expect Survey.gather("test", :opening, ["東"]) fails :inconsistent(EntryId(2))
  }
}
