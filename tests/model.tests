// Small generated dictionaries, and a slow model of the rules that uses none of the library's code.

import /sound_chains { Grouping }
import /src/advice { Advice, OpenSpeller, Proposal }
import /src/classes { Class }
import /src/dictionary { Entry, EntryId, Part }
import /src/doubts { Doubt, RuledOut }
import /src/evidence { Choice }
import /src/rhymes { Rhyme }
import ./books { Book, Row }

// With so few characters, they're often shared, missing, or read in several ways. Some of them
// would be confused by any comparison that isn't exact.
pub table Letter | character: Str {
  lower          | "a"
  upper          | "A"
  east           | "東"
  spaced         | "東 "
  selected       | "東\u{E0100}"
  simplified     | "东"
  unified        | "兀"
  compatibility  | "\u{FA0C}"
  supplementary  | "𠀀"
  described      | "⿰木古"
}

// What stands for a character that can't be read.
pub table Mark  | character: Str {
  white_square  | "\u{25A1}"
  black_square  | "\u{25A0}"
  geta          | "\u{3013}"
  replacement   | "\u{FFFD}"
  question      | "\u{3F}"
  wide_question | "\u{FF1F}"
}

pub fn has_mark(text: Str) -> Bool { Mark.all.any(mark => text.contains(mark.character)) }

pub data Line { id: Int, head: Letter, homophone: Letter?, opening: Letter?, ending: Letter? }
pub type Lines = List<Line> where it.size <= 12

pub fn book_of(lines: [Line]) -> Book {
  var rows = List<Row>()
  for index, line in lines {
    // An id may be any number, in any order, as long as no other entry has it.
    var id = line.id
    while rows.any(row => row.entry.id == EntryId(id)) { id = id +% 1 }

    var characters: List<Text> = [line.head.character]
    if line.homophone is some(letter) { characters.push_unique(letter.character) }
    entry = Entry {
      id: EntryId(id),
      citation: "line {index + 1}",
      opening: line.opening.map(letter => copy letter.character),
      ending: line.ending.map(letter => copy letter.character),
    }

    rows.push(Row { characters, entry })
  }

  Book { rows }
}

pub data Model { book: Book, part: Part, choices: List<Choice> = [] }

// Chooses a reading for the speller of one line, there or everywhere.
pub data Pick { line: u8, reading: u8, is_everywhere: Bool }
pub data World { lines: Lines, part: Part, picks: List<Pick> }

pub fn model_of(world: World) -> Model {
  model = Model { book: book_of(world.lines), part: world.part }
  Model { ..model, choices: model.choices_of(world.picks) }
}

// Leaves out the picks whose speller has no reading.
pub fn Model.choices_of(self, picks: [Pick]) -> List<Choice> {
  if @book.rows.is_empty() { return [] }
  picks.filter_map(pick => {
    id = @ids()[Int(pick.line) % @book.rows.size]
    speller = try @speller(id)
    readings = @readings(speller)
    if readings.is_empty() { return none }
    only_in = if pick.is_everywhere { none } else { some(id) }
    Choice { speller, reading: readings[Int(pick.reading) % readings.size], only_in }
  })
}

// Returns the library's answer, to compare with the model's.
pub fn Model.grouped(self) -> Grouping { @book.grouped(@part).with_choices(@choices) }

pub fn Model.ids(self) -> List<EntryId> { @book.rows.map(row => row.entry.id).sorted() }

pub fn Model.speller(self, id: EntryId) -> Text? {
  entry = @book.rows.first_where(row => row.entry.id == id)?.entry else panic("a known id")
  if @part is :opening { entry.opening } else { entry.ending }
}

pub fn Model.readings(self, character: Str) -> List<EntryId> {
  @book.rows.filter(row => row.characters.has(character)).map(row => row.entry.id).sorted()
}

// Returns the entries that gathering may be refused for.
pub fn Model.illegible(self) -> List<EntryId> {
  @ids().filter(id => @speller(id) is some(speller) and has_mark(speller))
}

// Returns the speller, and the readings that it may have here, unless that leaves a doubt.
pub fn Model.meaning(self, id: EntryId) -> (Text, List<EntryId>)? {
  speller = try @speller(id)
  readings = @readings(speller)
  if readings.size <= 1 { return (speller, readings) }

  here = @choices.last_where(choice => choice.only_in == id)
  everywhere = @choices.last_where(choice => choice.only_in is none and choice.speller == speller)
  choice = try (here else everywhere)

  // A choice for all uses doesn't apply to the entry that it names.
  if choice.only_in is none and choice.reading == id { return none }
  (speller, [choice.reading])
}

// The traditional rule: one entry spells the other, or they share a speller that isn't in doubt.
fn Model.are_neighbors(self, a: EntryId, b: EntryId, among: [EntryId]) -> Bool {
  (@meaning(a) is some((_, readings)) and readings == [b])
    or (@meaning(b) is some((_, readings)) and readings == [a])
    or (@meaning(a) == @meaning(b) and @is_settled(a, among))
}

// The reading that the entry's speller means is still there, or it has no two others to mean.
fn Model.is_settled(self, id: EntryId, among: [EntryId]) -> Bool {
  (speller, meant) = @meaning(id) else return false
  among.any(other => meant.has(other)) or @readings(speller).count(it => not meant.has(it)) <= 1
}

// Returns the connected groups among some of the entries.
pub fn Model.groups(self, among: [EntryId]) -> List<List<EntryId>> {
  var groups = List<List<EntryId>>()
  for id in among {
    touched = groups.filter(group => group.any(other => @are_neighbors(id, other, among)))
    groups.retain(group => not touched.has(group))
    groups.push((touched.flat_map(group => group) + [id]).sorted())
  }

  groups.sorted()
}

fn Model.doubts(self, rhymes: [Rhyme]) -> List<Doubt> {
  @book.rows.sorted_by(row => row.entry.id).filter_map(row => {
    id = row.entry.id
    speller = try @speller(id)
    if @meaning(id) is not none { return none }

    readings = @readings(speller)
    has_rhymes = @part is :ending and (readings + [id]).all(it => rhyme_of(it, rhymes) is not none)

    itself = readings.filter(it => it == id)
    elsewhere = readings.filter(it => has_rhymes and rhyme_of(it, rhymes) != rhyme_of(id, rhymes))
    Doubt {
      entry: row.entry,
      speller,
      candidates: readings.filter(it => not itself.has(it) and not elsewhere.has(it)),
      ruled_out: itself.map(reading => RuledOut { reading, reason: :entry_itself })
        + elsewhere.map(reading => RuledOut { reading, reason: :other_rhyme }),
    }
  })
}

fn rhyme_of(id: EntryId, rhymes: [Rhyme]) -> Text? {
  rhymes.first_where(it => it.entry == id)?.name
}

// Works out the classes and the doubts afresh for each round.
pub fn Model.advice(self, rhymes: [Rhyme], held: [EntryId] = []) -> Advice {
  var model = copy self, proposals = List<Proposal>(), round = 1
  loop {
    groups = model.groups(model.ids())
    doubts = model.doubts(rhymes)
    ready = doubts
      .filter(doubt => not held.has(doubt.entry.id))
      .filter(doubt => groups.count(group => doubt.candidates.any(id => group.has(id))) == 1)
    if ready.is_empty() { return Advice { proposals, open: open_of(doubts, groups) } }

    for doubt in ready {
      reading = doubt.candidates.sorted()[0]
      choice = Choice { speller: doubt.speller, reading, only_in: doubt.entry.id }
      proposals.push(Proposal { round, doubt, choice })
      model.choices.push(choice)
    }

    round += 1
  }
}

fn open_of(left: [Doubt], groups: [List<EntryId>]) -> List<OpenSpeller> {
  spellers = Set.of(left.map(doubt => doubt.speller)).keys().sorted()
  open = spellers.map(speller => {
    doubts = left.filter(doubt => doubt.speller == speller)
    touched = groups.filter(group => doubts.any(doubt => group.has(doubt.entry.id)))
    OpenSpeller { speller, weight: touched.sum(group => group.size), doubts }
  })

  open.sorted_by(it => (-it.weight, it.doubts[0].entry.id))
}

// Returns the entries of each class.
pub fn members(classes: [Class]) -> List<List<EntryId>> {
  classes.map(class => Set.of(class.readings.map(reading => reading.entry)).keys())
}
