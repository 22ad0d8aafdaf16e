// Compares proposals and open doubts with a slow model, and tries the rules that must hold of them.

import random
import /sound_chains { Grouping }
import /src/advice { Advice, OpenSpeller, Proposal }
import /src/dictionary { EntryId }
import /src/doubts { Doubt, RuledOut }
import /src/evidence { Choice }
import /src/rhymes { Rhyme }
import ./model { Letter, Line, Model, Pick, World, model_of }

fn doubts_of(model: Model, rhymes: [Rhyme]) -> List<Doubt> {
  model.book.rows.sorted_by(row => row.entry.id).filter_map(row => {
    id = row.entry.id
    speller = try model.speller(id)
    if model.meaning(id) is not none { return none }

    readings = model.readings(speller)
    has_rhymes =
      model.part is :ending and (readings + [id]).all(it => rhyme_of(it, rhymes) is not none)

    itself = readings.filter(it => it == id)
    elsewhere = readings.filter(it => has_rhymes and rhyme_of(it, rhymes) != rhyme_of(id, rhymes))
    Doubt {
      entry: row.entry,
      speller,
      candidates: readings.filter(it => not itself.has(it) and not elsewhere.has(it)),
      ruled_out: itself.map(reading => RuledOut { reading, reason: :entry_itself })
        + elsewhere.map(reading => RuledOut { reading, reason: :other_rhyme }),
    }
  })
}

fn rhyme_of(id: EntryId, rhymes: [Rhyme]) -> Text? {
  rhymes.first_where(it => it.entry == id)?.name
}

// Works out the classes and the doubts afresh for each round.
fn advice_of(start: Model, rhymes: [Rhyme], held: [EntryId] = []) -> Advice {
  var model = start, proposals = List<Proposal>(), round = 1
  loop {
    groups = model.groups(model.ids())
    doubts = doubts_of(model, rhymes)
    ready = doubts
      .filter(doubt => not held.has(doubt.entry.id))
      .filter(doubt => groups.count(group => doubt.candidates.any(id => group.has(id))) == 1)
    if ready.is_empty() { return Advice { proposals, open: open_of(doubts, groups) } }

    for doubt in ready {
      reading = doubt.candidates.sorted()[0]
      choice = Choice { speller: doubt.speller, reading, only_in: doubt.entry.id }
      proposals.push(Proposal { round, doubt, choice })
      model.choices.push(choice)
    }

    round += 1
  }
}

fn open_of(left: [Doubt], groups: [List<EntryId>]) -> List<OpenSpeller> {
  spellers = Set.of(left.map(doubt => doubt.speller)).keys().sorted()
  open = spellers.map(speller => {
    doubts = left.filter(doubt => doubt.speller == speller)
    touched = groups.filter(group => doubts.any(doubt => group.has(doubt.entry.id)))
    OpenSpeller { speller, weight: touched.sum(group => group.size), doubts }
  })

  open.sorted_by(it => (-it.weight, it.doubts[0].entry.id))
}

// Tries the rules on the library alone, with the candidates that `rng` picks in place of the
// lowest.
fn expect_the_rules(model: Model, rhymes: [Rhyme], held: [EntryId], edit rng: random.Rng) {
  grouping = model.grouped()
  advice = grouping.propose_holding(rhymes, held)
  expect advice.proposals.all(it => not held.has(it.doubt.entry.id))
  listed = advice.proposals.map(it => it.doubt) + advice.open.flat_map(it => it.doubts)
  expect listed.map(doubt => doubt.entry.id).sorted()
    == grouping.unresolved_spellers().flat_map(it => it.used_in).sorted()

  var others = List<Choice>()
  for it in advice.proposals {
    others.push(Choice {
      ..it.choice,
      reading: it.doubt.candidates[rng.below(it.doubt.candidates.size)],
    })
  }

  accepted = grouping.with_choices(advice.proposals.map(it => it.choice))
  expect grouping.with_choices(others).classes() == accepted.classes()
  expect accepted.propose_holding(rhymes, held) == Advice { proposals: [], open: advice.open }

  // A hold only puts proposals off: lifting it ends with the classes that no hold would have given.
  expect with_proposals(accepted, rhymes).classes() == with_proposals(grouping, rhymes).classes()
}

fn with_proposals(grouping: Grouping, rhymes: [Rhyme]) -> Grouping {
  grouping.with_choices(grouping.propose(rhymes).proposals.map(it => it.choice))
}

// Gives the entries rhymes, in order, from just two names.
fn rhymes_for(model: Model, are_level: [Bool?]) -> List<Rhyme> {
  var rhymes = List<Rhyme>()
  for at, entry in model.ids() {
    if are_level.get(at) is some(some(is_level)) {
      rhymes.push(Rhyme { entry, name: if is_level { "東" } else { "送" } })
    }
  }

  rhymes
}

test "the advice is the model's" (world: World, are_level: [Bool?], seed: u64) {
  model = model_of(world)
  rhymes = rhymes_for(model, are_level)
  expect model.grouped().propose(rhymes) == advice_of(model, rhymes)

  var rng = random.new(seed)
  expect_the_rules(model, rhymes, [], edit rng)
}

test "the advice is the model's with holds" (
  world: World,
  are_level: [Bool?],
  picks: [u8],
  seed: u64,
) {
  model = model_of(world)
  rhymes = rhymes_for(model, are_level)
  ids = model.ids()
  held = if ids.is_empty() { [] } else { picks.map(pick => ids[Int(pick) % ids.size]) }
  expect model.grouped().propose_holding(rhymes, held) == advice_of(model, rhymes, held)

  var rng = random.new(seed)
  expect_the_rules(model, rhymes, held, edit rng)
}

// Most characters have two readings, and are spelled with one just before them, so that proposals
// wait for each other. The ids are in no order.
fn layered_world(edit rng: random.Rng) -> World {
  var lines = List<Line>(), picks = List<Pick>()
  for at in 0..4 + rng.below(9) {
    layer = at / 2
    speller = if rng.below(5) == 0 { rng.below(7) } else { layer }
    lines.push(Line {
      id: rng.below(40) - 20,
      head: Letter.all[layer + 1],
      homophone: if rng.below(8) == 0 { Letter.all[rng.below(7)] } else { none },
      opening: Letter.all[speller],
      ending: Letter.all[speller],
    })

    if rng.below(12) == 0 {
      picks.push(Pick { line: u8(at), reading: u8(rng.below(3)), is_everywhere: rng.below(2) == 0 })
    }
  }

  World { lines, part: if rng.below(2) == 0 { :opening } else { :ending }, picks }
}

fn mostly_level_rhymes(model: Model, edit rng: random.Rng) -> List<Rhyme> {
  var are_level = List<Bool?>()
  for _ in model.ids() {
    are_level.push(if rng.below(10) == 0 { none } else { rng.below(4) > 0 })
  }

  rhymes_for(model, are_level)
}

test "the advice is the model's where it takes many rounds" {
  set_time_limit(120s)
  var rng = random.new(1), last_rounds = Set<Int>()
  for _ in 0..1_000 {
    model = model_of(layered_world(edit rng))
    rhymes = mostly_level_rhymes(model, edit rng)
    advice = model.grouped().propose(rhymes)
    expect advice == advice_of(model, rhymes)
    expect_the_rules(model, rhymes, [], edit rng)
    last_rounds.add(advice.proposals.last()?.round else 0)
  }

  expect last_rounds.has_all(Set.of([0, 1, 2, 3, 4, 5]))
}

test "the advice is the model's where holds get in the way of later rounds" {
  set_time_limit(120s)
  var rng = random.new(2), kept_waiting = 0
  for _ in 0..1_000 {
    model = model_of(layered_world(edit rng))
    rhymes = mostly_level_rhymes(model, edit rng)
    held = model.ids().filter(_ => rng.below(5) == 0)
    advice = model.grouped().propose_holding(rhymes, held)
    expect advice == advice_of(model, rhymes, held)
    expect_the_rules(model, rhymes, held, edit rng)

    otherwise = model.grouped().propose(rhymes).proposals
    kept_waiting += otherwise.count(it => not held.has(it.doubt.entry.id)) - advice.proposals.size
  }

  expect kept_waiting > 100
}
