// Compares proposals and open doubts with the slow model, and tries the rules that must hold of
// them.

import random
import /sound_chains { Grouping }
import /src/advice { Advice }
import /src/dictionary { EntryId }
import /src/evidence { Choice }
import /src/rhymes { Rhyme }
import ./model { Letter, Line, Model, Pick, World, model_of }

// Asks without the holds, and then with them.
fn expect_the_advice(model: Model, rhymes: [Rhyme], held: [EntryId], edit rng: random.Rng) {
  grouping = model.grouped()
  expect grouping.propose(rhymes) == model.advice(rhymes)
  expect_the_rules(grouping, rhymes, [], edit rng)

  expect grouping.propose_holding(rhymes, held) == model.advice(rhymes, held)
  expect_the_rules(grouping, rhymes, held, edit rng)
}

// Tries the rules on the library alone, with the candidates that `rng` picks in place of the
// lowest.
fn expect_the_rules(grouping: Grouping, rhymes: [Rhyme], held: [EntryId], edit rng: random.Rng) {
  advice = grouping.propose_holding(rhymes, held)
  expect advice.proposals.all(it => not held.has(it.doubt.entry.id))
  listed = advice.proposals.map(it => it.doubt) + advice.open.flat_map(it => it.doubts)
  expect listed.map(doubt => doubt.entry.id).sorted()
    == grouping.unresolved_spellers().flat_map(it => it.used_in).sorted()

  var others = List<Choice>()
  for it in advice.proposals {
    others.push(Choice {
      ..it.choice,
      reading: it.doubt.candidates[rng.below(it.doubt.candidates.size)],
    })
  }

  accepted = grouping.with_choices(advice.proposals.map(it => it.choice))
  expect grouping.with_choices(others).classes() == accepted.classes()
  expect accepted.propose_holding(rhymes, held) == Advice { proposals: [], open: advice.open }

  // A hold only puts proposals off: lifting it ends with the classes that no hold would have given.
  expect with_proposals(accepted, rhymes).classes() == with_proposals(grouping, rhymes).classes()
}

fn with_proposals(grouping: Grouping, rhymes: [Rhyme]) -> Grouping {
  grouping.with_choices(grouping.propose(rhymes).proposals.map(it => it.choice))
}

// Gives the entries rhymes, in order, from just two names.
fn rhymes_for(model: Model, are_level: [Bool?]) -> List<Rhyme> {
  var rhymes = List<Rhyme>()
  for at, entry in model.ids() {
    if are_level.get(at) is some(some(is_level)) {
      rhymes.push(Rhyme { entry, name: if is_level { "東" } else { "送" } })
    }
  }

  rhymes
}

test "the advice is the model's, with and without holds" (
  world: World,
  are_level: [Bool?],
  picks: [u8],
  seed: u64,
) {
  model = model_of(world)
  rhymes = rhymes_for(model, are_level)
  ids = model.ids()
  held = if ids.is_empty() { [] } else { picks.map(pick => ids[Int(pick) % ids.size]) }
  var rng = random.new(seed)
  expect_the_advice(model, rhymes, held, edit rng)
}

// Most characters have two readings, and are spelled with one just before them, so that proposals
// wait for each other. The ids are in no order.
fn layered_world(edit rng: random.Rng) -> World {
  var lines = List<Line>(), picks = List<Pick>()
  for at in 0..4 + rng.below(9) {
    layer = at / 2
    speller = if rng.below(5) == 0 { rng.below(7) } else { layer }
    lines.push(Line {
      id: rng.below(40) - 20,
      head: Letter.all[layer + 1],
      homophone: if rng.below(8) == 0 { Letter.all[rng.below(7)] } else { none },
      opening: Letter.all[speller],
      ending: Letter.all[speller],
    })

    if rng.below(12) == 0 {
      picks.push(Pick { line: u8(at), reading: u8(rng.below(3)), is_everywhere: rng.below(2) == 0 })
    }
  }

  World { lines, part: if rng.below(2) == 0 { :opening } else { :ending }, picks }
}

fn mostly_level_rhymes(model: Model, edit rng: random.Rng) -> List<Rhyme> {
  var are_level = List<Bool?>()
  for _ in model.ids() {
    are_level.push(if rng.below(10) == 0 { none } else { rng.below(4) > 0 })
  }

  rhymes_for(model, are_level)
}

test "the advice is the model's where it takes many rounds, and holds get in their way" {
  set_time_limit(120s)
  var rng = random.new(1), last_rounds = Set<Int>(), kept_waiting = 0
  for _ in 0..2_000 {
    model = model_of(layered_world(edit rng))
    rhymes = mostly_level_rhymes(model, edit rng)
    held = model.ids().filter(_ => rng.below(5) == 0)
    expect_the_advice(model, rhymes, held, edit rng)

    grouping = model.grouped()
    unheld = grouping.propose(rhymes).proposals
    last_rounds.add(unheld.last()?.round else 0)
    kept_waiting += unheld.count(it => not held.has(it.doubt.entry.id))
      - grouping.propose_holding(rhymes, held).proposals.size
  }

  expect last_rounds.has_all(Set.of([0, 1, 2, 3, 4, 5])) and kept_waiting > 200
}
