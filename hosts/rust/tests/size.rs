//! Dictionaries of real size, and the shapes that would make a careless search slow or deep.
//! Run with `--nocapture` to see the times.

use std::{thread, time::Duration, time::Instant};
use stet_sound_chains::{
    stet::BoxError, Advice, Choice, Connection, Dictionary, Entry, EntryId, Grouping, Part, Rhyme,
};

/// A dictionary that's worked out on request, in which the characters are numbers.
struct Computed<F>(F);

impl<F: Fn(i64) -> Vec<Entry>> Dictionary for Computed<F> {
    fn readings(&self, _edition: String, character: String) -> Result<Vec<Entry>, BoxError> {
        Ok(self.0(character.parse()?))
    }
}

fn entry(id: i64, speller: Option<i64>) -> Entry {
    let opening = speller.map(|number| number.to_string());
    Entry { id: EntryId(id), citation: format!("p. {id}"), opening, ending: None }
}

fn gather(character_count: i64, readings: impl Fn(i64) -> Vec<Entry>) -> Grouping {
    gather_part(Part::Opening, character_count, readings)
}

fn gather_part(part: Part, character_count: i64, readings: impl Fn(i64) -> Vec<Entry>) -> Grouping {
    let characters: Vec<_> = (0..character_count).map(|number| number.to_string()).collect();
    timed("gather", || Grouping::gather("", part, &characters, &Computed(readings)).unwrap())
}

fn timed<T>(name: &str, work: impl FnOnce() -> T) -> T {
    let start = Instant::now();
    let result = work();
    println!("{name}: {:.1?}", start.elapsed());
    result
}

fn chain_length(grouping: &Grouping, first: i64, second: i64) -> usize {
    match timed("connection", || grouping.connection(EntryId(first), EntryId(second)).unwrap()) {
        Connection::Linked(chain) => chain.from_first.len() + chain.from_second.len(),
        Connection::NoLinkFound => panic!("{first} and {second} should be linked"),
    }
}

/// About as large as the Jiyun: 54,000 readings in 4,500 entries. Every fifth character has two.
fn large_dictionary() -> Grouping {
    gather(45_000, |character| {
        let mut ids = vec![character % 4_500];
        if character % 5 == 0 {
            ids.push((character / 5 + 1 + character) % 4_500);
            ids[1] += i64::from(ids[0] == ids[1]);
        }
        ids.into_iter().map(|id| entry(id, Some((id * id + 7 * id) % 1_201))).collect()
    })
}

#[test]
fn a_dictionary_of_real_size() {
    let grouping = large_dictionary();
    let classes = timed("classes", || grouping.classes().unwrap());
    assert_eq!(classes.iter().map(|class| class.readings.len()).sum::<usize>(), 54_000);

    let critical = timed("critical_entries", || grouping.critical_entries().unwrap());
    assert!(!critical.is_empty());
    timed(&format!("{} removals", critical.len()), || {
        for found in &critical {
            let effect = grouping.effect_of_removing(found.entry.id).unwrap();
            assert_eq!(effect.after.len(), found.pieces.len());
        }
    });

    let advice = timed("propose", || grouping.propose(&[]).unwrap());
    let open_count: usize = advice.open.iter().map(|it| it.doubts.len()).sum();
    let doubts = grouping.unresolved_spellers().unwrap().into_iter().flat_map(|it| it.used_in);
    assert_eq!(advice.proposals.len() + open_count, doubts.count());

    let choices: Vec<_> = (grouping.unresolved_spellers().unwrap().into_iter())
        .map(|it| Choice { speller: it.speller, reading: it.readings[0], only_in: None })
        .collect();
    timed(&format!("{} effects", choices.len()), || {
        for choice in choices.chunks(1) {
            assert_eq!(grouping.effect_of(choice).unwrap().after.len(), 1);
        }
    });
    let resolved = timed("with_choices", || grouping.with_choices(&choices).unwrap());

    // All that's left is each entry that its own speller's choice names.
    let mut expected = grouping.unresolved_spellers().unwrap();
    for it in &mut expected {
        it.used_in.retain(|&id| id == it.readings[0]);
    }
    expected.retain(|it| !it.used_in.is_empty());
    expected.sort_by_key(|it| it.used_in[0]);
    assert_eq!(resolved.unresolved_spellers().unwrap(), expected);
}

#[test]
fn threads_can_try_choices_on_one_grouping_at_the_same_time() {
    let grouping = large_dictionary();
    let before = grouping.classes().unwrap();
    let advice = grouping.propose(&[]).unwrap();
    thread::scope(|scope| {
        for unresolved in grouping.unresolved_spellers().unwrap().into_iter().take(8) {
            let reading = unresolved.readings[1];
            let choices = [Choice { speller: unresolved.speller, reading, only_in: None }];
            let (grouping, before, advice) = (&grouping, &before, &advice);
            scope.spawn(move || {
                let effect = grouping.effect_of(&choices).unwrap();
                let mut added = grouping.with_choices(&choices).unwrap().classes().unwrap();
                added.retain(|class| !before.contains(class));
                assert_eq!(added, effect.after);
                assert_eq!(grouping.propose(&[]).unwrap(), *advice);
            });
        }
    });
    assert_eq!(grouping.classes().unwrap(), before);
}

#[test]
fn threads_can_hold_different_entries_at_the_same_time() {
    let grouping = large_dictionary();
    let unheld = grouping.propose(&[]).unwrap();
    let ids = |advice: &Advice| -> Vec<_> {
        advice.proposals.iter().map(|it| it.doubt.entry.id).collect()
    };
    let proposed = ids(&unheld);
    assert!(proposed.len() > 1);
    let questions: Vec<_> = proposed.chunks(1).take(8).collect();
    let ask = |held| grouping.propose_holding(&[], held).unwrap();
    let alone: Vec<_> = questions.iter().map(|held| ask(held)).collect();
    thread::scope(|scope| {
        for (&held, expected) in questions.iter().zip(&alone) {
            assert!(!ids(expected).contains(&held[0]));
            scope.spawn(move || assert_eq!(ask(held), *expected));
        }
    });
    assert_eq!(grouping.propose(&[]).unwrap(), unheld);
}

const MANY: i64 = 200_000;

#[test]
fn one_long_chain() {
    let grouping = gather(1, |id| vec![entry(id, Some(id + 1).filter(|&next| next < MANY))]);
    assert_eq!(chain_length(&grouping, 0, MANY - 1), MANY as usize - 1);
    let critical = timed("critical_entries", || grouping.critical_entries().unwrap());
    assert_eq!(critical.len(), MANY as usize - 2);
    assert_eq!(critical[0].pieces, [MANY - 2, 1]);
    let effect = timed("removal", || grouping.effect_of_removing(EntryId(MANY / 2)).unwrap());
    assert_eq!(effect.after.len(), 2);
}

#[test]
fn one_long_loop() {
    let grouping = gather(1, |id| vec![entry(id, Some((id + 1) % MANY))]);
    assert_eq!(chain_length(&grouping, 1, MANY - 1), 2);
    assert!(timed("critical_entries", || grouping.critical_entries().unwrap()).is_empty());
}

#[test]
fn one_speller_with_many_readings_and_uses() {
    let grouping = gather(1, |_| (0..MANY).map(|id| entry(id, Some(0))).collect());
    assert_eq!(timed("classes", || grouping.classes().unwrap()).len(), MANY as usize);
    let unresolved = timed("unresolved_spellers", || grouping.unresolved_spellers().unwrap());
    assert_eq!(unresolved[0].used_in.len(), MANY as usize);
    let choice = Choice { speller: "0".into(), reading: EntryId(0), only_in: None };
    assert_eq!(timed("effect_of", || grouping.effect_of(&[choice]).unwrap()).after.len(), 1);
}

const DOUBTS: i64 = 2_000;

/// Gathers 4,000 entries. The first 2,000 are one class, and the rest are doubts. Character `n`
/// has `shared` readings in that class, and one in the doubt that's spelled with `n - 1`. So each
/// doubt waits for the one before, which has a higher id.
fn ladder(shared: i64) -> Grouping {
    let ending = |id, speller| Entry { ending: Some(format!("{speller}")), ..entry(id, None) };
    gather_part(Part::Ending, DOUBTS + 1, |character| {
        if character < 0 {
            return vec![];
        }
        let mut entries: Vec<_> =
            (0..shared).map(|at| ending((character + at) % DOUBTS, -1)).collect();
        entries.push(match character {
            0 => ending(DOUBTS - 1, -1),
            _ => ending(2 * DOUBTS - character, character - 1),
        });
        entries
    })
}

fn ask_about_a_ladder(shared: i64, rhyme_of: impl Fn(i64) -> &'static str) -> (Advice, Duration) {
    let grouping = ladder(shared);
    let rhymes: Vec<_> =
        (0..2 * DOUBTS).map(|id| Rhyme { entry: EntryId(id), name: rhyme_of(id).into() }).collect();
    let start = Instant::now();
    let advice = timed("propose", || grouping.propose(&rhymes).unwrap());
    (advice, start.elapsed())
}

fn assert_one_in_each_round(advice: &Advice) {
    let found: Vec<_> = advice.proposals.iter().map(|it| (it.round, it.doubt.entry.id.0)).collect();
    let expected: Vec<_> = (1..=DOUBTS).map(|round| (round, 2 * DOUBTS - round)).collect();
    assert_eq!(found, expected);
}

#[test]
fn two_thousand_rounds_take_under_a_second() {
    let (advice, time) = ask_about_a_ladder(1, |_| "東");
    assert_one_in_each_round(&advice);
    assert!(time < Duration::from_secs(1));
}

#[test]
fn two_thousand_rounds_with_two_thousand_readings_each() {
    let (advice, _) = ask_about_a_ladder(DOUBTS, |_| "東");
    assert_one_in_each_round(&advice);
}

#[test]
fn two_thousand_rounds_with_most_readings_ruled_out() {
    let (advice, _) =
        ask_about_a_ladder(DOUBTS, |id| if (1..DOUBTS).contains(&id) { "送" } else { "東" });
    assert_one_in_each_round(&advice);
}

#[test]
fn holding_the_top_half_of_the_ladder_leaves_a_thousand_rounds() {
    let grouping = ladder(1);
    let held: Vec<_> = (0..DOUBTS + DOUBTS / 2).cycle().take(MANY as usize).map(EntryId).collect();
    let advice = timed("propose_holding", || grouping.propose_holding(&[], &held).unwrap());
    assert_eq!(advice.proposals, grouping.propose(&[]).unwrap().proposals[..DOUBTS as usize / 2]);
    assert_eq!(advice.open.len(), DOUBTS as usize / 2);
}

#[test]
fn two_thousand_doubts_that_may_each_mean_any_other_entry() {
    let grouping =
        gather(1, |_| (0..2 * DOUBTS).map(|id| entry(id, (id >= DOUBTS).then_some(0))).collect());
    let advice = timed("propose", || grouping.propose(&[]).unwrap());
    assert_eq!(advice.open[0].weight, DOUBTS);
    assert!(advice.open[0].doubts.iter().all(|it| it.candidates.len() == 2 * DOUBTS as usize - 1));
}
