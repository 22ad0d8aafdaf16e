//! Dictionaries of real size, and the shapes that would make a careless search slow or deep.
//! Run with `--nocapture` to see the times.

use std::{thread, time::Instant};
use stet_sound_chains::{
    stet::BoxError, Choice, Connection, Dictionary, Entry, EntryId, Grouping, Part,
};

/// A dictionary that's worked out on request, in which the characters are numbers.
struct Computed<F>(F);

impl<F: Fn(i64) -> Vec<Entry>> Dictionary for Computed<F> {
    fn readings(&self, _edition: String, character: String) -> Result<Vec<Entry>, BoxError> {
        Ok(self.0(character.parse()?))
    }
}

fn entry(id: i64, speller: Option<i64>) -> Entry {
    let opening = speller.map(|number| number.to_string());
    Entry { id: EntryId(id), citation: format!("p. {id}"), opening, ending: None }
}

fn gather(character_count: i64, readings: impl Fn(i64) -> Vec<Entry>) -> Grouping {
    let characters: Vec<_> = (0..character_count).map(|number| number.to_string()).collect();
    timed("gather", || {
        Grouping::gather("", Part::Opening, &characters, &Computed(readings)).unwrap()
    })
}

fn timed<T>(name: &str, work: impl FnOnce() -> T) -> T {
    let start = Instant::now();
    let result = work();
    println!("{name}: {:.1?}", start.elapsed());
    result
}

fn chain_length(grouping: &Grouping, first: i64, second: i64) -> usize {
    match timed("connection", || grouping.connection(EntryId(first), EntryId(second)).unwrap()) {
        Connection::Linked(chain) => chain.from_first.len() + chain.from_second.len(),
        Connection::NoLinkFound => panic!("{first} and {second} should be linked"),
    }
}

/// About as large as the Jiyun: 54,000 readings in 4,500 entries. Every fifth character has two.
fn large_dictionary() -> Grouping {
    gather(45_000, |character| {
        let mut ids = vec![character % 4_500];
        if character % 5 == 0 {
            ids.push((character / 5 + 1 + character) % 4_500);
            ids[1] += i64::from(ids[0] == ids[1]);
        }
        ids.into_iter().map(|id| entry(id, Some((id * id + 7 * id) % 1_201))).collect()
    })
}

#[test]
fn a_dictionary_of_real_size() {
    let grouping = large_dictionary();
    let classes = timed("classes", || grouping.classes().unwrap());
    assert_eq!(classes.iter().map(|class| class.readings.len()).sum::<usize>(), 54_000);

    let critical = timed("critical_entries", || grouping.critical_entries().unwrap());
    assert!(!critical.is_empty());
    timed(&format!("{} removals", critical.len()), || {
        for found in &critical {
            let effect = grouping.effect_of_removing(found.entry.id).unwrap();
            assert_eq!(effect.after.len(), found.pieces.len());
        }
    });

    let choices: Vec<_> = (grouping.unresolved_spellers().unwrap().into_iter())
        .map(|it| Choice { speller: it.speller, reading: it.readings[0], only_in: None })
        .collect();
    timed(&format!("{} effects", choices.len()), || {
        for choice in choices.chunks(1) {
            assert_eq!(grouping.effect_of(choice).unwrap().after.len(), 1);
        }
    });
    let resolved = timed("with_choices", || grouping.with_choices(&choices).unwrap());
    assert!(resolved.unresolved_spellers().unwrap().is_empty());
}

#[test]
fn threads_can_try_choices_on_one_grouping_at_the_same_time() {
    let grouping = large_dictionary();
    let before = grouping.classes().unwrap();
    thread::scope(|scope| {
        for unresolved in grouping.unresolved_spellers().unwrap().into_iter().take(8) {
            let reading = unresolved.readings[1];
            let choices = [Choice { speller: unresolved.speller, reading, only_in: None }];
            let (grouping, before) = (&grouping, &before);
            scope.spawn(move || {
                let effect = grouping.effect_of(&choices).unwrap();
                let mut added = grouping.with_choices(&choices).unwrap().classes().unwrap();
                added.retain(|class| !before.contains(class));
                assert_eq!(added, effect.after);
            });
        }
    });
    assert_eq!(grouping.classes().unwrap(), before);
}

const MANY: i64 = 200_000;

#[test]
fn one_long_chain() {
    let grouping = gather(1, |id| vec![entry(id, Some(id + 1).filter(|&next| next < MANY))]);
    assert_eq!(chain_length(&grouping, 0, MANY - 1), MANY as usize - 1);
    let critical = timed("critical_entries", || grouping.critical_entries().unwrap());
    assert_eq!(critical.len(), MANY as usize - 2);
    assert_eq!(critical[0].pieces, [MANY - 2, 1]);
    let effect = timed("removal", || grouping.effect_of_removing(EntryId(MANY / 2)).unwrap());
    assert_eq!(effect.after.len(), 2);
}

#[test]
fn one_long_loop() {
    let grouping = gather(1, |id| vec![entry(id, Some((id + 1) % MANY))]);
    assert_eq!(chain_length(&grouping, 1, MANY - 1), 2);
    assert!(timed("critical_entries", || grouping.critical_entries().unwrap()).is_empty());
}

#[test]
fn one_speller_with_many_readings_and_uses() {
    let grouping = gather(1, |_| (0..MANY).map(|id| entry(id, Some(0))).collect());
    assert_eq!(timed("classes", || grouping.classes().unwrap()).len(), MANY as usize);
    let unresolved = timed("unresolved_spellers", || grouping.unresolved_spellers().unwrap());
    assert_eq!(unresolved[0].used_in.len(), MANY as usize);
    let choice = Choice { speller: "0".into(), reading: EntryId(0), only_in: None };
    assert_eq!(timed("effect_of", || grouping.effect_of(&[choice]).unwrap()).after.len(), 1);
}
