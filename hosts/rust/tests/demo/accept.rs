//! `accept`, and the choices that may follow it: some cases first, and then drawn command lines.

use crate::helpers::*;
use rhyme_report::{report, Database};
use stet_sound_chains::{Choice, EntryId, Grouping, Part};

/// The proposals for 丁 rest on a choice for entry 3, and entry 6 is one of its own speller's
/// readings.
const LAYERS: [&str; 8] = [
    "中 陟 弓",
    "中 直 仲",
    "丁 中 莖",
    "丁 陟 經",
    "當 丁 浪",
    "丁 丁 定",
    "蟲 中 弓",
    "都 當 孤",
];

/// Runs a command on just the first five of those entries.
fn run_on_layers(args: &str) -> Result<String, String> {
    run_on(&table_of(&LAYERS[..5]), &format!("opening {args}"))
}

fn too_late(choice: &str) -> String {
    format!(
        "{choice} would take away a reading that was chosen before an accept, \
         so put it before the first accept\n"
    )
}

#[test]
fn accept_makes_the_proposals() {
    assert_eq!(run("opening accept classes").unwrap(), run("opening 中=3@16 classes").unwrap());
    assert_ne!(run("opening accept classes").unwrap(), run("opening classes").unwrap());
    let table = rhymed_table();
    assert_eq!(
        run_on(&table, "ending accept classes").unwrap(),
        run_on(&table, "ending 中=1@3 中=2@4 classes").unwrap()
    );
}

#[test]
fn accept_sees_just_the_choices_before_it() {
    let chain = |choices: &str| run(&format!("opening {choices} chain 16 21")).unwrap();
    assert_ne!(chain("中=3"), chain("中=19"));
    assert_eq!(chain("中=19 accept"), chain("中=19"));
    assert_eq!(chain("accept 中=19@16"), chain("中=19"));
    // What was accepted is a choice for one entry, and so outranks a choice for all.
    assert_eq!(chain("accept 中=19"), chain("中=3"));

    // The typed choice puts both readings of 丁 in one class, which settles entry 20.
    let table = SAMPLE.replace("\t15\t當\t都", "\t15\t當\t陟");
    let classes = |choices: &str| run_on(&table, &format!("opening {choices} classes")).unwrap();
    assert_eq!(classes("accept 當=15@17 accept"), classes("中=3 當=15 丁=16"));
    assert_eq!(classes("accept 當=15@17"), classes("中=3 當=15@17"));
}

#[test]
fn a_choice_cannot_undo_one_that_was_typed_before_an_accept() {
    for (args, refusal) in [
        ("中=1 accept 中=2 classes", too_late("中=2")),
        ("中=1 accept effect 中=2", too_late("中=2")),
        ("中=1 accept 中=2@3 classes", too_late("中=2@3")),
        // Each choice is judged in turn, so a later one can't make up for it, or be named first.
        ("中=1 accept 中=2 中=1 classes", too_late("中=2")),
        ("中=1 accept 中=2 中=9 classes", too_late("中=2")),
        ("中=1 accept 中=9 中=2 classes", "entry 9 isn't a reading of 中\n".into()),
        ("中=1 accept 丁=4@3 classes", "entry 3 doesn't spell this part with 丁\n".into()),
    ] {
        assert_eq!(run_on_layers(args), Err(refusal), "{args}");
    }
}

#[test]
fn an_accept_that_proposed_nothing_still_keeps_the_choices_before_it() {
    let table = table_of(&["中 陟 弓", "中 直 仲", "丁 中 莖"]);
    let advice = run_on(&table, "opening 中=1 propose").unwrap();
    assert_eq!(advice, "Nothing is proposed.\nNothing is open.\n");
    assert_eq!(run_on(&table, "opening 中=1 accept 中=2 classes"), Err(too_late("中=2")));
}

#[test]
fn any_other_choice_can_come_before_or_after_an_accept() {
    assert_eq!(
        run_on_layers("中=1 中=2 accept classes").unwrap(),
        "[中#1 丁#4]\n[中#2 丁#3]\n[當#5]\nUnresolved: 丁 in #5 may be read as in #3 or #4\n\
         Not in this edition: 直 陟\n"
    );
    for steps in ["中=1 accept 中=1", "中=1@3 accept 中=2", "中=1 accept 丁=4@5"] {
        let report = run_on_layers(&format!("{steps} classes")).unwrap();
        assert_eq!(report, "[中#1 丁#3 丁#4 當#5]\n[中#2]\nNot in this edition: 直 陟\n");
    }
}

fn character_of(entry: i64) -> &'static str {
    LAYERS[entry as usize - 1].split(' ').next().unwrap()
}

fn opening_of(entry: i64) -> &'static str {
    LAYERS[entry as usize - 1].split(' ').nth(1).unwrap()
}

#[derive(Clone)]
enum Step {
    Typed(Choice),
    Proposed(Choice),
    Accept,
}

/// Draws a number below `count`, the same on each run.
fn draw(seed: &mut u64, count: usize) -> usize {
    *seed = seed.wrapping_mul(6364136223846793005).wrapping_add(1442695040888963407);
    (*seed >> 33) as usize % count
}

/// Draws a choice that the library accepts, and returns it with the word for it.
fn draw_choice(seed: &mut u64) -> (Choice, String) {
    let entry = [3, 3, 5, 6, 7, 8][draw(seed, 6)];
    let speller = opening_of(entry);
    let readings: Vec<_> =
        (1..=LAYERS.len() as i64).filter(|&id| character_of(id) == speller).collect();
    let reading = readings[draw(seed, readings.len())];
    let only_in = (draw(seed, 2) == 0).then_some(EntryId(entry));
    let word = format!("{speller}={reading}{}", only_in.map_or("".into(), |_| format!("@{entry}")));
    (Choice { speller: speller.into(), reading: EntryId(reading), only_in }, word)
}

/// Returns the reading that an entry has from these steps, and whether a typed choice gave it.
fn reading_after(steps: &[Step], entry: EntryId) -> Option<(EntryId, bool)> {
    let last_for = |only_in| {
        let choices = steps.iter().rev().filter_map(|step| match step {
            Step::Typed(choice) => Some((choice, true)),
            Step::Proposed(choice) => Some((choice, false)),
            Step::Accept => None,
        });
        choices
            .filter(|(it, _)| it.speller == opening_of(entry.0) && it.only_in == only_in)
            .map(|(it, is_typed)| (it.reading, is_typed))
            .next()
    };
    last_for(Some(entry)).or(last_for(None).filter(|&(reading, _)| reading != entry))
}

/// Some entry no longer has the reading that a typed choice gave it at the time of an `accept`.
fn has_undone_a_choice(steps: &[Step]) -> bool {
    let mut accepts = (0..steps.len()).filter(|&at| matches!(steps[at], Step::Accept));
    accepts.any(|at| {
        (1..=LAYERS.len() as i64).map(EntryId).any(|entry| {
            let Some((then, true)) = reading_after(&steps[..at], entry) else { return false };
            reading_after(steps, entry).map(|(now, _)| now) != Some(then)
        })
    })
}

#[test]
fn no_guess_is_left_behind_and_only_a_choice_that_undoes_another_is_refused() {
    let table = table_of(&LAYERS);
    let run_words = |words: &[String]| run_on(&table, &format!("opening {}", words.join(" ")));
    let database = Database::parse(&table).unwrap();
    let characters = database.characters("廣韻").unwrap();
    let start = Grouping::gather("廣韻", Part::Opening, &characters, &database).unwrap();

    let (mut seed, mut refused_count, mut compared_count) = (1, 0, 0);
    for _ in 0..2_000 {
        let (mut words, mut steps, mut refused) = (vec![], vec![], None);
        // The same choices, except that each proposal names its highest candidate.
        let mut otherwise = vec![];
        let mut is_proposal_replaced = false;
        for _ in 0..2 + draw(&mut seed, 7) {
            if draw(&mut seed, 3) == 0 {
                words.push("accept".into());
                steps.push(Step::Accept);
                for it in start.with_choices(&otherwise).unwrap().propose(&[]).unwrap().proposals {
                    let highest = *it.doubt.candidates.last().unwrap();
                    otherwise.push(Choice { reading: highest, ..it.choice.clone() });
                    steps.push(Step::Proposed(it.choice));
                }
            } else {
                let (choice, word) = draw_choice(&mut seed);
                is_proposal_replaced |= (steps.iter())
                    .any(|step| matches!(step, Step::Proposed(it) if it.only_in == choice.only_in));
                otherwise.push(choice.clone());
                steps.push(Step::Typed(choice));
                refused = refused.or(has_undone_a_choice(&steps).then(|| word.clone()));
                words.push(word);
            }
        }
        let classes = run_words(&[&words[..], &["classes".into()]].concat());

        // The harm, whatever the rule: the classes mustn't depend on which candidates were named.
        if classes.is_ok() && !is_proposal_replaced {
            let expected = report::classes(&start.with_choices(&otherwise).unwrap()).unwrap();
            assert_eq!(classes, Ok(expected), "{words:?}");
            compared_count += 1;
        }

        // The rule, which is the same if the last few choices are given to `effect`.
        let last_few = words.iter().rev().take_while(|&word| word != "accept").count();
        words.insert(words.len() - draw(&mut seed, last_few + 1), "effect".into());
        for answer in [classes, run_words(&words)] {
            let named = answer.err().map(|error| error.split(" would take").next().unwrap().into());
            assert_eq!(named, refused, "{words:?}");
        }
        refused_count += usize::from(refused.is_some());
    }
    assert!(refused_count > 200 && compared_count > 1_000);
}
