//! Holding entries back from `propose` and `accept`.

use crate::helpers::*;

#[test]
fn a_held_doubt_is_open_and_marked() {
    assert_eq!(
        run("opening hold:16 propose").unwrap(),
        "Nothing is proposed.
Open: 當, of weight 4
  #13 當孤切 (模韻 都小韻) may read 當 as in #15 or #20
  #17 當經切 (青韻 丁小韻) may read 當 as in #15 or #20
Open: 中, of weight 1
  #16 中莖切 (耕韻 丁小韻) may read 中 as in #3 or #19 (held)
Open: 丁, of weight 1
  #20 丁浪切 (宕韻 當小韻) may read 丁 as in #16 or #17
"
    );
    // Entry 5 would be open anyway, and entry 1 isn't a doubt.
    assert_eq!(
        run_on(&rhymed_table(), "ending hold:3 hold:1 hold:5 hold:3 propose").unwrap(),
        "Round 1: 中=2@4
  #4 方中切 (p. 4) may read 中 as in #2; #1 is in another rhyme
Open: 中, of weight 3
  #3 直中切 (p. 3) may read 中 as in #1; #2 is in another rhyme (held)
  #5 都中切 (p. 5) has no candidate for 中; #1 is in another rhyme; #2 is in another rhyme (held)
  #6 方中切 (p. 6) may read 中 as in #1 or #2
"
    );
}

#[test]
fn a_hold_counts_for_each_accept_after_it_and_never_against_a_choice() {
    for (args, same_as) in [
        ("hold:16 accept classes", "classes"),
        ("hold:16 accept hold:13 accept classes", "classes"),
        ("hold:16 accept propose", "hold:16 propose"),
        ("accept hold:16 classes", "中=3@16 classes"),
        ("hold:16 中=19@16 propose", "中=19@16 propose"),
        ("hold:16 effect 中=19@16", "effect 中=19@16"),
    ] {
        let [found, expected] = [args, same_as].map(|it| run(&format!("opening {it}")).unwrap());
        assert_eq!(found, expected, "{args}");
    }
}

#[test]
fn a_bad_hold_stops_any_command() {
    let commands = ["classes", "chain 1 2", "effect 當=15", "critical", "without 1", "propose"];
    for (holds, refusal) in [
        ("hold:99", "entry 99 wasn't gathered\n"),
        ("hold:3 hold:99 hold:98 accept", "entry 99 wasn't gathered\n"),
        ("accept hold:99", "entry 99 wasn't gathered\n"),
        ("hold:x", "hold:x doesn't give an entry's id\n"),
        ("hold:", "hold: doesn't give an entry's id\n"),
    ] {
        for command in commands {
            assert_eq!(run(&format!("opening {holds} {command}")).unwrap_err(), refusal);
        }
    }
}

#[test]
fn a_question_reports_a_bad_rhyme_before_a_bad_hold() {
    let table = rhymed_table().replace("p. 1\t東", "p. 1\t□韻");
    let refusal =
        |rest| run_on(&table, &format!("ending hold:3 hold:99 hold:98 {rest}")).unwrap_err();
    for rest in ["propose", "accept classes"] {
        assert_eq!(refusal(rest), "entry 1 has an illegible rhyme, which has to be left out\n");
    }
    assert_eq!(refusal("classes"), "entry 99 wasn't gathered\n");
}

#[test]
fn a_speller_that_looks_like_a_hold_can_still_be_chosen() {
    let table = "廣韻\t-1\thold:1\t\t\tp. 1\n廣韻\t-2\thold:1\thold:1\t\tp. 2";
    let report = run_on(table, "opening hold:-2 hold:1=-1@-2 classes").unwrap();
    assert_eq!(report, "[hold:1#-2 hold:1#-1]\n");
}
