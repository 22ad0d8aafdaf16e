//! Runs the built caller on the sample.

use crate::helpers::*;

#[test]
fn the_first_rhyme_has_two_classes_of_endings() {
    let report = run("ending classes").unwrap();
    let first: Vec<_> = report.lines().take(2).collect();
    assert_eq!(first, ["[東#1 同#2 公#8 洪#9 紅#9 烘#10]", "[中#3 終#4 戎#5 宮#6 弓#6 融#7]"]);
}

#[test]
fn a_chain_cites_its_entries() {
    assert_eq!(
        run("ending chain 10 2").unwrap(),
        "#10 呼東切 (東韻 烘小韻) is spelled with 東, whose only reading is #1\n\
         #1 德紅切 (東韻 東小韻) is spelled with 紅, whose only reading is #9\n\
         #2 徒紅切 (東韻 同小韻) is spelled with 紅, whose only reading is #9\n\
         They meet at #9 戶公切 (東韻 洪小韻)\n"
    );
}

#[test]
fn unlinked_entries_are_not_said_to_differ() {
    let report = run("opening chain 1 11").unwrap();
    assert_eq!(report, "No link was found. They may still sound the same.\n");
}

#[test]
fn an_unknown_entry_is_an_error() {
    assert_eq!(run("opening chain 1 99").unwrap_err(), "entry 99 wasn't gathered\n");
}

#[test]
fn a_chain_says_which_links_were_chosen() {
    assert_eq!(
        run("opening 當=15@17 chain 17 15").unwrap(),
        "#17 當經切 (青韻 丁小韻) is spelled with 當, whose reading #15 was chosen\n\
         They meet at #15 都郎切 (唐韻 當小韻)\n"
    );
    assert_eq!(run("opening 當=1 classes").unwrap_err(), "entry 1 isn't a reading of 當\n");
    let refusal = run("ending 當=15@17 classes").unwrap_err();
    assert_eq!(refusal, "entry 17 doesn't spell this part with 當\n");
}

#[test]
fn an_effect_shows_the_classes_that_would_change() {
    assert_eq!(
        run("opening effect 當=15").unwrap(),
        "Before: [冬#11 都#13 當#15] [丁#17]\nAfter: [冬#11 都#13 當#15 丁#17]\n"
    );
    assert_eq!(run("opening 當=15 effect 當=15").unwrap(), "No class would change.\n");
}

#[test]
fn the_critical_entries_are_listed_with_what_they_hold_together() {
    assert_eq!(
        run("opening critical").unwrap(),
        "#22 多則切 (德韻 德小韻) holds together 1 + 1 entries\n"
    );
    assert_eq!(
        run("ending without 1").unwrap(),
        "Before: [東#1 同#2 公#8 洪#9 紅#9 烘#10]\nAfter: [同#2 公#8 洪#9 紅#9] [烘#10]\n"
    );
}

#[test]
fn the_proposals_come_before_the_open_doubts() {
    assert_eq!(
        run("opening propose").unwrap(),
        "Round 1: 中=3@16
  #16 中莖切 (耕韻 丁小韻) may read 中 as in #3 or #19
Open: 當, of weight 4
  #13 當孤切 (模韻 都小韻) may read 當 as in #15 or #20
  #17 當經切 (青韻 丁小韻) may read 當 as in #15 or #20
Open: 丁, of weight 1
  #20 丁浪切 (宕韻 當小韻) may read 丁 as in #16 or #17
"
    );
    assert_eq!(
        run("opening 中=19 當=15@13 propose").unwrap(),
        "Nothing is proposed.
Open: 當, of weight 1
  #17 當經切 (青韻 丁小韻) may read 當 as in #15 or #20
Open: 丁, of weight 1
  #20 丁浪切 (宕韻 當小韻) may read 丁 as in #16 or #17
"
    );
}

#[test]
fn a_reading_that_is_ruled_out_is_shown_with_the_reason() {
    assert_eq!(
        run_on(&rhymed_table(), "ending propose").unwrap(),
        "Round 1: 中=1@3
  #3 直中切 (p. 3) may read 中 as in #1; #2 is in another rhyme
Round 1: 中=2@4
  #4 方中切 (p. 4) may read 中 as in #2; #1 is in another rhyme
Open: 中, of weight 2
  #5 都中切 (p. 5) has no candidate for 中; #1 is in another rhyme; #2 is in another rhyme
  #6 方中切 (p. 6) may read 中 as in #1 or #2
"
    );
    let table = table_of(&["長 直 良", "長 長 丈"]);
    assert_eq!(
        run_on(&table, "opening propose").unwrap(),
        "Round 1: 長=1@2
  #2 長丈切 (p. 2) may read 長 as in #1; #2 is the entry itself
Nothing is open.
"
    );
}

#[test]
fn accept_makes_the_proposals() {
    assert_eq!(run("opening accept classes").unwrap(), run("opening 中=3@16 classes").unwrap());
    assert_ne!(run("opening accept classes").unwrap(), run("opening classes").unwrap());
    let table = rhymed_table();
    assert_eq!(
        run_on(&table, "ending accept classes").unwrap(),
        run_on(&table, "ending 中=1@3 中=2@4 classes").unwrap()
    );
}

#[test]
fn accept_sees_just_the_choices_before_it() {
    let chain = |choices: &str| run(&format!("opening {choices} chain 16 21")).unwrap();
    assert_ne!(chain("中=3"), chain("中=19"));
    assert_eq!(chain("中=19 accept"), chain("中=19"));
    assert_eq!(chain("accept 中=19@16"), chain("中=19"));
    // What was accepted is a choice for one entry, and so outranks a choice for all.
    assert_eq!(chain("accept 中=19"), chain("中=3"));

    // The typed choice puts both readings of 丁 in one class, which settles entry 20.
    let table = SAMPLE.replace("\t15\t當\t都", "\t15\t當\t陟");
    let classes = |choices: &str| run_on(&table, &format!("opening {choices} classes")).unwrap();
    assert_eq!(classes("accept 當=15@17 accept"), classes("中=3 當=15 丁=16"));
    assert_eq!(classes("accept 當=15@17"), classes("中=3 當=15@17"));
}

#[test]
fn a_bad_rhyme_only_stops_proposals_for_endings() {
    let tidy = rhymed_table();
    for (name, refusal) in [
        ("送", "entry 1 was given two different rhymes\n"),
        ("□韻", "entry 1 has an illegible rhyme, which has to be left out\n"),
    ] {
        let table = format!("{tidy}廣韻\t1\t中\t陟\t弓\tp. 1\t{name}");
        assert_eq!(run_on(&table, "ending propose").unwrap_err(), refusal);
        assert_eq!(run_on(&table, "ending accept classes").unwrap_err(), refusal);
        for args in ["opening accept propose", "opening propose", "ending classes"] {
            assert_eq!(run_on(&table, args).unwrap(), run_on(&tidy, args).unwrap());
        }
    }
}

#[test]
fn any_proposed_choice_can_be_typed_as_it_is_shown() {
    let table = "廣韻\t-1\ta=@b\t\t\tp. 1\n廣韻\t-2\ta=@b\ta=@b\t\tp. 2";
    assert!(run_on(table, "opening propose").unwrap().starts_with("Round 1: a=@b=-1@-2\n"));
    assert_eq!(run_on(table, "opening a=@b=-1@-2 classes").unwrap(), "[a=@b#-2 a=@b#-1]\n");
}

#[test]
fn a_held_doubt_is_open_and_marked() {
    assert_eq!(
        run("opening hold:16 propose").unwrap(),
        "Nothing is proposed.
Open: 當, of weight 4
  #13 當孤切 (模韻 都小韻) may read 當 as in #15 or #20
  #17 當經切 (青韻 丁小韻) may read 當 as in #15 or #20
Open: 中, of weight 1
  #16 中莖切 (耕韻 丁小韻) may read 中 as in #3 or #19 (held)
Open: 丁, of weight 1
  #20 丁浪切 (宕韻 當小韻) may read 丁 as in #16 or #17
"
    );
    // Entry 5 would be open anyway, and entry 1 isn't a doubt.
    assert_eq!(
        run_on(&rhymed_table(), "ending hold:3 hold:1 hold:5 hold:3 propose").unwrap(),
        "Round 1: 中=2@4
  #4 方中切 (p. 4) may read 中 as in #2; #1 is in another rhyme
Open: 中, of weight 3
  #3 直中切 (p. 3) may read 中 as in #1; #2 is in another rhyme (held)
  #5 都中切 (p. 5) has no candidate for 中; #1 is in another rhyme; #2 is in another rhyme (held)
  #6 方中切 (p. 6) may read 中 as in #1 or #2
"
    );
}

#[test]
fn a_hold_counts_for_each_accept_after_it_and_never_against_a_choice() {
    for (args, same_as) in [
        ("hold:16 accept classes", "classes"),
        ("hold:16 accept hold:13 accept classes", "classes"),
        ("hold:16 accept propose", "hold:16 propose"),
        ("accept hold:16 classes", "中=3@16 classes"),
        ("hold:16 中=19@16 propose", "中=19@16 propose"),
        ("hold:16 effect 中=19@16", "effect 中=19@16"),
    ] {
        let [found, expected] = [args, same_as].map(|it| run(&format!("opening {it}")).unwrap());
        assert_eq!(found, expected, "{args}");
    }
}

#[test]
fn a_bad_hold_stops_any_command() {
    let commands = ["classes", "chain 1 2", "effect 當=15", "critical", "without 1", "propose"];
    for (holds, refusal) in [
        ("hold:99", "entry 99 wasn't gathered\n"),
        ("hold:3 hold:99 hold:98 accept", "entry 99 wasn't gathered\n"),
        ("accept hold:99", "entry 99 wasn't gathered\n"),
        ("hold:x", "hold:x doesn't give an entry's id\n"),
        ("hold:", "hold: doesn't give an entry's id\n"),
    ] {
        for command in commands {
            assert_eq!(run(&format!("opening {holds} {command}")).unwrap_err(), refusal);
        }
    }
}

#[test]
fn a_question_reports_a_bad_rhyme_before_a_bad_hold() {
    let table = rhymed_table().replace("p. 1\t東", "p. 1\t□韻");
    let refusal =
        |rest| run_on(&table, &format!("ending hold:3 hold:99 hold:98 {rest}")).unwrap_err();
    for rest in ["propose", "accept classes"] {
        assert_eq!(refusal(rest), "entry 1 has an illegible rhyme, which has to be left out\n");
    }
    assert_eq!(refusal("classes"), "entry 99 wasn't gathered\n");
}

#[test]
fn a_speller_that_looks_like_a_hold_can_still_be_chosen() {
    let table = "廣韻\t-1\thold:1\t\t\tp. 1\n廣韻\t-2\thold:1\thold:1\t\tp. 2";
    let report = run_on(table, "opening hold:-2 hold:1=-1@-2 classes").unwrap();
    assert_eq!(report, "[hold:1#-2 hold:1#-1]\n");
}

#[cfg(unix)]
#[test]
fn an_argument_that_is_not_utf8_is_an_error() {
    use std::{ffi::OsStr, os::unix::ffi::OsStrExt};

    // This is 廣韻 as a terminal that's set to Big5 sends it.
    let edition = OsStr::from_bytes(b"\xBCs\xC3\xFD");
    let args = ["sample.tsv".as_ref(), edition, "opening".as_ref(), "classes".as_ref()];
    assert_eq!(run_with(args).unwrap_err(), "argument 2 isn't UTF-8\n");
}

/// Runs a command on just the first five entries, where entry 5's proposal rests on entry 3's choice.
fn run_on_layers(args: &str) -> Result<String, String> {
    run_on(&table_of(&crate::accept::LAYERS[..5]), &format!("opening {args}"))
}

fn too_late(choice: &str) -> String {
    format!(
        "{choice} would take away a reading that was chosen before an accept, \
         so put it before the first accept\n"
    )
}

#[test]
fn a_choice_cannot_undo_one_that_was_typed_before_an_accept() {
    for (args, refusal) in [
        ("中=1 accept 中=2 classes", too_late("中=2")),
        ("中=1 accept effect 中=2", too_late("中=2")),
        ("中=1 accept 中=2@3 classes", too_late("中=2@3")),
        // Each choice is judged in turn, so a later one can't make up for it, or be named first.
        ("中=1 accept 中=2 中=1 classes", too_late("中=2")),
        ("中=1 accept 中=2 中=9 classes", too_late("中=2")),
        ("中=1 accept 中=9 中=2 classes", "entry 9 isn't a reading of 中\n".into()),
        ("中=1 accept 丁=4@3 classes", "entry 3 doesn't spell this part with 丁\n".into()),
    ] {
        assert_eq!(run_on_layers(args), Err(refusal), "{args}");
    }
}

#[test]
fn any_other_choice_can_come_before_or_after_an_accept() {
    assert_eq!(
        run_on_layers("中=1 中=2 accept classes").unwrap(),
        "[中#1 丁#4]\n[中#2 丁#3]\n[當#5]\nUnresolved: 丁 in #5 may be read as in #3 or #4\n\
         Not in this edition: 直 陟\n"
    );
    for steps in ["中=1 accept 中=1", "中=1@3 accept 中=2", "中=1 accept 丁=4@5"] {
        let report = run_on_layers(&format!("{steps} classes")).unwrap();
        assert_eq!(report, "[中#1 丁#3 丁#4 當#5]\n[中#2]\nNot in this edition: 直 陟\n");
    }
}

#[test]
fn a_chain_can_meet_at_an_unlisted_speller_and_shows_a_lost_one_as_a_square() {
    for (opening, shown) in [("德", "德"), ("", "□"), ("□", "□")] {
        let table = table_of(&[&format!("東 {opening} 紅"), "同 徒 紅"]);
        assert_eq!(
            run_on(&table, "ending chain 1 2").unwrap(),
            format!(
                "#1 {shown}紅切 (p. 1) is spelled with 紅, which isn't in this edition\n\
                 #2 徒紅切 (p. 2) is spelled with 紅, which isn't in this edition\n\
                 They meet at the speller 紅\n"
            )
        );
    }
}

#[test]
fn a_chain_from_an_entry_to_itself_has_no_links() {
    assert_eq!(run("ending chain 13 13").unwrap(), "They meet at #13 當孤切 (模韻 都小韻)\n");
}

#[test]
fn nothing_is_left_without_an_entry_that_is_alone() {
    assert_eq!(run("opening without 2").unwrap(), "Before: [同#2]\nAfter: \n");
}

#[test]
fn a_command_line_that_makes_no_sense_gets_the_usage_text() {
    let lines = [
        "opening",
        "middle classes",
        "opening chain 1",
        "opening propose 1",
        "opening effect accept",
    ];
    for args in lines {
        assert!(run(args).unwrap_err().starts_with("usage: rhyme_report TABLE "), "{args}");
    }
}

#[test]
fn an_id_that_is_not_a_number_is_an_error() {
    assert_eq!(run("opening chain 1 x").unwrap_err(), "x isn't an entry's id\n");
}

#[test]
fn of_two_mistakes_the_same_one_is_always_named() {
    for (args, refusal) in [
        ("當=x hold:y classes", "hold:y doesn't give an entry's id\n"),
        ("當=1 當=x classes", "x isn't an entry's id\n"),
        ("hold:99 當=1 classes", "entry 1 isn't a reading of 當\n"),
        ("當=1 accept hold:y classes", "entry 1 isn't a reading of 當\n"),
        ("hold:99 accept 當=1 classes", "entry 99 wasn't gathered\n"),
        ("hold:99 chain 1 x", "entry 99 wasn't gathered\n"),
        ("hold:99 propose 1", "entry 99 wasn't gathered\n"),
    ] {
        assert_eq!(run(&format!("opening {args}")).unwrap_err(), refusal, "{args}");
    }
    let table = SAMPLE.replace("\t20\t", "\t二十\t");
    assert_eq!(run_on(&table, "opening hold:y chain 1").unwrap_err(), "line 22 has a bad id\n");
}

#[test]
fn an_accept_that_proposed_nothing_still_keeps_the_choices_before_it() {
    let table = table_of(&["中 陟 弓", "中 直 仲", "丁 中 莖"]);
    let advice = run_on(&table, "opening 中=1 propose").unwrap();
    assert_eq!(advice, "Nothing is proposed.\nNothing is open.\n");
    assert_eq!(run_on(&table, "opening 中=1 accept 中=2 classes"), Err(too_late("中=2")));
}

#[test]
fn a_choice_for_a_speller_with_one_reading_is_not_shown_as_a_choice() {
    assert_eq!(
        run("opening 德=22 chain 1 22").unwrap(),
        "#1 德紅切 (東韻 東小韻) is spelled with 德, whose only reading is #22\n\
         They meet at #22 多則切 (德韻 德小韻)\n"
    );
}
