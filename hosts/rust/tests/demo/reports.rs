//! What `classes`, `chain`, `effect`, `critical` and `without` print.

use crate::helpers::*;

#[test]
fn the_first_rhyme_has_two_classes_of_endings() {
    let report = run("ending classes").unwrap();
    let first: Vec<_> = report.lines().take(2).collect();
    assert_eq!(first, ["[東#1 同#2 公#8 洪#9 紅#9 烘#10]", "[中#3 終#4 戎#5 宮#6 弓#6 融#7]"]);
}

#[test]
fn a_chain_cites_its_entries() {
    assert_eq!(
        run("ending chain 10 2").unwrap(),
        "#10 呼東切 (東韻 烘小韻) is spelled with 東, whose only reading is #1\n\
         #1 德紅切 (東韻 東小韻) is spelled with 紅, whose only reading is #9\n\
         #2 徒紅切 (東韻 同小韻) is spelled with 紅, whose only reading is #9\n\
         They meet at #9 戶公切 (東韻 洪小韻)\n"
    );
}

#[test]
fn a_chain_can_meet_at_an_unlisted_speller_and_shows_a_lost_one_as_a_square() {
    for (opening, shown) in [("德", "德"), ("", "□"), ("□", "□")] {
        let table = table_of(&[&format!("東 {opening} 紅"), "同 徒 紅"]);
        assert_eq!(
            run_on(&table, "ending chain 1 2").unwrap(),
            format!(
                "#1 {shown}紅切 (p. 1) is spelled with 紅, which isn't in this edition\n\
                 #2 徒紅切 (p. 2) is spelled with 紅, which isn't in this edition\n\
                 They meet at the speller 紅\n"
            )
        );
    }
}

#[test]
fn a_chain_from_an_entry_to_itself_has_no_links() {
    assert_eq!(run("ending chain 13 13").unwrap(), "They meet at #13 當孤切 (模韻 都小韻)\n");
}

#[test]
fn unlinked_entries_are_not_said_to_differ() {
    let report = run("opening chain 1 11").unwrap();
    assert_eq!(report, "No link was found. They may still sound the same.\n");
}

#[test]
fn a_chain_says_which_links_were_chosen() {
    assert_eq!(
        run("opening 當=15@17 chain 17 15").unwrap(),
        "#17 當經切 (青韻 丁小韻) is spelled with 當, whose reading #15 was chosen\n\
         They meet at #15 都郎切 (唐韻 當小韻)\n"
    );
    assert_eq!(run("opening 當=1 classes").unwrap_err(), "entry 1 isn't a reading of 當\n");
    let refusal = run("ending 當=15@17 classes").unwrap_err();
    assert_eq!(refusal, "entry 17 doesn't spell this part with 當\n");
}

#[test]
fn a_choice_for_a_speller_with_one_reading_is_not_shown_as_a_choice() {
    assert_eq!(
        run("opening 德=22 chain 1 22").unwrap(),
        "#1 德紅切 (東韻 東小韻) is spelled with 德, whose only reading is #22\n\
         They meet at #22 多則切 (德韻 德小韻)\n"
    );
}

#[test]
fn an_effect_shows_the_classes_that_would_change() {
    assert_eq!(
        run("opening effect 當=15").unwrap(),
        "Before: [冬#11 都#13 當#15] [丁#17]\nAfter: [冬#11 都#13 當#15 丁#17]\n"
    );
    assert_eq!(run("opening 當=15 effect 當=15").unwrap(), "No class would change.\n");
}

#[test]
fn the_critical_entries_are_listed_with_what_they_hold_together() {
    assert_eq!(
        run("opening critical").unwrap(),
        "#22 多則切 (德韻 德小韻) holds together 1 + 1 entries\n"
    );
    assert_eq!(
        run("ending without 1").unwrap(),
        "Before: [東#1 同#2 公#8 洪#9 紅#9 烘#10]\nAfter: [同#2 公#8 洪#9 紅#9] [烘#10]\n"
    );
}

#[test]
fn nothing_is_left_without_an_entry_that_is_alone() {
    assert_eq!(run("opening without 2").unwrap(), "Before: [同#2]\nAfter: \n");
}
