//! What `propose` prints.

use crate::helpers::*;

#[test]
fn the_proposals_come_before_the_open_doubts() {
    assert_eq!(
        run("opening propose").unwrap(),
        "Round 1: 中=3@16
  #16 中莖切 (耕韻 丁小韻) may read 中 as in #3 or #19
Open: 當, of weight 4
  #13 當孤切 (模韻 都小韻) may read 當 as in #15 or #20
  #17 當經切 (青韻 丁小韻) may read 當 as in #15 or #20
Open: 丁, of weight 1
  #20 丁浪切 (宕韻 當小韻) may read 丁 as in #16 or #17
"
    );
    assert_eq!(
        run("opening 中=19 當=15@13 propose").unwrap(),
        "Nothing is proposed.
Open: 當, of weight 1
  #17 當經切 (青韻 丁小韻) may read 當 as in #15 or #20
Open: 丁, of weight 1
  #20 丁浪切 (宕韻 當小韻) may read 丁 as in #16 or #17
"
    );
}

#[test]
fn a_reading_that_is_ruled_out_is_shown_with_the_reason() {
    assert_eq!(
        run_on(&rhymed_table(), "ending propose").unwrap(),
        "Round 1: 中=1@3
  #3 直中切 (p. 3) may read 中 as in #1; #2 is in another rhyme
Round 1: 中=2@4
  #4 方中切 (p. 4) may read 中 as in #2; #1 is in another rhyme
Open: 中, of weight 2
  #5 都中切 (p. 5) has no candidate for 中; #1 is in another rhyme; #2 is in another rhyme
  #6 方中切 (p. 6) may read 中 as in #1 or #2
"
    );
    let table = table_of(&["長 直 良", "長 長 丈"]);
    assert_eq!(
        run_on(&table, "opening propose").unwrap(),
        "Round 1: 長=1@2
  #2 長丈切 (p. 2) may read 長 as in #1; #2 is the entry itself
Nothing is open.
"
    );
}

#[test]
fn any_proposed_choice_can_be_typed_as_it_is_shown() {
    let table = "廣韻\t-1\ta=@b\t\t\tp. 1\n廣韻\t-2\ta=@b\ta=@b\t\tp. 2";
    assert!(run_on(table, "opening propose").unwrap().starts_with("Round 1: a=@b=-1@-2\n"));
    assert_eq!(run_on(table, "opening a=@b=-1@-2 classes").unwrap(), "[a=@b#-2 a=@b#-1]\n");
}

#[test]
fn a_bad_rhyme_only_stops_proposals_for_endings() {
    let tidy = rhymed_table();
    for (name, refusal) in [
        ("送", "entry 1 was given two different rhymes\n"),
        ("□韻", "entry 1 has an illegible rhyme, which has to be left out\n"),
    ] {
        let table = format!("{tidy}廣韻\t1\t中\t陟\t弓\tp. 1\t{name}");
        assert_eq!(run_on(&table, "ending propose").unwrap_err(), refusal);
        assert_eq!(run_on(&table, "ending accept classes").unwrap_err(), refusal);
        for args in ["opening accept propose", "opening propose", "ending classes"] {
            assert_eq!(run_on(&table, args).unwrap(), run_on(&tidy, args).unwrap());
        }
    }
}
