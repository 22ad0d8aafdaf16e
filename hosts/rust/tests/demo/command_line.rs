//! Mistakes in the command line, and which of them is named.

use crate::helpers::*;

#[test]
fn a_command_line_that_makes_no_sense_gets_the_usage_text() {
    let lines = [
        "opening",
        "middle classes",
        "opening chain 1",
        "opening propose 1",
        "opening effect accept",
    ];
    for args in lines {
        assert!(run(args).unwrap_err().starts_with("usage: rhyme_report TABLE "), "{args}");
    }
}

#[cfg(unix)]
#[test]
fn an_argument_that_is_not_utf8_is_an_error() {
    use std::{ffi::OsStr, os::unix::ffi::OsStrExt};

    // This is 廣韻 as a terminal that's set to Big5 sends it.
    let edition = OsStr::from_bytes(b"\xBCs\xC3\xFD");
    let args = ["sample.tsv".as_ref(), edition, "opening".as_ref(), "classes".as_ref()];
    assert_eq!(run_with(args).unwrap_err(), "argument 2 isn't UTF-8\n");
}

#[test]
fn an_id_that_is_not_a_number_is_an_error() {
    assert_eq!(run("opening chain 1 x").unwrap_err(), "x isn't an entry's id\n");
}

#[test]
fn an_unknown_entry_is_an_error() {
    assert_eq!(run("opening chain 1 99").unwrap_err(), "entry 99 wasn't gathered\n");
}

#[test]
fn of_two_mistakes_the_same_one_is_always_named() {
    for (args, refusal) in [
        ("當=x hold:y classes", "hold:y doesn't give an entry's id\n"),
        ("當=1 當=x classes", "x isn't an entry's id\n"),
        ("hold:99 當=1 classes", "entry 1 isn't a reading of 當\n"),
        ("當=1 accept hold:y classes", "entry 1 isn't a reading of 當\n"),
        ("hold:99 accept 當=1 classes", "entry 99 wasn't gathered\n"),
        ("hold:99 chain 1 x", "entry 99 wasn't gathered\n"),
        ("hold:99 propose 1", "entry 99 wasn't gathered\n"),
    ] {
        assert_eq!(run(&format!("opening {args}")).unwrap_err(), refusal, "{args}");
    }
    let table = SAMPLE.replace("\t20\t", "\t二十\t");
    assert_eq!(run_on(&table, "opening hold:y chain 1").unwrap_err(), "line 22 has a bad id\n");
}
