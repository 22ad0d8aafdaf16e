//! Makes tables, and runs the built demo or its parts on them.

use rhyme_report::{report, Database};
use std::{ffi::OsStr, fs, process::Command, thread};
use stet_sound_chains::{stet::BoxError, Entry, EntryId, Grouping, Part};

pub const SAMPLE: &str = include_str!("../../sample.tsv");

/// Makes a table from rows such as "中 陟 弓 東": a character, its two spellers, and any rhyme.
/// The entries are numbered from 1, and entry N is cited as `p. N`.
pub fn table_of(rows: &[&str]) -> String {
    let line = |(row, id): (&&str, i64)| {
        let citation = format!("p. {id}");
        let mut fields: Vec<_> = row.split(' ').collect();
        fields.insert(3, &citation);
        format!("廣韻\t{id}\t{}\n", fields.join("\t"))
    };
    rows.iter().zip(1..).map(line).collect()
}

/// Entries 3 to 6 are spelled with 中, which has a reading in each of two rhymes. Entry 6's own
/// rhyme is empty.
pub fn rhymed_table() -> String {
    table_of(&[
        "中 陟 弓 東",
        "中 陟 仲 送",
        "蟲 直 中 東",
        "諷 方 中 送",
        "冬 都 中 冬",
        "風 方 中 ",
    ])
}

/// Returns the sample with another opening speller for entry 8.
pub fn respelled_sample(speller: &str) -> String {
    SAMPLE.replace("\t8\t公\t古\t", &format!("\t8\t公\t{speller}\t"))
}

/// Returns the sample with one field changed, in every way, along with that row's id.
pub fn edited_samples(edit: impl Fn(&str) -> String) -> Vec<(EntryId, String)> {
    let lines: Vec<&str> = SAMPLE.lines().collect();
    let mut samples = vec![];
    for (row, line) in lines.iter().enumerate().filter(|(_, line)| !line.starts_with('#')) {
        let fields: Vec<&str> = line.split('\t').collect();
        for column in 0..fields.len() {
            let edited = replaced(&fields, column, &edit(fields[column])).join("\t");
            let id = EntryId(fields[1].parse().unwrap());
            samples.push((id, replaced(&lines, row, &edited).join("\n")));
        }
    }
    samples
}

fn replaced<'a>(items: &[&'a str], at: usize, item: &'a str) -> Vec<&'a str> {
    [&items[..at], &[item], &items[at + 1..]].concat()
}

/// Returns what the demo prints for the sample, or its error. `args` begins with the part.
pub fn run(args: &str) -> Result<String, String> {
    run_on(SAMPLE, args)
}

/// Does the same for another table of one edition.
pub fn run_on(table: &str, args: &str) -> Result<String, String> {
    let (report, note) = run_noting(table, args)?;
    assert_eq!(note, "");
    Ok(report)
}

/// Returns the demo's standard output and standard error for the edition 廣韻, or its error.
pub fn run_noting(table: &str, args: &str) -> Result<(String, String), String> {
    // Tests that run at the same time are on threads that are named after them.
    let name = thread::current().name().unwrap().replace("::", "-");
    let path = format!("{}/{name}.tsv", env!("CARGO_TARGET_TMPDIR"));
    fs::write(&path, table).unwrap();
    run_with([&path, "廣韻"].into_iter().chain(args.split(' ')))
}

/// Does the same for a whole command line. An error has to exit with 1, and come with no report.
pub fn run_with(
    args: impl IntoIterator<Item = impl AsRef<OsStr>>,
) -> Result<(String, String), String> {
    let output = Command::new(env!("CARGO_BIN_EXE_rhyme_report")).args(args).output().unwrap();
    let [out, error] = [output.stdout, output.stderr].map(|it| String::from_utf8(it).unwrap());
    if output.status.success() {
        Ok((out, error))
    } else {
        assert_eq!((output.status.code(), out.as_str()), (Some(1), ""));
        Err(error)
    }
}

/// Returns what every command prints for a table, or its error.
pub fn answers(table: &str) -> Vec<Result<String, String>> {
    let commands = ["classes", "chain 17 11", "effect", "critical", "without 20", "propose"];
    let ask = |part| commands.map(|command| run_on(table, &format!("{part} {command}")));
    [ask("opening"), ask("ending")].concat()
}

pub fn assert_every_command_fails(table: &str, refusal: &str) {
    for answer in answers(table) {
        assert_eq!(answer, Err(format!("{refusal}\n")));
    }
}

/// Returns the report of an edition's classes, without starting the demo.
pub fn classes(table: &str, edition: &str, part: Part) -> Result<String, BoxError> {
    let database = Database::parse(table)?;
    report::classes(&Grouping::gather(edition, part, &database.characters(edition)?, &database)?)
}

/// Returns an entry of the edition 廣韻, as the library gathers it.
pub fn entry(database: &Database, id: EntryId) -> Result<Option<Entry>, BoxError> {
    let grouping =
        Grouping::gather("廣韻", Part::Opening, &database.characters("廣韻")?, database)?;
    Ok(grouping.entry(id)?)
}
