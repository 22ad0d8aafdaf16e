mod command_line;
mod history;
mod session;

use command_line::CommandLine;
use rhyme_report::{report, Database};
use session::Session;
use std::{env, fs, io, io::Write, process::ExitCode};
use stet_sound_chains::stet::BoxError;

fn main() -> ExitCode {
    match run() {
        Ok(()) => ExitCode::SUCCESS,
        Err(error) => {
            eprintln!("{error}");
            ExitCode::FAILURE
        }
    }
}

fn run() -> Result<(), BoxError> {
    let words = arguments()?;
    let line = CommandLine::parse(&words.iter().map(String::as_str).collect::<Vec<_>>())?;
    let database = load(line.table_path)?;
    let mut session = Session::new(&database, line.edition, line.part)?;
    for step in line.steps {
        session.apply(step?)?;
    }
    let answer = session.answer(line.command)?;
    print(&answer, &database)
}

fn arguments() -> Result<Vec<String>, String> {
    (env::args_os().skip(1).zip(1..))
        .map(|(arg, number)| {
            arg.into_string().map_err(|_| format!("argument {number} isn't UTF-8"))
        })
        .collect()
}

fn load(path: &str) -> Result<Database, BoxError> {
    Database::parse(&fs::read_to_string(path).map_err(|error| format!("{path}: {error}"))?)
}

fn print(answer: &str, database: &Database) -> Result<(), BoxError> {
    io::stdout().write_all(answer.as_bytes())?;
    if let Some(rows) = report::rows(database) {
        eprintln!("{rows}");
    }
    Ok(())
}
