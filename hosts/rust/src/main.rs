mod history;

use history::History;
use rhyme_report::{report, Database};
use std::{env, fs, io, io::Write, process::ExitCode};
use stet_sound_chains::{stet::BoxError, Choice, EntryId, Grouping, Part, Rhyme, UnknownEntry};

const USAGE: &str =
    "usage: rhyme_report TABLE EDITION opening|ending [CHOICE|hold:ID|accept...] COMMAND
  classes                        list the classes, and the spellers that link nothing
  chain ID ID                    cite the entries that link two others
  effect CHOICE...               show how further choices would change the classes
  critical                       list the entries whose removal would split a class
  without ID                     show what would be left of an entry's class
  propose                        list the choices that need no guess, and rank the other doubts
A CHOICE is SPELLER=ID to read a speller as entry ID does, or SPELLER=ID@ID for just one entry.
The word accept makes all the choices that would be proposed at that point.
hold:ID keeps an entry out of the proposals, for each accept after it and for propose.";

fn run(args: &[&str]) -> Result<(), BoxError> {
    let [path, edition, part, rest @ ..] = args else { return Err(USAGE.into()) };
    let part = match *part {
        "opening" => Part::Opening,
        "ending" => Part::Ending,
        _ => return Err(USAGE.into()),
    };
    let is_step = |word: &str| word.contains('=') || is_hold(word) || word == "accept";
    let (steps, command) = rest.split_at(rest.iter().take_while(|word| is_step(word)).count());
    let table = fs::read_to_string(path).map_err(|error| format!("{path}: {error}"))?;
    let database = Database::parse(&table)?;
    let grouping = Grouping::gather(edition, part, &database.characters(edition)?, &database)?;
    let rhymes = database.rhymes(edition)?;
    let mut history = History::new(grouping.unresolved_spellers()?);
    let (grouping, held) = choose(grouping, steps, rhymes, &mut history)?;
    // The library checks the holds of a question, and reports a bad rhyme before them.
    if command != ["propose"] {
        for &id in &held {
            grouping.entry(id)?.ok_or(UnknownEntry { id })?;
        }
    }
    let answer = match command {
        ["classes"] => report::classes(&grouping),
        ["chain", first, second] => report::chain(&grouping, id(first)?, id(second)?),
        ["effect", further @ ..] => {
            report::effect(&grouping, &typed_choices(further, &grouping, &mut history)?)
        }
        ["critical"] => report::critical(&grouping),
        ["without", entry] => report::removal(&grouping, id(entry)?),
        ["propose"] => report::advice_holding(&grouping, rhymes, &held),
        _ => Err(USAGE.into()),
    }?;
    io::stdout().write_all(answer.as_bytes())?;
    if let Some(rows) = report::rows(&database) {
        eprintln!("{rows}");
    }
    Ok(())
}

/// Makes the choices from left to right, and at each `accept` all that would then be proposed.
/// Returns the grouping with those choices, and the entries that were held along the way.
fn choose(
    mut grouping: Grouping,
    words: &[&str],
    rhymes: &[Rhyme],
    history: &mut History,
) -> Result<(Grouping, Vec<EntryId>), BoxError> {
    let mut held = vec![];
    for (index, typed) in words.split(|&word| word == "accept").enumerate() {
        if index > 0 {
            let proposals = grouping.propose_holding(rhymes, &held)?.proposals;
            let choices: Vec<_> = proposals.into_iter().map(|proposal| proposal.choice).collect();
            grouping = grouping.with_choices(&choices)?;
            history.accept(&choices);
        }
        let (holds, choices): (Vec<_>, Vec<_>) = typed.iter().partition(|word| is_hold(word));
        for word in holds {
            held.push(parse_hold(word)?);
        }
        grouping = grouping.with_choices(&typed_choices(&choices, &grouping, history)?)?;
    }
    Ok((grouping, held))
}

/// A speller may begin with `hold:` too, so a word with an = in it is a choice.
fn is_hold(word: &str) -> bool {
    word.starts_with("hold:") && !word.contains('=')
}

fn parse_hold(word: &str) -> Result<EntryId, BoxError> {
    let entry = word.strip_prefix("hold:").and_then(|rest| id(rest).ok());
    Ok(entry.ok_or_else(|| format!("{word} doesn't give an entry's id"))?)
}

/// Parses some choices and adds them to the history, or refuses the first that comes too late.
fn typed_choices(
    words: &[&str],
    grouping: &Grouping,
    history: &mut History,
) -> Result<Vec<Choice>, BoxError> {
    let choices = words.iter().map(|word| parse_choice(word)).collect::<Result<Vec<_>, _>>()?;
    let Some(at) = choices.iter().position(|choice| !history.try_add(choice)) else {
        return Ok(choices);
    };
    // If the library refuses this choice or an earlier one, that's the error.
    grouping.with_choices(&choices[..=at])?;
    let fault = "would take away a reading that was chosen before an accept";
    Err(format!("{} {fault}, so put it before the first accept", words[at]).into())
}

fn parse_choice(word: &str) -> Result<Choice, BoxError> {
    // A speller may have an = in it, and the ids can't.
    let (speller, ids) = word.rsplit_once('=').ok_or(USAGE)?;
    let (reading, only_in) = match ids.split_once('@') {
        Some((reading, entry)) => (reading, Some(id(entry)?)),
        None => (ids, None),
    };
    Ok(Choice { speller: speller.into(), reading: id(reading)?, only_in })
}

fn id(word: &str) -> Result<EntryId, BoxError> {
    Ok(EntryId(word.parse().map_err(|_| format!("{word} isn't an entry's id"))?))
}

fn print_report() -> Result<(), BoxError> {
    let args: Vec<_> = env::args_os().skip(1).collect();
    let words = (args.iter().zip(1..))
        .map(|(arg, number)| arg.to_str().ok_or_else(|| format!("argument {number} isn't UTF-8")))
        .collect::<Result<Vec<_>, _>>()?;
    run(&words)
}

fn main() -> ExitCode {
    match print_report() {
        Ok(()) => ExitCode::SUCCESS,
        Err(error) => {
            eprintln!("{error}");
            ExitCode::FAILURE
        }
    }
}
