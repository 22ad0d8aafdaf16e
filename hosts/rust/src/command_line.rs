//! Tells the words of a command line apart.

use std::mem;
use stet_sound_chains::{stet::BoxError, Choice, EntryId, Part};

const USAGE: &str =
    "usage: rhyme_report TABLE EDITION opening|ending [CHOICE|hold:ID|accept...] COMMAND
  classes                        list the classes, and the spellers that link nothing
  chain ID ID                    cite the entries that link two others
  effect CHOICE...               show how further choices would change the classes
  critical                       list the entries whose removal would split a class
  without ID                     show what would be left of an entry's class
  propose                        list the choices that need no guess, and rank the other doubts
A CHOICE is SPELLER=ID to read a speller as entry ID does, or SPELLER=ID@ID for just one entry.
The word accept makes all the choices that would be proposed at that point.
hold:ID keeps an entry out of the proposals, for each accept after it and for propose.";

/// What some words mean, or what's wrong with them. A mistake is kept in its place, since one in
/// the table or in an earlier step is reported before it.
pub type Parsed<T> = Result<T, BoxError>;

pub struct CommandLine<'a> {
    pub table_path: &'a str,
    pub edition: &'a str,
    pub part: Part,
    pub steps: Vec<Parsed<Step<'a>>>,
    pub command: Command<'a>,
}

pub enum Step<'a> {
    Hold(EntryId),
    /// All the choices up to an `accept` or the command. They come after the holds among them.
    Choose(Vec<TypedChoice<'a>>),
    Accept,
}

pub struct TypedChoice<'a> {
    pub word: &'a str,
    pub choice: Choice,
}

pub enum Command<'a> {
    Propose,
    /// Any other command, whose answer makes no use of the rhymes or the holds.
    Query(Parsed<Query<'a>>),
}

pub enum Query<'a> {
    Classes,
    Chain(EntryId, EntryId),
    Effect(Vec<TypedChoice<'a>>),
    Critical,
    Without(EntryId),
}

impl<'a> CommandLine<'a> {
    pub fn parse(words: &[&'a str]) -> Result<CommandLine<'a>, BoxError> {
        let [table_path, edition, part, rest @ ..] = words else { return Err(USAGE.into()) };
        let part = match *part {
            "opening" => Part::Opening,
            "ending" => Part::Ending,
            _ => return Err(USAGE.into()),
        };
        let (steps, command) = parse_steps(rest);
        Ok(CommandLine { table_path, edition, part, steps, command: parse_command(command) })
    }
}

/// Returns the steps that the words begin with, and the words that are left.
fn parse_steps<'a, 'b>(mut words: &'b [&'a str]) -> (Vec<Parsed<Step<'a>>>, &'b [&'a str]) {
    let (mut steps, mut choices) = (vec![], vec![]);
    while let [word, rest @ ..] = words {
        // A speller may begin with `hold:` too, so the = is looked for first.
        if word.contains('=') {
            choices.push(*word);
        } else if let Some(id) = word.strip_prefix("hold:") {
            let hold = parse_id(id).map(Step::Hold);
            steps.push(hold.map_err(|_| format!("{word} doesn't give an entry's id").into()));
        } else if *word == "accept" {
            steps.push(parse_choices(&mem::take(&mut choices)).map(Step::Choose));
            steps.push(Ok(Step::Accept));
        } else {
            break;
        }
        words = rest;
    }
    steps.push(parse_choices(&choices).map(Step::Choose));
    (steps, words)
}

fn parse_command<'a>(words: &[&'a str]) -> Command<'a> {
    match words {
        ["propose"] => Command::Propose,
        _ => Command::Query(parse_query(words)),
    }
}

fn parse_query<'a>(words: &[&'a str]) -> Parsed<Query<'a>> {
    match words {
        ["classes"] => Ok(Query::Classes),
        ["chain", first, second] => Ok(Query::Chain(parse_id(first)?, parse_id(second)?)),
        ["effect", choices @ ..] => Ok(Query::Effect(parse_choices(choices)?)),
        ["critical"] => Ok(Query::Critical),
        ["without", id] => Ok(Query::Without(parse_id(id)?)),
        _ => Err(USAGE.into()),
    }
}

fn parse_choices<'a>(words: &[&'a str]) -> Parsed<Vec<TypedChoice<'a>>> {
    words.iter().map(|word| Ok(TypedChoice { word, choice: parse_choice(word)? })).collect()
}

fn parse_choice(word: &str) -> Parsed<Choice> {
    // A speller may have an = in it, and the ids can't.
    let (speller, ids) = word.rsplit_once('=').ok_or(USAGE)?;
    let (reading, only_in) = match ids.split_once('@') {
        Some((reading, entry)) => (reading, Some(parse_id(entry)?)),
        None => (ids, None),
    };
    Ok(Choice { speller: speller.into(), reading: parse_id(reading)?, only_in })
}

fn parse_id(word: &str) -> Parsed<EntryId> {
    Ok(EntryId(word.parse().map_err(|_| format!("{word} isn't an entry's id"))?))
}
