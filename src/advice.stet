// Which choices follow without a guess, and which of the other doubts matter most.

import ./classes { count_classes }
import ./doubts { Doubt, find_doubts }
import ./evidence { Choice, Evidence }
import ./forest { Forest }
import ./links { link_targets, speller_in_doubt }
import ./rhymes { BadRhyme, Rhyme, are_acceptable }
import ./rounds { find_rounds }
import ./survey { Survey }

pub data Advice {
  // In order of their rounds, and then of their entries' ids.
  proposals: List<Proposal>,
  // The heaviest comes first. Of two with one weight, that's the one with the lowest doubt's id.
  open: List<OpenSpeller>,
}

// A doubt whose candidates are all in one class, once the earlier rounds' proposals are made.
pub data Proposal {
  // The first is 1.
  round: Int,
  doubt: Doubt,
  // Names the candidate with the lowest id, for this entry alone.
  choice: Choice,
}

// A speller, and its doubts that get no proposal.
pub data OpenSpeller {
  speller: Text,
  // How many entries the doubts' classes would have, with all of the proposals made.
  weight: Int,
  // In order of their entries' ids.
  doubts: List<Doubt>,
}

pub fn advise(evidence: Evidence, forest: Forest, rhymes: [Rhyme]) -> Advice fails BadRhyme {
  claim succeeds == are_acceptable(rhymes, evidence.survey)

  doubts = find_doubts(evidence, rhymes)
  rounds = find_rounds(doubts, evidence.survey, forest)

  var proposals = List<Proposal>(), left = List<Doubt>()
  for at, doubt in take doubts {
    if rounds[at] is some(round) {
      proposals.push(Proposal { round, choice: choice_for(doubt), doubt })
    } else {
      left.push(doubt)
    }
  }

  proposals.sort_by(proposal => proposal.round)
  accepted = evidence.with_choices(proposals.map(proposal => proposal.choice)) catch _ {
    panic("a proposal names a reading of its entry's speller")
  }

  Advice { proposals, open: rank(left, evidence.survey, Forest(link_targets(accepted))) }
}

fn choice_for(doubt: Doubt) -> Choice {
  reading = doubt.candidates.min() else panic("a proposal has candidates")
  Choice { speller: doubt.speller, reading, only_in: doubt.entry.id }
}

// Groups doubts by their spellers. The sort is stable, so ties stay in the order of the doubts.
fn rank(doubts: [Doubt], survey: Survey, forest: Forest) -> List<OpenSpeller> {
  sizes = count_classes(survey, forest)
  var open = List<OpenSpeller>()
  for speller, group in take doubts.group_by(doubt => doubt.speller) {
    // No class is counted twice, since each doubt is a dead end, and a class has at most one.
    weight = group.sum(doubt => sizes[forest.root(:entry(doubt.entry.id))])
    open.push(OpenSpeller { speller, weight, doubts: group })
  }

  open.sort_with((a, b) => a.weight > b.weight)
  open
}
