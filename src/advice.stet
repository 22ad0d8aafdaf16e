// Which choices follow without a guess.

import ./doubts { Doubt, find_doubts }
import ./evidence { Choice, Evidence }
import ./forest { Forest }
import ./rhymes { RhymeNames }
import ./rounds { find_rounds }

pub data Advice {
  // In order of their rounds, and then of their entries' ids.
  proposals: List<Proposal>,
}

// A doubt whose candidates are all in one class, once the earlier rounds' proposals are made.
pub data Proposal {
  // The first is 1.
  round: Int,
  doubt: Doubt,
  // Names the candidate with the lowest id, for this entry alone.
  choice: Choice,
}

pub fn advise(evidence: Evidence, forest: Forest, names: RhymeNames) -> Advice {
  doubts = find_doubts(evidence, names)
  rounds = find_rounds(doubts, evidence.survey, forest)

  var proposals = List<Proposal>()
  for at, doubt in take doubts {
    if rounds[at] is some(round) {
      proposals.push(Proposal { round, choice: choice_for(doubt), doubt })
    }
  }

  proposals.sort_by(proposal => proposal.round)
  Advice { proposals }
}

fn choice_for(doubt: Doubt) -> Choice {
  reading = doubt.candidates.min() else panic("a proposal has candidates")
  Choice { speller: doubt.speller, reading, only_in: doubt.entry.id }
}
