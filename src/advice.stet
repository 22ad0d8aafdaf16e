// Which choices follow without a guess, and which of the other doubts matter most.

part proofs/proposals, proofs/weights

import ./classes { count_classes }
import ./dictionary { EntryId }
import ./doubts { Doubt, doubt_is_gathered, find_doubts, settled_doubt_stays }
import ./evidence { Choice, Evidence, has_choices_added }
import ./forest { Forest, Node, dead_end_is_a_root, groups_keep_a_label }
import ./links { are_targets, doubt_has_no_link, link_targets, speller_in_doubt }
import ./rhymes { BadRhyme, Rhyme, are_acceptable }
import ./rounds { Schedule, find_rounds }
import ./survey { Survey }

// The answer to `propose` or `propose_holding`. Every doubt is either proposed or open.
pub data Advice {
  // In order of their rounds, and then of their entries' ids.
  proposals: List<Proposal>,
  // The heaviest comes first. Of two with one weight, that's the one with the lowest doubt's id.
  open: List<OpenSpeller>,
}

// A doubt whose candidates are all in one class, once the earlier rounds' proposals are made.
pub data Proposal {
  // The first is 1.
  round: Int,
  doubt: Doubt,
  // Names the candidate with the lowest id, for this entry alone.
  choice: Choice,
}

// A speller, and its doubts that get no proposal.
pub data OpenSpeller {
  speller: Text,
  // How many entries the doubts' classes would have, with all of the proposals made.
  weight: Int,
  // In order of their entries' ids.
  doubts: List<Doubt>,
}

pub spec fn Advice.choices(self) -> [Choice] { @proposals.map(proposal => proposal.choice) }

pub spec fn Advice.is_proposed(self, id: EntryId) -> Bool {
  any proposal in @proposals { proposal.doubt.entry.id == id }
}

pub spec fn Advice.is_open(self, id: EntryId) -> Bool {
  any it in @open {
    any doubt in it.doubts { doubt.entry.id == id }
  }
}

// **No doubt is dropped,** none is listed twice, and nothing else is listed.
pub spec fn Advice.lists_the_doubts(self, evidence: Evidence, rhymes: [Rhyme]) -> Bool {
  (every proposal in @proposals { proposal.doubt.is_exact(evidence, rhymes) })
    and (every it in @open {
      every doubt in it.doubts { doubt.is_exact(evidence, rhymes) }
    })
    and @proposals.all_distinct(proposal => proposal.doubt.entry.id)
    and are_by_speller(@open)
    and every id, _ in evidence.survey.entries {
      if speller_in_doubt(id, evidence) is not none { @is_proposed(id) != @is_open(id) }
    }
}

spec fn are_by_speller(open: [OpenSpeller]) -> Bool {
  open.all_distinct(it => it.speller) and every it in open {
    it.doubts.size > 0
      and it.doubts.all_distinct(doubt => doubt.entry.id)
      and every doubt in it.doubts { doubt.speller == it.speller }
  }
}

// The choice is for the doubt's entry alone, and names its lowest candidate.
pub spec fn Proposal.names_the_lowest(self) -> Bool {
  @choice.speller == @doubt.speller
    and @choice.only_in == @doubt.entry.id
    and @doubt.candidates.has(@choice.reading)
    and every candidate in @doubt.candidates { @choice.reading <= candidate }
}

// `after` has the links of `before`, one to any candidate from each entry that's proposed in the
// first `done` rounds, and no others.
pub spec fn Advice.leads_to(self, done: Int, before: Forest, after: Forest) -> Bool {
  (every node, target in before.links { after.links.get(node) == target })
    and (every proposal in @proposals {
      if proposal.round <= done { proposal.doubt.is_linked_in(after) }
    })
    and every node, _ in after.links {
      before.links.has(node) or any proposal in @proposals {
        proposal.round <= done and node == :entry(proposal.doubt.entry.id)
      }
    }
}

// Each of those entries is then in the class of all its candidates. Of the other doubts, just the
// next round's have candidates that are all in one class, unless they're held.
spec fn Advice.is_right_in(self, done: Int, after: Forest, held: [EntryId]) -> Bool {
  (every it in @proposals {
    if it.round <= done {
      every candidate in it.doubt.candidates { after.joins(it.doubt.entry.id, candidate) }
    } else {
      (it.round == done + 1) == it.doubt.is_settled_in(after)
    }
  })
    and every it in @open {
      every doubt in it.doubts { held.has(doubt.entry.id) or not doubt.is_settled_in(after) }
    }
}

// That holds before the first round and after each one, whichever candidates were named.
pub spec fn Advice.has_right_rounds(self, before: Forest, held: [EntryId]) -> Bool {
  opaque
  (every proposal in @proposals { proposal.round >= 1 })
    and @proposals.sorted((a, b) => a.round < b.round)
    and every done: Int {
      every after: Forest {
        if done >= 0 and @leads_to(done, before, after) { @is_right_in(done, after, held) }
      }
    }
}

// `after` has the links of `before`, and those of every round.
pub spec fn Advice.finally_leads_to(self, before: Forest, after: Forest) -> Bool {
  @leads_to(Int.max_value(), before, after)
}

// These are the proposed choices, except that each may name any of its candidates.
pub spec fn Advice.allows(self, choices: [Choice]) -> Bool {
  choices.size == @proposals.size and every at in 0..choices.size {
    doubt = @proposals[at].doubt
    choices[at].speller == doubt.speller
      and choices[at].only_in == doubt.entry.id
      and doubt.candidates.has(choices[at].reading)
  }
}

// Counts the entries that are in the class of one of the doubts.
spec fn weight_of(doubts: [Doubt], survey: Survey, forest: Forest) -> Int {
  survey.entries.keys().count(id => any doubt in doubts { forest.joins(id, doubt.entry.id) })
}

// The weights are those of the classes with all the proposals made, and the heaviest comes first.
pub spec fn Advice.is_ranked(self, survey: Survey, before: Forest) -> Bool {
  opaque
  @open.sorted((a, b) => a.weight > b.weight) and every after: Forest {
    if @finally_leads_to(before, after) {
      every it in @open { it.weight == weight_of(it.doubts, survey, after) }
    }
  }
}

pub fn advise(evidence: Evidence, forest: Forest, rhymes: [Rhyme], held: [EntryId]) -> Advice
    fails BadRhyme {
  proved require are_targets(forest.links, evidence)
  claim succeeds == are_acceptable(rhymes, evidence.survey)
  claim if succeeds { result.lists_the_doubts(evidence, rhymes) }
  claim if succeeds {
    every proposal in result.proposals { proposal.names_the_lowest() }
  }

  claim if succeeds {
    every proposal in result.proposals { not held.has(proposal.doubt.entry.id) }
  }

  claim if succeeds { result.has_right_rounds(forest, held) }
  claim if succeeds { result.is_ranked(evidence.survey, forest) }

  doubts = find_doubts(evidence, forest, rhymes)
  held_set = Set.of(held)
  rounds = find_rounds(doubts, held_set, evidence.survey, forest)
  proposals = list_proposals(doubts, rounds)
  accepted = evidence.with_choices(proposals.map(proposal => proposal.choice)) catch _ {
    panic("a proposal names a reading of its entry's speller")
  }

  left = list_the_rest(doubts, rounds)
  after = Forest(link_targets(accepted))
  advice = Advice { proposals, open: rank(left, evidence.survey, after) }
  proof each_doubt_is_listed(advice, doubts, rounds, evidence, rhymes)
  proof rounds_are_listed(advice, Schedule { forest, doubts, held: held_set, rounds }, held)
  proof open_is_ranked(advice, evidence, accepted, rhymes, held, forest, after)
  advice
}

spec fn are_proposals(proposals: [Proposal], doubts: [Doubt], rounds: [Int?]) -> Bool {
  rounds.size == doubts.size
    and proposals.all_distinct(proposal => proposal.doubt.entry.id)
    and (every proposal in proposals {
      any at in 0..doubts.size {
        proposal.doubt == doubts[at] and rounds[at] == proposal.round
      }
    })
    and every at in 0..doubts.size {
      if rounds[at] is some(round) {
        any proposal in proposals { proposal.doubt == doubts[at] and proposal.round == round }
      }
    }
}

spec fn are_open(open: [OpenSpeller], doubts: [Doubt], rounds: [Int?]) -> Bool {
  rounds.size == doubts.size
    and are_by_speller(open)
    and (every it in open {
      every doubt in it.doubts {
        any at in 0..doubts.size { doubt == doubts[at] and rounds[at] is none }
      }
    })
    and every at in 0..doubts.size {
      if rounds[at] is none {
        any it in open { it.doubts.has(doubts[at]) }
      }
    }
}

fn list_proposals(doubts: [Doubt], rounds: [Int?]) -> List<Proposal> {
  proved require rounds.size == doubts.size, doubts.all_distinct(doubt => doubt.entry.id)
  claim are_proposals(result, doubts, rounds)
  claim every proposal in result { proposal.names_the_lowest() }
  claim result.sorted((a, b) => a.round < b.round)

  var proposals = List<Proposal>()
  for at, doubt in doubts {
    invariant are_proposals(proposals, doubts[..at], rounds[..at])

    round = rounds[at] else continue
    reading = doubt.candidates.min() else panic("a proposal has candidates")
    choice = Choice { speller: doubt.speller, reading, only_in: doubt.entry.id }
    proposals.push(Proposal { round, doubt, choice })
  }

  proposals.sort_by_int(proposal => proposal.round)
  proposals
}

fn list_the_rest(doubts: [Doubt], rounds: [Int?]) -> List<Doubt> {
  proved require rounds.size == doubts.size, doubts.all_distinct(doubt => doubt.entry.id)
  claim result.all_distinct(doubt => doubt.entry.id)
  claim every doubt in result {
    any at in 0..doubts.size { doubt == doubts[at] and rounds[at] is none }
  }

  claim every at in 0..doubts.size {
    if rounds[at] is none { result.has(doubts[at]) }
  }

  var left = List<Doubt>()
  for at, doubt in doubts {
    if rounds[at] is none { left.push(doubt) }
  }

  left
}

// Groups doubts by their spellers. The sort is stable, so ties stay in the order of the doubts.
fn rank(doubts: [Doubt], survey: Survey, forest: Forest) -> List<OpenSpeller> {
  proved require doubts.all_distinct(doubt => doubt.entry.id)
  claim are_by_speller(result)
  claim every it in result {
    every doubt in it.doubts { doubts.has(doubt) }
  }

  claim every doubt in doubts {
    any it in result { it.doubts.has(doubt) }
  }

  claim result.sorted((a, b) => a.weight > b.weight)
  claim every it in result { it.weight == sum_of_sizes(it.doubts, survey, forest) }

  sizes = count_classes(survey, forest)
  groups = by_speller(doubts)
  var open = List<OpenSpeller>()
  for speller, group in groups {
    invariant open.all_distinct(it => it.speller)

    open.push(OpenSpeller {
      speller,
      weight: add_sizes(group, sizes, survey, forest),
      doubts: group,
    })
  }

  open.sort_with((a, b) => a.weight > b.weight)
  open
}

fn by_speller(doubts: [Doubt]) -> Map<Text, List<Doubt>> {
  proved require doubts.all_distinct(doubt => doubt.entry.id)
  claim every speller, group in result {
    group.size > 0
      and group.all_distinct(doubt => doubt.entry.id)
      and every doubt in group { doubt.speller == speller and doubts.has(doubt) }
  }

  claim every doubt in doubts {
    result.get(doubt.speller) is some(group) and group.has(doubt)
  }

  doubts.group_by(doubt => doubt.speller)
}

// No class is counted twice, since each doubt is a dead end, and a class has at most one.
fn add_sizes(doubts: [Doubt], sizes: Map<Node, Int>, survey: Survey, forest: Forest) -> Int {
  proved require every root: Node {
    (sizes.get(root) else 0) == survey.entries.keys().count(id => forest.root(:entry(id)) == root)
  }

  claim result == sum_of_sizes(doubts, survey, forest)

  var total = 0
  for at, doubt in doubts {
    invariant total == sum_of_sizes(doubts[..at], survey, forest)

    total += sizes[forest.root(:entry(doubt.entry.id))]
  }

  total
}
