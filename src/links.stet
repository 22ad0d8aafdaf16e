// The rule for when a spelling links its entry to something else.

import ./dictionary { Entry, EntryId }
import ./forest { Node }
import ./survey { Survey }

// What a speller was taken to mean, and why.
pub type Basis =
  // The edition gives the speller just one reading, which is this entry's.
  | only_reading(EntryId)
  // The edition has no entry for the speller, so it only links the entries that share it.
  | unlisted

// One step of evidence: `entry` is spelled with `speller`.
pub data Link { entry: Entry, speller: Text, basis: Basis }

pub fn Link.target(self) -> Node {
  match @basis {
    :only_reading(id) => :entry(id)
    :unlisted => :unlisted(@speller)
  }
}

// The edition bears this link out.
pub spec fn is_attested(link: Link, survey: Survey) -> Bool {
  readings = survey.readings.get(link.speller) else return false

  // **Never mixed.**
  is_for_this_part = match survey.part {
    :opening => link.entry.opening == link.speller
    :ending => link.entry.ending == link.speller
  }

  // **No guessing.**
  is_settled = match link.basis {
    :only_reading(id) => readings.size == 1 and readings[0] == id
    :unlisted => readings.size == 0
  }

  survey.entries.get(link.entry.id) == link.entry and is_for_this_part and is_settled
}

// Returns none if the entry's speller is lost, or has several readings.
pub fn link_from(id: EntryId, survey: Survey) -> Link? {
  claim if result is some(link) { link.entry.id == id and is_attested(link, survey) }
  claim every link: Link {
    if link.entry.id == id and is_attested(link, survey) { result == link }
  }

  entry = survey.entries[id]
  speller = try entry.speller(survey.part)
  basis: Basis = match survey.readings[speller] {
    [] => :unlisted
    [only] => :only_reading(only)
    else => return none
  }

  Link { entry, speller, basis }
}

// Returns where each entry's link leads, for the entries that have one.
pub fn link_targets(survey: Survey) -> Map<Node, Node> {
  claim are_targets(result, survey)

  var targets = Map<Node, Node>()

  // The order settles ties between chains, so it mustn't depend on how the entries were gathered.
  ids = survey.entries.keys().sorted()
  for at, id in ids {
    invariant every node, _ in targets { node is :entry(done) and ids[..at].has(done) }
    invariant every done in ids[..at] {
      targets.get(:entry(done)) == link_from(done, survey).map(link => link.target())
    }

    if link_from(id, survey) is some(link) { targets[:entry(id)] = link.target() }
  }

  targets
}

// `targets` has every link that the edition bears out, and no other.
pub spec fn are_targets(targets: Map<Node, Node>, survey: Survey) -> Bool {
  (every node, _ in targets { node is :entry(id) and survey.entries.has(id) })
    and every id, _ in survey.entries {
      targets.get(:entry(id)) == link_from(id, survey).map(link => link.target())
    }
}
