// The rule for when a spelling links its entry to something else.

import ./dictionary { Entry, EntryId }
import ./evidence { Evidence }
import ./forest { Node }
import ./survey { Survey }

// What a speller was taken to mean, and why.
pub type Basis =
  // The edition gives the speller just one reading, which is this entry's.
  | only_reading(EntryId)
  // The speller has several readings, and this entry's was chosen.
  | chosen(EntryId)
  // The edition has no entry for the speller, so it only links the entries that share it.
  | unlisted

// One step of evidence: `entry` is spelled with `speller`.
pub data Link { entry: Entry, speller: Text, basis: Basis }

pub fn Link.target(self) -> Node {
  // The claims about chains rely on this function, so it has its own.
  claim match result {
    :entry(id) => @basis == :only_reading(id) or @basis == :chosen(id)
    :unlisted(speller) => @basis is :unlisted and speller == @speller
  }

  match @basis {
    :only_reading(id) | :chosen(id) => :entry(id)
    :unlisted => :unlisted(@speller)
  }
}

// The edition and the choices bear this link out.
pub spec fn is_attested(link: Link, evidence: Evidence) -> Bool {
  readings = evidence.survey.readings.get(link.speller) else return false

  // **Never mixed.**
  is_for_this_part = match evidence.survey.part {
    :opening => link.entry.opening == link.speller
    :ending => link.entry.ending == link.speller
  }

  // **No guessing.**
  is_settled = match link.basis {
    :only_reading(id) => readings.size == 1 and readings[0] == id
    :chosen(id) => readings.size > 1 and readings.has(id) and was_chosen(id, link, evidence)
    :unlisted => readings.size == 0
  }

  evidence.survey.entries.get(link.entry.id) == link.entry and is_for_this_part and is_settled
}

spec fn was_chosen(reading: EntryId, link: Link, evidence: Evidence) -> Bool {
  if evidence.choices.get((link.speller, link.entry.id)) is some(chosen) {
    return chosen == reading
  }

  evidence.choices.get((link.speller, none)) == reading and reading != link.entry.id
}

// Returns none if the entry's speller is lost, or has several readings and no choice applies to it.
pub fn link_from(id: EntryId, evidence: Evidence) -> Link? {
  require evidence.survey.entries.has(id)
  claim never panics
  claim if result is some(link) { link.entry.id == id and is_attested(link, evidence) }
  claim every link: Link {
    if link.entry.id == id and is_attested(link, evidence) { result == link }
  }

  entry = evidence.survey.entries[id]
  speller = try entry.speller(evidence.survey.part)
  basis: Basis = match evidence.survey.readings[speller] {
    [] => :unlisted
    [only] => :only_reading(only)
    else => :chosen(try evidence.chosen_reading(speller, id))
  }

  Link { entry, speller, basis }
}

// Returns where each entry's link leads, for the entries that have one.
pub fn link_targets(evidence: Evidence) -> Map<Node, Node> {
  claim are_targets(result, evidence)

  var targets = Map<Node, Node>()

  // The order settles ties between chains, so it mustn't depend on how the entries were gathered.
  ids = evidence.survey.entries.keys().sorted()
  for at, id in ids {
    invariant every node, _ in targets { node is :entry(done) and ids[..at].has(done) }
    invariant every done in ids[..at] {
      targets.get(:entry(done)) == link_from(done, evidence).map(link => link.target())
    }

    if link_from(id, evidence) is some(link) { targets[:entry(id)] = link.target() }
  }

  targets
}

// `targets` has every link that the evidence bears out, and no other.
pub spec fn are_targets(targets: Map<Node, Node>, evidence: Evidence) -> Bool {
  (every node, _ in targets { node is :entry(id) and evidence.survey.entries.has(id) })
    and every id, _ in evidence.survey.entries {
      targets.get(:entry(id)) == link_from(id, evidence).map(link => link.target())
    }
}

pub proof fn links_stay_inside(targets: Map<Node, Node>, from: Node, evidence: Evidence) {
  require are_targets(targets, evidence)
  claim if targets.get(from) is some(:entry(id)) { evidence.survey.entries.has(id) }
}

// Each link is from an entry that has a speller, and leads to an entry just if that's listed.
pub spec fn are_spelled(targets: Map<Node, Node>, survey: Survey) -> Bool {
  every node, target in targets {
    speller_at(node, survey) is some(speller) and match target {
      :entry(id) => survey.entries.has(id) and is_listed(speller, survey)
      :unlisted(name) => not is_listed(name, survey)
    }
  }
}

pub spec fn speller_at(node: Node, survey: Survey) -> Text? {
  :entry(id) = node else return none
  entry = try survey.entries.get(id)
  match survey.part {
    :opening => entry.opening
    :ending => entry.ending
  }
}

// Returns the entry's speller, if that has several readings and no choice applies to the entry.
pub spec fn speller_in_doubt(id: EntryId, evidence: Evidence) -> Text? {
  speller = try speller_at(:entry(id), evidence.survey)
  readings = try evidence.survey.readings.get(speller)
  is_chosen = evidence.choices.has((speller, id))
    or (evidence.choices.get((speller, none)) is some(reading) and reading != id)
  if readings.size > 1 and not is_chosen { speller } else { none }
}

pub spec fn is_listed(character: Str, survey: Survey) -> Bool {
  survey.readings.get(character) is some(ids) and ids.size > 0
}

pub proof fn targets_are_spelled(targets: Map<Node, Node>, evidence: Evidence) {
  require are_targets(targets, evidence)
  claim are_spelled(targets, evidence.survey)
}

pub proof fn doubt_has_no_link(id: EntryId, evidence: Evidence, targets: Map<Node, Node>) {
  require are_targets(targets, evidence), speller_in_doubt(id, evidence) is not none
  claim not targets.has(:entry(id))
}
