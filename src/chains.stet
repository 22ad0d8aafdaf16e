// The evidence that two entries are in one class.

import ./dictionary { Entry, EntryId }
import ./evidence { Evidence }
import ./forest { Forest, Node, is_trail }
import ./links { Link, are_targets, is_attested, link_from, links_stay_inside }

// There's no case for sounding different, since a dictionary's spellings can leave one sound in
// several classes.
pub type Connection =
  | linked(Chain)
  // No chain of spellings connects the entries. They may or may not sound the same.
  | no_link_found

// Following spellers from each of two entries leads to the same place. A list is empty if its entry
// is that place.
pub data Chain { from_first: List<Link>, from_second: List<Link>, meeting: MeetingPoint }

pub type MeetingPoint =
  | entry(Entry)
  // A speller that the edition has no entry for.
  | unlisted(Text)

// **Always cited.** The chain has no gap, and the evidence bears out all of it.
pub spec fn Chain.connects(self, first: EntryId, second: EntryId, evidence: Evidence) -> Bool {
  (if @meeting is :entry(entry) { evidence.survey.entries.get(entry.id) == entry } else { true })
    and leads(@from_first, first, @end(), evidence)
    and leads(@from_second, second, @end(), evidence)
}

spec fn Chain.end(self) -> Node {
  match @meeting {
    :entry(entry) => :entry(entry.id)
    :unlisted(speller) => :unlisted(speller)
  }
}

spec fn leads(links: [Link], from: EntryId, to: Node, evidence: Evidence) -> Bool {
  if links.size == 0 { return to == :entry(from) }
  links[0].entry.id == from
    and links[links.size - 1].target() == to
    and (every i in 1..links.size { links[i - 1].target() == :entry(links[i].entry.id) })
    and every link in links { is_attested(link, evidence) }
}

// Whatever the evidence links, step by step, has one root.
proof fn links_keep_the_root(
  links: [Link],
  from: EntryId,
  to: Node,
  evidence: Evidence,
  forest: Forest,
) {
  require are_targets(forest.links, evidence), leads(links, from, to, evidence)
  claim forest.root(:entry(from)) == forest.root(to)
  decreases links.size

  if links.size > 1 {
    links_keep_the_root(
      links[..links.size - 1],
      from,
      :entry(links[links.size - 1].entry.id),
      evidence,
      forest,
    )
  }
}

pub proof fn chain_keeps_the_root(
  chain: Chain,
  first: EntryId,
  second: EntryId,
  evidence: Evidence,
  forest: Forest,
) {
  require are_targets(forest.links, evidence), chain.connects(first, second, evidence)
  claim forest.joins(first, second)

  // Both halves have the root of the place where they meet.
  links_keep_the_root(chain.from_first, first, chain.end(), evidence, forest)
  links_keep_the_root(chain.from_second, second, chain.end(), evidence, forest)
}

pub fn find_connection(
  first: EntryId,
  second: EntryId,
  evidence: Evidence,
  forest: Forest,
) -> Connection {
  proved require are_targets(forest.links, evidence), evidence.survey.entries.has(first)
  claim never panics
  claim (result is :linked(_)) == (forest.root(:entry(first)) == forest.root(:entry(second)))
  claim if result is :linked(chain) { chain.connects(first, second, evidence) }

  meeting = forest.meeting(:entry(first), :entry(second)) else return :no_link_found
  proof links_stay_inside(forest.links, meeting.first.last() else Node.entry(first), evidence)
  point: MeetingPoint = match meeting.node {
    :entry(id) => :entry(evidence.survey.entries[id])
    :unlisted(speller) => :unlisted(speller)
  }

  :linked(Chain {
    from_first: cite(meeting.first, evidence),
    from_second: cite(meeting.second, evidence),
    meeting: point,
  })
}

fn cite(trail: [Node], evidence: Evidence) -> List<Link> {
  proved require every node in trail {
    node is :entry(id) and evidence.survey.entries.has(id) and link_from(id, evidence) is not none
  }

  claim never panics
  claim result.size == trail.size
  claim every i in 0..trail.size {
    trail[i] is :entry(id) and link_from(id, evidence) == result[i]
  }

  trail.map(node => {
    :entry(id) = node else panic("only an entry has a link")
    link_from(id, evidence) else panic("a trail only follows links")
  })
}
