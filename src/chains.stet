// The evidence that two entries are in one class.

import ./dictionary { Entry, EntryId }
import ./forest { Forest, Node, is_trail }
import ./links { Link, are_targets, is_attested, link_from }
import ./survey { Survey }

// There's no case for sounding different, since a dictionary's spellings can leave one sound in
// several classes.
pub type Connection =
  | linked(Chain)
  // No chain of spellings connects the entries. They may or may not sound the same.
  | no_link_found

// Following spellers from each of two entries leads to the same place. A list is empty if its entry
// is that place.
pub data Chain { from_first: List<Link>, from_second: List<Link>, meeting: MeetingPoint }

pub type MeetingPoint =
  | entry(Entry)
  // A speller that the edition has no entry for.
  | unlisted(Text)

// **Always cited.** The chain has no gap, and the edition bears out all of it.
pub spec fn Chain.connects(self, first: EntryId, second: EntryId, survey: Survey) -> Bool {
  end: Node = match @meeting {
    :entry(entry) => :entry(entry.id)
    :unlisted(speller) => :unlisted(speller)
  }

  (if @meeting is :entry(entry) { survey.entries.get(entry.id) == entry } else { true })
    and leads(@from_first, first, end, survey)
    and leads(@from_second, second, end, survey)
}

spec fn leads(links: [Link], from: EntryId, to: Node, survey: Survey) -> Bool {
  if links.size == 0 { return to == :entry(from) }
  links[0].entry.id == from
    and links[links.size - 1].target() == to
    and (every i in 1..links.size { links[i - 1].target() == :entry(links[i].entry.id) })
    and every link in links { is_attested(link, survey) }
}

pub fn find_connection(
  first: EntryId,
  second: EntryId,
  survey: Survey,
  forest: Forest,
) -> Connection {
  proved require are_targets(forest.links, survey)
  claim (result is :linked(_)) == (forest.root(:entry(first)) == forest.root(:entry(second)))
  claim if result is :linked(chain) { chain.connects(first, second, survey) }

  way = forest.meeting(:entry(first), :entry(second)) else return :no_link_found
  meeting: MeetingPoint = match way.node {
    :entry(id) => :entry(survey.entries[id])
    :unlisted(speller) => :unlisted(speller)
  }

  :linked(Chain {
    from_first: cite(way.first, survey),
    from_second: cite(way.second, survey),
    meeting,
  })
}

fn cite(trail: [Node], survey: Survey) -> List<Link> {
  claim result.size == trail.size
  claim every i in 0..trail.size {
    trail[i] is :entry(id) and link_from(id, survey) == result[i]
  }

  trail.map(node => {
    :entry(id) = node else panic("only an entry has a link")
    link_from(id, survey) else panic("a trail only follows links")
  })
}
