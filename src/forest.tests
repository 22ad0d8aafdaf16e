const node_count = 8

type Small = Int where 0 <= it < node_count

fn node(number: Int) -> Node { :entry(EntryId(number)) }

fn forest_of(links: Map<Small, Small>) -> Forest {
  Forest.new(Map.of_pairs(links.map((from, to) => (node(from), node(to)))))
}

// Gives each node the smallest number in its group, by going over the links again and again.
fn plain_groups(links: Map<Small, Small>) -> List<Int> {
  var groups = List.filled_by(node_count, number => number)
  for _ in 0..node_count {
    for from, to in links {
      least = min(groups[from], groups[to])
      groups[from] = least
      groups[to] = least
    }
  }

  groups
}

test "nodes share a root exactly when links connect them" (links: Map<Small, Small>) {
  forest = forest_of(links)
  groups = plain_groups(links)
  for a in 0..node_count {
    for b in 0..node_count {
      expect (forest.root(node(a)) == forest.root(node(b))) == (groups[a] == groups[b])
    }
  }
}

// Counts the fewest links from `start` to each node, in either direction. It's `node_count` if
// there's no way.
fn plain_distances(links: Map<Small, Small>, start: Int) -> List<Int> {
  var distances = List.filled_by(node_count, number => if number == start { 0 } else { node_count })
  for _ in 0..node_count {
    for from, to in links {
      distances[from] = min(distances[from], distances[to] + 1)
      distances[to] = min(distances[to], distances[from] + 1)
    }
  }

  distances
}

fn expect_shortest_meetings(links: Map<Small, Small>) {
  forest = forest_of(links)
  for a in 0..node_count {
    for b, distance in plain_distances(links, a) {
      expected = if distance < node_count { some(distance) } else { none }
      expect forest.meeting(node(a), node(b)).map(meeting => meeting.size()) == expected
    }
  }
}

test "a meeting takes the fewest links" (links: Map<Small, Small>) {
  expect_shortest_meetings(links)
}

test "a meeting takes the short way around a loop of any size" {
  size = each(1..=node_count)
  var links = Map<Small, Small>()
  for from in 0..node_count { links[from] = (from + 1) % size }
  expect_shortest_meetings(links)
}
