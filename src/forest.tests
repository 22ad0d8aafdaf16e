const node_count = 8

type Small = Int where 0 <= it < node_count

fn node(number: Int) -> Node { :entry(EntryId(number)) }

fn forest_of(links: Map<Small, Small>) -> Forest {
  Forest.new(Map.of_pairs(links.map((from, to) => (node(from), node(to)))))
}

// Gives each node the smallest number in its group, by going over the links again and again.
fn plain_groups(links: Map<Small, Small>) -> List<Int> {
  var groups = List.filled_by(node_count, number => number)
  for _ in 0..node_count {
    for from, to in links {
      least = min(groups[from], groups[to])
      groups[from] = least
      groups[to] = least
    }
  }

  groups
}

test "nodes share a root exactly when links connect them" (links: Map<Small, Small>) {
  forest = forest_of(links)
  groups = plain_groups(links)
  for a in 0..node_count {
    for b in 0..node_count {
      expect (forest.root(node(a)) == forest.root(node(b))) == (groups[a] == groups[b])
    }
  }
}
