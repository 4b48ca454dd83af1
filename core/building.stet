// Turns links into groups, given the spine of each item.

import ./linking { Spine, WrongRecord }
import ./links { Links }
import ./tree { Group, Tree }

// The leaders of a group's first and last children.
data Edges { first: Size, last: Size }

// Returns the tree that has these links and spines, and the leader of each of its groups. It fails
// if there's no such tree, as when the links cross.
pub fn build(links: Links, spines: [Spine]) -> (Tree, List<Size>) fails WrongRecord {
  if spines.size != links.heads.size { fail WrongRecord {} }
  (groups, leaders) = close_groups(links.heads, spines, find_edges(links.heads, spines))
  tree = Tree.new(links.items, groups) catch _ { fail WrongRecord {} }

  // Spines that were made for other links may still give a tree, but not one with these links.
  (found_links, found_spines) = linking.link(tree, leaders)
  if found_links.heads != links.heads or found_spines != spines { fail WrongRecord {} }
  (tree, leaders)
}

// Returns the edges of each group in each item's spine.
fn find_edges(heads: [Size?], spines: [Spine]) -> List<List<Edges>> fails WrongRecord {
  var edges = List.filled_by(spines.size, at => {
    List.filled(spines[at].kinds.size, Edges { first: at, last: at })
  })

  for at in 0..spines.size {
    head = heads[at] else continue
    edit joined = edges[head].get(spines[at].level) else fail WrongRecord {}
    joined.first = min(joined.first, at)
    joined.last = max(joined.last, at)
  }

  edges
}

// Goes through the items, and closes each group as soon as its last child is complete.
fn close_groups(
  heads: [Size?],
  spines: [Spine],
  edges: [List<Edges>],
) -> (List<Group>, List<Size>) {
  var groups = List<Group>(), leaders = List<Size>()

  // For each item, how many of its groups are closed, and where the largest of them starts.
  var closed = List<Size>.filled(spines.size, 0)
  var starts = List<Size>.filled_by(spines.size, at => at)

  for at in 0..spines.size {
    // The leader of the largest part so far that ends with this item.
    var latest: Size = at
    loop {
      // That part goes in its leader's next group, or if there's none, in its head's.
      leader = if closed[latest] < edges[latest].size { latest } else { heads[latest] else break }
      level = closed[leader]
      next = edges[leader].get(level) else break
      if next.last != latest { break }

      starts[leader] = starts[next.first]
      groups.push(Group { kind: spines[leader].kinds[level], start: starts[leader], end: at + 1 })
      leaders.push(leader)
      closed[leader] += 1
      latest = leader
    }
  }

  (groups, leaders)
}

// Returns spines in which each item that has dependents leads one group, which they all join.
pub fn flat_spines(links: Links, group_kinds: Map<Text, Text>) -> List<Spine> {
  var spines = List.filled(links.heads.size, Spine {})
  for at in 0..links.heads.size {
    head = links.heads[at] else continue
    if spines[head].kinds.is_empty() {
      kind = links.items[head].kind
      spines[head].kinds.push(group_kinds.get(kind) else kind)
    }
  }

  spines
}
