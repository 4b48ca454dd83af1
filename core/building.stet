// Turns links into groups, given the spine of each item.

import ./faults { WrongRecord }
import ./linking { Spine, are_heads, are_spines, group_joined, led_by }
import ./links { Links }
import ./rules { are_leaders }
import ./tree { Group, Tree, is_tree }

part proofs/building

// The leaders of a group's first and last children. A child is also called a part.
data Edges { first: Size, last: Size }

// Whether these groups and leaders make a tree that has these heads and spines.
pub spec fn is_source(groups: [Group], leaders: [Size], heads: [Size?], spines: [Spine]) -> Bool {
  spines.size == heads.size
    and is_tree(heads.size, groups)
    and are_leaders(groups, leaders)
    and are_heads(groups, leaders, heads)
    and are_spines(groups, leaders, spines)
}

// Returns the tree that has these links and spines, and the leader of each of its groups. It fails
// if there's no such tree, as when the links cross.
pub fn build(links: Links, spines: [Spine]) -> (Tree, List<Size>) fails WrongRecord {
  claim never panics
  claim if succeeds {
    result.0.items == links.items and is_source(result.0.groups, result.1, links.heads, spines)
  }

  claim every source: List<Group> {
    every led: List<Size> {
      if is_source(source, led, links.heads, spines) {
        succeeds and result.0.groups == source and result.1 == led
      }
    }
  }

  if spines.size != links.heads.size { fail WrongRecord {} }
  edges = find_edges(links.heads, spines)
  (groups, leaders) = close_groups(links.heads, spines, edges)
  tree = Tree.new(links.items, groups) catch _ { fail WrongRecord {} }

  // Spines that were made for other links may still give a tree, but not one with these links.
  (found_links, found_spines) = linking.link(tree, leaders)
  prove if is_source(tree.groups, leaders, links.heads, spines) { found_spines == spines } by {
    spines_are_unique(tree.groups, leaders, found_spines, spines)
  }

  if found_links.heads != links.heads or found_spines != spines { fail WrongRecord {} }
  (tree, leaders)
}

// Returns the edges of each group in each item's spine.
fn find_edges(heads: [Size?], spines: [Spine]) -> List<List<Edges>> fails WrongRecord {
  proved require heads.size == spines.size
  proved require every head in heads {
    if head is some(item) { item < heads.size }
  }

  claim succeeds == levels_exist(heads, spines)
  claim if succeeds { are_edges(heads, spines, result, heads.size) }

  var edges = List.filled_by(spines.size, at => {
    List.filled(spines[at].kinds.size, Edges { first: at, last: at })
  })

  for at in 0..spines.size {
    invariant are_edges(heads, spines, edges, at)

    head = heads[at] else continue
    edit joined = edges[head].get(spines[at].level) else fail WrongRecord {}
    joined.first = min(joined.first, at)
    joined.last = max(joined.last, at)
  }

  edges
}

// Goes through the items, and closes each group as soon as its last child is complete.
fn close_groups(
  heads: [Size?],
  spines: [Spine],
  edges: [List<Edges>],
) -> (List<Group>, List<Size>) {
  proved require heads.size == spines.size
  proved require levels_exist(heads, spines), are_edges(heads, spines, edges, heads.size)

  claim never panics
  claim terminates
  claim every source: List<Group> {
    every led: List<Size> {
      if is_source(source, led, heads, spines) { result.0 == source and result.1 == led }
    }
  }

  var groups = List<Group>(), leaders = List<Size>()

  // For each item, how many of its groups are closed, and where the largest of them starts.
  var closed = List<Size>.filled(spines.size, 0)
  var starts = List<Size>.filled_by(spines.size, at => at)
  spec var unclosed: [Int] = edges.map(spine => spine.size)

  for at in 0..spines.size {
    invariant are_unclosed(edges, closed, unclosed)

    // The groups so far are the source's groups that end before this item.
    invariant every source: List<Group> {
      every led: List<Size> {
        if is_source(source, led, heads, spines) {
          has_closed(source, led, groups, leaders, closed, starts)
            and is_before(source, groups.size, at)
        }
      }
    }

    // The leader of the largest part so far that ends with this item.
    var latest: Size = at
    while completed_by(latest, heads, edges, closed) is some(leader) {
      decreases unclosed.sum()
      invariant are_unclosed(edges, closed, unclosed)
      invariant every source: List<Group> {
        every led: List<Size> {
          if is_source(source, led, heads, spines) {
            has_closed(source, led, groups, leaders, closed, starts)
              and is_latest(source, led, groups.size, at, latest)
          }
        }
      }

      prove every source: List<Group> {
        every led: List<Size> {
          if is_source(source, led, heads, spines) {
            groups.size < source.size
              and source[groups.size].end == at + 1
              and led[groups.size] == leader
              and starts[edges[leader][closed[leader]].first] == source[groups.size].start
          }
        }
      } by {
        closes_only_when_due(
          source, led, heads, spines, edges, closed, groups.size, at, latest, leader,
        )
        starts_with_first_child(source, led, heads, spines, edges, starts, groups.size)
      }

      level = closed[leader]
      starts[leader] = starts[edges[leader][level].first]
      groups.push(Group { kind: spines[leader].kinds[level], start: starts[leader], end: at + 1 })
      leaders.push(leader)
      closed[leader] += 1
      spec unclosed = unclosed.with_item_at(leader, unclosed[leader] - 1)
      latest = leader
    }

    prove every source: List<Group> {
      every led: List<Size> {
        if is_source(source, led, heads, spines) { is_before(source, groups.size, at + 1) }
      }
    } by {
      closes_when_due(source, led, heads, spines, edges, closed, groups.size, at, latest)
    }
  }

  (groups, leaders)
}

// Returns the item whose next group has this item's part as its last child, if there's one.
fn completed_by(item: Size, heads: [Size?], edges: [List<Edges>], closed: [Size]) -> Size? {
  // A part goes in its leader's next group, or if there's none, in one of its head's.
  leader = if closed[item] < edges[item].size { item } else { try heads[item] }
  next = try edges[leader].get(closed[leader])
  if next.last == item { leader } else { none }
}
