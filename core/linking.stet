// Turns groups into links, given the leader of each group.

import json { Json }
import ./links { Links }
import ./tree { Tree }

// What the links leave out about one item. kinds has the kinds of the groups that it leads, from
// the innermost out. level says which of its head's groups it joins, as a position in the head's
// kinds. The root's level is 0.
pub data Spine is Json { kinds: List<Text> = [], level: Size = 0 }

// A record doesn't fit the tree or the links that it was given with.
pub data WrongRecord {}

WrongRecord is Shown {
  fn text(self) -> Text { "the record doesn't fit what it was given with" }
}

// Links the leader of each child to the leader of its group. It fails unless each group's leader
// is the leader of one of its children.
pub fn link(tree: Tree, leaders: [Size]) -> (Links, List<Spine>) fails WrongRecord {
  if leaders.size != tree.groups.size { fail WrongRecord {} }

  var heads = List<Size?>.filled(tree.items.size, none)
  var spines = List.filled(tree.items.size, Spine {})

  // The items before reached that have no head yet, from left to right.
  var unlinked = List<Size>(), reached: Size = 0
  for at, group in tree.groups {
    leader = leaders[at]
    if not group.start <= leader < group.end or heads[leader] is not none { fail WrongRecord {} }

    while reached < group.end {
      unlinked.push(reached)
      reached += 1
    }

    while unlinked.last() is some(child) and child >= group.start {
      _ = unlinked.pop()
      if child != leader {
        heads[child] = leader
        spines[child].level = spines[leader].kinds.size
      }
    }

    unlinked.push(leader)
    spines[leader].kinds.push(group.kind)
  }

  links = Links.new(tree.items, heads) catch _ { panic("linking a tree's groups gives a tree") }
  (links, spines)
}
