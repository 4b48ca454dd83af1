// What link knows part of the way through a tree, and why the links that it gives never cross.

part of linking

// The items that join one of the first count groups are linked, and so are those that join the next
// group from this position on.
spec fn is_linked_below(
  groups: [Group],
  leaders: [Size],
  heads: [Size?],
  spines: [Spine],
  count: Int,
  from: Int,
) -> Bool {
  spines.size == heads.size and every item in 0..heads.size {
    joined = group_joined(groups, leaders, item)
    if joined < count or (joined == count and item >= from) {
      heads[item] == leaders.get(joined) and spines[item].level == level_of(groups, leaders, item)
    } else {
      heads[item] is none and spines[item].level == 0
    }
  }
}

spec fn is_ascending(items: [Size]) -> Bool {
  every b in 0..items.size {
    every a in 0..b { items[a] < items[b] }
  }
}

proof fn is_under_its_leader(tree: Tree, leaders: [Size], links: Links, group: Int, item: Int) {
  require links.items == tree.items, are_leaders(tree.groups, leaders)
  require are_heads(tree.groups, leaders, links.heads)
  require 0 <= group < tree.groups.size, tree.groups[group].covers(item)
  decreases links.depths[item]

  claim links.is_under(item, leaders[group])

  if item != leaders[group] and links.heads[item] is some(head) {
    is_under_its_leader(tree, leaders, links, group, head)
  }
}

pub proof fn groups_hold_together(tree: Tree, leaders: [Size], links: Links) {
  require links.items == tree.items, are_leaders(tree.groups, leaders)
  require are_heads(tree.groups, leaders, links.heads)

  claim are_under_leaders(tree.groups, leaders, links), links.is_projective()

  prove every at in 0..tree.groups.size {
    every item in tree.groups[at].start..tree.groups[at].end { links.is_under(item, leaders[at]) }
  } by {
    is_under_its_leader(tree, leaders, links, at, item)
  }
}
