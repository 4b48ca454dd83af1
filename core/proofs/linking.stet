// What link knows part of the way through a tree.

part of linking

// The items that join one of the first count groups are linked, and so are those that join the next
// group from this position on.
spec fn is_linked_below(
  groups: [Group],
  leaders: [Size],
  heads: [Size?],
  spines: [Spine],
  count: Int,
  from: Int,
) -> Bool {
  spines.size == heads.size and every item in 0..heads.size {
    joined = group_joined(groups, leaders, item)
    if joined < count or (joined == count and item >= from) {
      heads[item] == leaders.get(joined) and spines[item].level == level_of(groups, leaders, item)
    } else {
      heads[item] is none and spines[item].level == 0
    }
  }
}

spec fn is_ascending(items: [Size]) -> Bool {
  every b in 0..items.size {
    every a in 0..b { items[a] < items[b] }
  }
}
