// Why building gives back the tree that the links and spines came from.
//
// The proof follows close_groups along the source's groups, and shows that at each turn it closes a
// group just when the source's next group ends at the current item.

part of building

spec fn levels_exist(heads: [Size?], spines: [Spine]) -> Bool {
  heads.size <= spines.size and every item in 0..heads.size {
    if heads[item] is some(head) {
      head < spines.size and spines[item].level < spines[head].kinds.size
    }
  }
}

spec fn is_member(heads: [Size?], spines: [Spine], item: Int, leader: Int, level: Int) -> Bool {
  0 <= item < heads.size
    and item < spines.size
    and (item == leader
      or (heads[item] is some(head) and head == leader and spines[item].level == level))
}

// Each group's edges are its outermost members, counting its leader and the first count items.
spec fn are_edges(heads: [Size?], spines: [Spine], edges: [List<Edges>], count: Int) -> Bool {
  edges.size == spines.size and every leader in 0..edges.size {
    edges[leader].size == spines[leader].kinds.size and every level in 0..edges[leader].size {
      found = edges[leader][level]
      found.first <= leader <= found.last
        and is_member(heads, spines, found.first, leader, level)
        and is_member(heads, spines, found.last, leader, level)
        and every item in 0..count {
          if is_member(heads, spines, item, leader, level) { found.first <= item <= found.last }
        }
    }
  }
}

spec fn are_unclosed(edges: [List<Edges>], closed: [Size], unclosed: [Int]) -> Bool {
  closed.size == edges.size and unclosed.size == edges.size and every item in 0..edges.size {
    0 <= unclosed[item] and unclosed[item] == edges[item].size - closed[item]
  }
}

spec fn are_counts(led: [Size], count: Int, closed: [Size]) -> Bool {
  every item in 0..closed.size { closed[item] == led_by(led, item, count) }
}

// Where the largest of the first count groups that an item leads starts.
spec fn start_of_part(source: [Group], led: [Size], item: Int, count: Int) -> Int {
  if not 0 < count <= min(source.size, led.size) { return item }
  if led[count - 1] == item {
    source[count - 1].start
  } else {
    start_of_part(source, led, item, count - 1)
  }
}

spec fn are_starts(source: [Group], led: [Size], count: Int, starts: [Size]) -> Bool {
  every item in 0..starts.size { starts[item] == start_of_part(source, led, item, count) }
}

spec fn has_closed(
  source: [Group],
  led: [Size],
  groups: [Group],
  leaders: [Size],
  closed: [Size],
  starts: [Size],
) -> Bool {
  leaders.size == groups.size
    and groups.size <= source.size
    and led.size == source.size
    and (every a in 0..groups.size { groups[a] == source[a] and leaders[a] == led[a] })
    and are_counts(led, groups.size, closed)
    and are_starts(source, led, groups.size, starts)
}

// The first count groups are the ones that end before this item.
spec fn is_before(source: [Group], count: Int, at: Int) -> Bool {
  every a in 0..source.size { (a < count) == (source[a].end <= at) }
}

// After count groups, the latest item is the last one up to this position that has no head.
spec fn is_latest(source: [Group], led: [Size], count: Int, at: Int, latest: Int) -> Bool {
  0 <= count <= source.size
    and 0 <= latest <= at
    and (every a in 0..source.size {
      if a < count { source[a].end <= at + 1 } else { source[a].end > at }
    })
    and group_joined(source, led, latest) >= count
    and every item in latest + 1..=at { group_joined(source, led, item) < count }
}

pub proof fn counts_grow(led: [Size], item: Int, fewer: Int, more: Int) {
  require 0 <= fewer <= more <= led.size

  claim led_by(led, item, fewer) <= led_by(led, item, more)
  claim (led_by(led, item, fewer) < led_by(led, item, more))
    == any a in fewer..more { led[a] == item }

  decreases more

  if fewer < more { counts_grow(led, item, fewer, more - 1) }
}

// The group that has this level in an item's spine.
spec fn group_at(led: [Size], item: Int, level: Int, count: Int) -> Int {
  claim if 0 <= count <= led.size and 0 <= level < led_by(led, item, count) {
    0 <= result < count and led[result] == item and led_by(led, item, result) == level
  }

  if not 0 < count <= led.size { return 0 }
  if level < led_by(led, item, count - 1) {
    group_at(led, item, level, count - 1)
  } else {
    count - 1
  }
}

proof fn spines_are_unique(source: [Group], led: [Size], a: [Spine], b: [Spine]) {
  require a.size == b.size, are_spines(source, led, a), are_spines(source, led, b)

  claim a == b

  prove every item in 0..a.size { a[item].kinds == b[item].kinds } by {
    prove every level in 0..a[item].kinds.size { a[item].kinds[level] == b[item].kinds[level] } by {
      prove led_by(led, item, group_at(led, item, level, led.size)) == level
    }
  }
}

// A group's members are its items that no earlier group has given a head.
proof fn members_are_children(
  source: [Group],
  led: [Size],
  heads: [Size?],
  spines: [Spine],
  group: Int,
  item: Int,
) {
  require is_source(source, led, heads, spines), 0 <= group < source.size

  claim is_member(heads, spines, item, led[group], led_by(led, led[group], group))
    == (source[group].covers(item) and group_joined(source, led, item) >= group)
}

// The leader of the largest of the first count groups that holds an item, or else the item itself.
spec fn part_leader(source: [Group], led: [Size], item: Int, count: Int) -> Int {
  if not 0 < count <= min(source.size, led.size) { return item }
  if source[count - 1].covers(item) {
    led[count - 1]
  } else {
    part_leader(source, led, item, count - 1)
  }
}

proof fn part_leader_is_free(size: Int, source: [Group], led: [Size], item: Int, count: Int) {
  require is_tree(size, source), are_leaders(source, led), 0 <= count <= source.size

  spec leader = part_leader(source, led, item, count)
  claim group_joined(source, led, leader) >= count
  claim leader == item or any a in 0..count { source[a].covers(item) and led[a] == leader }

  claim start_of_part(source, led, leader, count) <= item

  decreases count

  if count > 0 { part_leader_is_free(size, source, led, item, count - 1) }
}

proof fn part_starts_in_a_group(source: [Group], led: [Size], item: Int, count: Int) {
  require led.size == source.size, 0 <= count <= source.size

  spec start = start_of_part(source, led, item, count)
  claim start == item or any a in 0..count { led[a] == item and source[a].start == start }

  decreases count

  if count > 0 { part_starts_in_a_group(source, led, item, count - 1) }
}

// A group's edges are the leaders of the parts that hold its first and last items.
proof fn edges_are_outermost(
  source: [Group],
  led: [Size],
  heads: [Size?],
  spines: [Spine],
  edges: [List<Edges>],
  group: Int,
) {
  require is_source(source, led, heads, spines), are_edges(heads, spines, edges, heads.size)
  require 0 <= group < source.size

  claim led[group] < edges.size and led_by(led, led[group], group) < edges[led[group]].size
  claim edges[led[group]][led_by(led, led[group], group)].first
    == part_leader(source, led, source[group].start, group)
  claim edges[led[group]][led_by(led, led[group], group)].last
    == part_leader(source, led, source[group].end - 1, group)

  found = edges[led[group]][led_by(led, led[group], group)]
  part_leader_is_free(heads.size, source, led, source[group].start, group)
  part_leader_is_free(heads.size, source, led, source[group].end - 1, group)
  members_are_children(source, led, heads, spines, group, found.first)
  members_are_children(source, led, heads, spines, group, found.last)
}

proof fn starts_with_first_child(
  source: [Group],
  led: [Size],
  heads: [Size?],
  spines: [Spine],
  edges: [List<Edges>],
  starts: [Size],
  group: Int,
) {
  require is_source(source, led, heads, spines), are_edges(heads, spines, edges, heads.size)
  require 0 <= group < source.size,
    starts.size == heads.size,
    are_starts(source, led, group, starts)

  claim starts[edges[led[group]][led_by(led, led[group], group)].first] == source[group].start

  edges_are_outermost(source, led, heads, spines, edges, group)
  part_leader_is_free(heads.size, source, led, source[group].start, group)
  part_starts_in_a_group(source, led, part_leader(source, led, source[group].start, group), group)
}

proof fn closes_when_due(
  source: [Group],
  led: [Size],
  heads: [Size?],
  spines: [Spine],
  edges: [List<Edges>],
  closed: [Size],
  count: Int,
  at: Int,
  latest: Size,
) {
  require is_source(source, led, heads, spines), are_edges(heads, spines, edges, heads.size)
  require closed.size == heads.size, are_counts(led, count, closed)
  require at < heads.size, is_latest(source, led, count, at, latest)

  claim if count < source.size and source[count].end == at + 1 {
    edges[led[count]][closed[led[count]]].last == latest
      and (latest == led[count]
        or (closed[latest] == edges[latest].size and heads[latest] == led[count]))
  }

  if count < source.size and source[count].end == at + 1 {
    edges_are_outermost(source, led, heads, spines, edges, count)
    part_leader_is_free(heads.size, source, led, at, count)
    counts_grow(led, latest, count, led.size)
  }
}

proof fn closes_only_when_due(
  source: [Group],
  led: [Size],
  heads: [Size?],
  spines: [Spine],
  edges: [List<Edges>],
  closed: [Size],
  count: Int,
  at: Int,
  latest: Size,
  leader: Size,
) {
  require is_source(source, led, heads, spines), are_edges(heads, spines, edges, heads.size)
  require closed.size == heads.size, are_counts(led, count, closed)
  require at < heads.size, is_latest(source, led, count, at, latest)
  require leader < heads.size,
    closed[leader] < edges[leader].size,
    edges[leader][closed[leader]].last == latest
  require latest == leader or closed[latest] >= edges[latest].size

  claim count < source.size and source[count].end == at + 1 and led[count] == leader

  // The leader's next group ends with the latest part, and no other group can close before it.
  group = group_at(led, leader, closed[leader], led.size)
  counts_grow(led, leader, min(group, count), max(group, count))
  part_leader_is_free(heads.size, source, led, source[group].end - 1, group)
  counts_grow(led, latest, count, group)
}
