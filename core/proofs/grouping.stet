// Why links that skip over no outsider always have groups. The proof writes the groups down, and
// shows that they're a source of those links, so building has to find them.

part of grouping

spec fn are_flat(links: Links, spines: [Spine]) -> Bool {
  spines.size == links.heads.size and every item in 0..spines.size {
    spines[item].level == 0
      and spines[item].kinds.size == if has_dependents(links, item) { 1 } else { 0 }
  }
}

spec fn first_under(links: Links, leader: Size) -> Size {
  opaque

  claim if leader < links.heads.size { links.is_under(result, leader) }
  claim every item in 0..result { not links.is_under(item, leader) }

  for item in 0..leader {
    if links.is_under(item, leader) { return item }
  }

  leader
}

spec fn end_under(links: Links, leader: Size) -> Size {
  opaque

  claim if leader < links.heads.size { links.is_under(result - 1, leader) }
  claim every item in result..links.heads.size { not links.is_under(item, leader) }

  for item in reverse 0..links.heads.size {
    if links.is_under(item, leader) { return item + 1 }
  }

  0
}

// An item that's between an ancestor and one of its descendants is a descendant too.
proof fn nothing_is_skipped(links: Links, ancestor: Int, item: Int, between: Int) {
  require links.is_projective()
  decreases links.depths.get(item) else 0

  claim if links.is_under(item, ancestor)
      and min(item, ancestor) <= between <= max(item, ancestor) {
    links.is_under(between, ancestor)
  }

  if 0 <= item < links.heads.size and links.heads[item] is some(head) {
    nothing_is_skipped(links, ancestor, head, between)
    descent_is_transitive(links, between, head, ancestor)
  }
}

proof fn family_is_unbroken(links: Links, leader: Size, item: Int) {
  require links.is_projective(), leader < links.heads.size

  claim links.is_under(item, leader)
    == (first_under(links, leader) <= item < end_under(links, leader))

  // An item before the leader is between it and its first descendant.
  nothing_is_skipped(links, leader, first_under(links, leader), item)

  // One after the leader is between it and its last descendant.
  nothing_is_skipped(links, leader, end_under(links, leader) - 1, item)
}

spec fn closes_before(links: Links, a: Size, b: Size) -> Bool {
  end_under(links, a) < end_under(links, b)
    or (end_under(links, a) == end_under(links, b)
      and (links.depths.get(a) else 0) > (links.depths.get(b) else 0))
}

spec fn is_in_order(links: Links, led: [Size]) -> Bool {
  every b in 0..led.size {
    every a in 0..b { not closes_before(links, led[b], led[a]) }
  }
}

spec fn lists_leaders(links: Links, led: [Size], count: Int) -> Bool {
  led.size <= count
    and is_in_order(links, led)
    and are_distinct(led)
    and (every at in 0..led.size { led[at] < count and has_dependents(links, led[at]) })
    and every item in 0..count {
      if has_dependents(links, item) { is_listed(led, item) }
    }
}

// Those of the first count items that have dependents, in the order that their groups close.
spec fn closing_order(links: Links, count: Size) -> [Size] {
  opaque

  claim lists_leaders(links, result, count)

  if count == 0 { return [] }
  item = Size(count - 1)
  others = closing_order(links, item)
  if not has_dependents(links, item) { return others }
  at = others.find_where(other => closes_before(links, item, other)) else others.size
  all = others[..at] + [item] + others[at..]
  prove all[at] == item
  prove every k in 0..others.size {
    all[if k < at { k } else { k + 1 }] == others[k]
  }

  all
}

spec fn innermost_kind(spines: [Spine], leader: Size) -> Text {
  if spines.get(leader) is some(spine) and spine.kinds.first() is some(kind) { kind } else { "" }
}

spec fn family_of(links: Links, spines: [Spine], leader: Size) -> Group {
  Group {
    kind: innermost_kind(spines, leader),
    start: first_under(links, leader),
    end: end_under(links, leader),
  }
}

spec fn families_of(links: Links, spines: [Spine], led: [Size]) -> [Group] {
  led.map(leader => family_of(links, spines, leader))
}

spec fn is_written_down(links: Links, source: [Group], led: [Size]) -> Bool {
  lists_leaders(links, led, links.heads.size)
    and are_families(links, source, led)
    and every at in 0..source.size {
      source[at].start == first_under(links, led[at])
        and source[at].end == end_under(links, led[at])
    }
}

// Of two groups that share an item, the earlier one's leader is under the later one's.
proof fn earlier_is_lower(links: Links, source: [Group], led: [Size], a: Int, b: Int, item: Int) {
  require is_written_down(links, source, led), 0 <= a < b < source.size

  claim if source[a].covers(item) and source[b].covers(item) {
    links.is_under(led[a], led[b])
      and not links.is_under(led[b], led[a])
      and source[b].start <= source[a].start
      and source[a].end <= source[b].end
  }

  ancestors_are_in_line(links, item, led[a], led[b])
  descent_is_transitive(links, source[b].end - 1, led[b], led[a])
  descent_is_transitive(links, source[a].start, led[a], led[b])
}

proof fn something_depends(links: Links, item: Int, ancestor: Int) {
  decreases links.depths.get(item) else 0

  claim if links.is_under(item, ancestor) and item != ancestor { has_dependents(links, ancestor) }

  if 0 <= item < links.heads.size and links.heads[item] is some(head) {
    something_depends(links, head, ancestor)
  }
}

proof fn families_nest(links: Links, source: [Group], led: [Size]) {
  require is_written_down(links, source, led)

  claim is_tree(links.heads.size, source), are_leaders(source, led)

  prove every b in 0..source.size {
    every a in 0..b {
      (source[a].end <= source[b].start
          or (source[b].start <= source[a].start and source[a].end <= source[b].end))
        and not source[a].covers(led[b])
    }
  } by {
    earlier_is_lower(links, source, led, a, b, source[a].end - 1)
  }

  last = links.heads.size - 1

  // The root's group holds both the first item and the last.
  is_under_root(links, 0)
  is_under_root(links, last)
  something_depends(links, 0, links.root)
}

proof fn joins_its_head(links: Links, source: [Group], led: [Size], item: Int) {
  require is_written_down(links, source, led), 0 <= item < links.heads.size

  claim links.heads[item] == led.get(group_joined(source, led, item))

  joined = group_joined(source, led, item)
  if links.heads[item] is some(head) {
    prove has_dependents(links, head) and links.is_under(head, head)
    at = led.find_where(leader => leader == head) else 0
    prove at < led.size and led[at] == head and source[at].covers(item)
    if joined < at { earlier_is_lower(links, source, led, joined, at, item) }
  }
}

proof fn leads_one_at_most(led: [Size], item: Int, count: Int) {
  require are_distinct(led), 0 <= count <= led.size
  decreases count

  claim led_by(led, item, count) == if any at in 0..count { led[at] == item } { 1 } else { 0 }

  if count > 0 { leads_one_at_most(led, item, count - 1) }
}

proof fn families_are_a_source(links: Links, spines: [Spine], source: [Group], led: [Size]) {
  require links.is_projective(), are_flat(links, spines)
  require lists_leaders(links, led, links.heads.size), source == families_of(links, spines, led)

  claim are_families(links, source, led), is_source(source, led, links.heads, spines)

  prove every at in 0..source.size {
    every item in 0..links.heads.size { source[at].covers(item) == links.is_under(item, led[at]) }
  } by {
    family_is_unbroken(links, led[at], item)
  }

  families_nest(links, source, led)
  prove every item in 0..links.heads.size {
    links.heads[item] == led.get(group_joined(source, led, item))
  } by {
    joins_its_head(links, source, led, item)
  }

  prove every at in 0..led.size { led_by(led, led[at], at) == 0 } by {
    leads_one_at_most(led, led[at], at)
  }
}

// The same groups, with the kinds that their leaders' spines give them.
spec fn renamed(groups: [Group], leaders: [Size], spines: [Spine]) -> [Group] {
  opaque

  claim have_same_ranges(result, groups)
  claim every at, each in result { each.kind == innermost_kind(spines, leaders.get(at) else 0) }

  range_list(0, groups.size)
    .map(at => Group { ..groups[at], kind: innermost_kind(spines, leaders.get(at) else 0) })
}

// Any grouping is a source of the flat spines once it has their kinds, so building has to find it.
proof fn renamed_is_a_source(links: Links, spines: [Spine], groups: [Group], led: [Size]) {
  require are_flat(links, spines), is_grouping(links, groups, led)

  spec source = renamed(groups, led, spines)
  claim is_source(source, led, links.heads, spines)

  prove every at in 0..led.size {
    led_by(led, led[at], at) == 0 and led_by(led, led[at], led.size) == 1
  } by {
    counts_grow(led, led[at], at, led.size)
  }
}

pub proof fn grouping_ignores_kinds(links: Links, groups: [Group], others: [Group], led: [Size]) {
  require have_same_ranges(others, groups), is_grouping(links, groups, led)

  claim is_grouping(links, others, led)
}
