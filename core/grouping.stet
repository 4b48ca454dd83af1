// Makes groups for links that never had any. Each item that has dependents leads one flat group.

import ./building { counts_grow, is_source }
import ./faults { WrongRecord }
import ./item { Item }
import ./linking { Spine, are_heads, group_joined, led_by }
import ./links { Links, ancestors_are_in_line, descent_is_transitive, is_under_root }
import ./rules { are_leaders }
import ./tree { Group, Tree, is_tree }

part proofs/grouping

pub spec fn has_dependents(links: Links, item: Int) -> Bool {
  any at in 0..links.heads.size { links.heads[at] is some(head) and head == item }
}

// Each item that has dependents leads one group, which holds just that item and its descendants.
pub spec fn are_families(links: Links, groups: [Group], leaders: [Size]) -> Bool {
  leaders.size == groups.size
    and are_distinct(leaders)
    and (every item in 0..links.heads.size {
      has_dependents(links, item) == is_listed(leaders, item)
    })
    and every at in 0..groups.size {
      leaders[at] < links.heads.size and every item in 0..links.heads.size {
        groups[at].covers(item) == links.is_under(item, leaders[at])
      }
    }
}

spec fn is_listed(items: [Size], item: Int) -> Bool {
  any at in 0..items.size { items[at] == item }
}

spec fn are_distinct(items: [Size]) -> Bool {
  every b in 0..items.size {
    every a in 0..b { items[a] != items[b] }
  }
}

// Whether the groups and their leaders make a tree that has these links, in which an item leads one
// group if it has dependents, and otherwise none.
pub spec fn is_grouping(links: Links, groups: [Group], leaders: [Size]) -> Bool {
  is_tree(links.heads.size, groups)
    and are_leaders(groups, leaders)
    and are_heads(groups, leaders, links.heads)
    and every item in 0..links.heads.size {
      led_by(leaders, item, leaders.size) == if has_dependents(links, item) { 1 } else { 0 }
    }
}

pub spec fn have_same_ranges(a: [Group], b: [Group]) -> Bool {
  a.size == b.size
    and every at in 0..a.size { a[at].start == b[at].start and a[at].end == b[at].end }
}

// Each group has the kind that the Map gives for its leader's kind, or else that kind itself.
pub spec fn are_named(
  items: [Item],
  group_kinds: Map<Text, Text>,
  groups: [Group],
  leaders: [Size],
) -> Bool {
  leaders.size == groups.size and every at in 0..groups.size {
    leaders[at] < items.size and groups[at].kind == kind_led_by(items[leaders[at]], group_kinds)
  }
}

spec fn kind_led_by(leader: Item, group_kinds: Map<Text, Text>) -> Text {
  if group_kinds.has(leader.kind) { group_kinds[leader.kind] } else { leader.kind }
}

// Returns the groups, and the leader of each.
pub fn group(links: Links, group_kinds: Map<Text, Text>) -> (Tree, List<Size>) {
  proved require links.is_projective()

  claim never panics
  claim terminates
  claim result.0.items == links.items and are_families(links, result.0.groups, result.1)
  claim is_grouping(links, result.0.groups, result.1)
  claim are_named(links.items, group_kinds, result.0.groups, result.1)

  // These links have no other grouping, apart from its kinds.
  claim every other: List<Group> {
    every its_leaders: List<Size> {
      if is_grouping(links, other, its_leaders) {
        have_same_ranges(result.0.groups, other) and result.1 == its_leaders
      }
    }
  }

  spines = flat_spines(links, group_kinds)
  spec led = closing_order(links, links.heads.size)
  spec source = families_of(links, spines, led)
  proof families_are_a_source(links, spines, source, led)
  prove every other: List<Group> {
    every its_leaders: List<Size> {
      if is_grouping(links, other, its_leaders) {
        is_source(renamed(other, its_leaders, spines), its_leaders, links.heads, spines)
      }
    }
  } by {
    renamed_is_a_source(links, spines, other, its_leaders)
  }

  building.build(links, spines) catch _ { never }
}

// Undoes group. It fails unless grouping the result gives these ranges and leaders.
pub fn ungroup(tree: Tree, leaders: [Size]) -> Links fails WrongRecord {
  claim never panics
  claim terminates
  claim if succeeds {
    result.items == tree.items and is_grouping(result, tree.groups, leaders)
  }

  claim every source: Links {
    if is_grouping(source, tree.groups, leaders) { succeeds and result.heads == source.heads }
  }

  (links, spines) = linking.link(tree, leaders)

  // Any tree can be linked, but group only gives an item one group, and only if it has dependents.
  due = groups_due(links)
  for item, spine in spines {
    if spine.kinds.size != due[item] { fail WrongRecord {} }
  }

  links
}

// Returns how many groups each item should lead.
fn groups_due(links: Links) -> List<Size> {
  claim result.size == links.heads.size
  claim every item, count in result {
    count == if has_dependents(links, item) { 1 } else { 0 }
  }

  var due = List<Size>.filled(links.heads.size, 0)
  for at in 0..links.heads.size {
    if links.heads[at] is some(head) { due[head] = 1 }
  }

  due
}

fn flat_spines(links: Links, group_kinds: Map<Text, Text>) -> List<Spine> {
  claim are_flat(links, result)
  claim every item, spine in result {
    every kind in spine.kinds { kind == kind_led_by(links.items[item], group_kinds) }
  }

  var spines = List.filled(links.heads.size, Spine {})
  for at in 0..links.heads.size {
    head = links.heads[at] else continue
    if spines[head].kinds.is_empty() {
      kind = links.items[head].kind
      spines[head].kinds.push(group_kinds.get(kind) else kind)
    }
  }

  spines
}
