// Turns groups into links, given the leader of each group.

import json { Json }
import ./faults { WrongRecord }
import ./links { Links, is_ranked }
import ./rules { are_leaders, is_free }
import ./tree { Group, Tree }

part proofs/linking

// What the links leave out about one item. kinds has the kinds of the groups that it leads, from
// the innermost out. level says which of its head's groups it joins, as a position in the head's
// kinds. The root's level is 0.
pub data Spine is Json { kinds: List<Text> = [], level: Size = 0 }

// The smallest group that holds an item but isn't led by it, or groups.size if there's none.
pub spec fn group_joined(groups: [Group], leaders: [Size], item: Int) -> Int {
  opaque

  claim 0 <= result <= groups.size
  claim if leaders.size == groups.size {
    is_free(groups, leaders, item, result)
      and (result == groups.size or (groups[result].covers(item) and leaders[result] != item))
  }

  for at, group in groups {
    if group.covers(item) and leaders.get(at) != item { return at }
  }

  groups.size
}

// How many of the first count groups an item leads.
pub spec fn led_by(leaders: [Size], item: Int, count: Int) -> Int {
  opaque

  claim result >= 0

  if not 0 < count <= leaders.size { return 0 }
  led_by(leaders, item, count - 1) + if leaders[count - 1] == item { 1 } else { 0 }
}

// An item's head is the leader of the group that it joins.
pub spec fn are_heads(groups: [Group], leaders: [Size], heads: [Size?]) -> Bool {
  leaders.size == groups.size and every item in 0..heads.size {
    heads[item] == leaders.get(group_joined(groups, leaders, item))
  }
}

// Each item of a group is its leader, or descends from it.
pub spec fn are_under_leaders(groups: [Group], leaders: [Size], links: Links) -> Bool {
  leaders.size == groups.size and every at in 0..groups.size {
    every item in groups[at].start..groups[at].end { links.is_under(item, leaders[at]) }
  }
}

pub spec fn level_of(groups: [Group], leaders: [Size], item: Int) -> Int {
  joined = group_joined(groups, leaders, item)
  if joined < leaders.size { led_by(leaders, leaders[joined], joined) } else { 0 }
}

// An item's spine has the kind of each group that it leads, and the level of the one that it joins.
pub spec fn are_spines(groups: [Group], leaders: [Size], spines: [Spine]) -> Bool {
  has_kinds(groups, leaders, spines, groups.size)
    and every item in 0..spines.size { spines[item].level == level_of(groups, leaders, item) }
}

spec fn has_kinds(groups: [Group], leaders: [Size], spines: [Spine], count: Int) -> Bool {
  0 <= count <= groups.size
    and leaders.size == groups.size
    and (every item in 0..spines.size { spines[item].kinds.size == led_by(leaders, item, count) })
    and every at in 0..count {
      leaders[at] < spines.size
        and 0 <= led_by(leaders, leaders[at], at) < spines[leaders[at]].kinds.size
        and spines[leaders[at]].kinds[led_by(leaders, leaders[at], at)] == groups[at].kind
    }
}

// Links the leader of each child to the leader of its group. It fails unless each group's leader
// is the leader of one of its children.
pub fn link(tree: Tree, leaders: [Size]) -> (Links, List<Spine>) fails WrongRecord {
  claim succeeds == are_leaders(tree.groups, leaders)
  claim if succeeds {
    result.0.items == tree.items and result.1.size == tree.items.size
  }

  claim if succeeds { are_heads(tree.groups, leaders, result.0.heads) }
  claim if succeeds { are_spines(tree.groups, leaders, result.1) }

  if leaders.size != tree.groups.size { fail WrongRecord {} }

  var heads = List<Size?>.filled(tree.items.size, none)
  var spines = List.filled(tree.items.size, Spine {})

  // The items before reached that have no head yet, from left to right.
  var unlinked = List<Size>(), reached: Size = 0
  for at, group in tree.groups {
    invariant reached == if at == 0 { 0 } else { tree.groups[at - 1].end }
    invariant every a in 0..at {
      tree.groups[a].covers(leaders[a]) and is_free(tree.groups, leaders, leaders[a], a)
    }

    invariant has_kinds(tree.groups, leaders, spines, at)
    invariant is_linked_below(tree.groups, leaders, heads, spines, at, heads.size)
    invariant is_ascending(unlinked)
    invariant every item in unlinked { item < reached and heads[item] is none }
    invariant every item in 0..reached { heads[item] is not none or unlinked.has(item) }

    leader = leaders[at]
    if not group.start <= leader < group.end or heads[leader] is not none { fail WrongRecord {} }

    while reached < group.end {
      invariant reached <= group.end, is_ascending(unlinked)
      invariant every item in unlinked { item < reached and heads[item] is none }

      unlinked.push(reached)
      reached += 1
    }

    spec var done_from: Int = group.end
    while unlinked.last() is some(child) and child >= group.start {
      invariant group.start <= done_from <= group.end
      invariant is_linked_below(tree.groups, leaders, heads, spines, at, done_from)
      invariant every item in unlinked { item < done_from and heads[item] is none }
      invariant every item in 0..done_from { heads[item] is not none or unlinked.has(item) }

      _ = unlinked.pop()
      spec done_from = child
      if child != leader {
        heads[child] = leader
        spines[child].level = spines[leader].kinds.size
      }
    }

    unlinked.push(leader)
    spines[leader].kinds.push(group.kind)
  }

  spec ranks = List<Size>.filled_by(
    heads.size,
    item => Size(tree.groups.size - group_joined(tree.groups, leaders, item)),
  )
  prove is_ranked(heads, ranks)
  links = Links.new(tree.items, heads) catch _ { never }
  (links, spines)
}
