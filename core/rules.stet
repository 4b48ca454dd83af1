// Head rules, which say which child leads each kind of group.

import json { Json }
import ./tree { Group, Node, Tree }

// A way to pick a child. first_of and last_of pick the first or the last child that has any of the
// given kinds, so to prefer one kind to another, use a pick for each.
pub type Pick = first | last | first_of(List<Text>) | last_of(List<Text>)

// The picks for a group's kind are tried in order, and then the fallback's, until one finds a
// child. An only child leads its group, whatever the rules say.
pub data Rules is Json { by_kind: Map<Text, List<Pick>> = Map(), fallback: List<Pick> = [] }

// The rules picked none of the children of the group at this position in the tree's groups.
pub data NoLeader { group: Size, kind: Text }

NoLeader is Shown {
  fn text(self) -> Text {
    "no head rule picks a child of group {@group}, whose kind is {@kind}"
  }
}

spec fn Pick.accepts(self, kind: Text) -> Bool {
  match self {
    :first | :last => true
    :first_of(wanted) | :last_of(wanted) => wanted.has(kind)
  }
}

// Whether the child at this position is the first one that the pick accepts, from the pick's side.
spec fn Pick.finds(self, kinds: [Text], child: Int) -> Bool {
  0 <= child < kinds.size and @accepts(kinds[child]) and every other in 0..kinds.size {
    if @accepts(kinds[other]) {
      if self is :first | :first_of(_) { child <= other } else { other <= child }
    }
  }
}

spec fn find_nothing(picks: [Pick], kinds: [Text]) -> Bool {
  every pick in picks {
    every kind in kinds { not pick.accepts(kind) }
  }
}

// Whether the earliest of the picks that finds any child finds this one.
spec fn lead_to(picks: [Pick], kinds: [Text], child: Int) -> Bool {
  any at in 0..picks.size {
    picks[at].finds(kinds, child) and find_nothing(picks[..at], kinds)
  }
}

fn Pick.find(self, kinds: [Text]) -> Size? {
  claim if result is some(child) {
    @finds(kinds, child)
  } else {
    every kind in kinds { not @accepts(kind) }
  }

  if kinds.is_empty() { return none }
  match self {
    :first => 0
    :last => kinds.size - 1
    :first_of(wanted) => try kinds.find_where(kind => wanted.has(kind))
    :last_of(wanted) => try kinds.find_last_where(kind => wanted.has(kind))
  }
}

fn try_picks(picks: [Pick], kinds: [Text]) -> Size? {
  claim if result is some(child) {
    lead_to(picks, kinds, child)
  } else {
    find_nothing(picks, kinds)
  }

  for pick in picks {
    if pick.find(kinds) is some(child) { return child }
  }

  none
}

// Says which child leads a group of this kind whose children have these kinds.
pub fn Rules.choose(self, kind: Str, children: [Text]) -> Size? {
  spec own = @by_kind.get(kind) else []

  claim terminates
  claim if children.size == 1 {
    result == 0
  } else if result is some(child) {
    lead_to(own, children, child)
      or (find_nothing(own, children) and lead_to(@fallback, children, child))
  } else {
    find_nothing(own, children) and find_nothing(@fallback, children)
  }

  if children.size == 1 { return 0 }
  if @by_kind.get(kind) is some(picks) and try_picks(picks, children) is some(child) {
    return child
  }

  try_picks(@fallback, children)
}

pub fn Rules.leading_child(self, tree: Tree, group: Size) -> Node? {
  require group < tree.groups.size

  spec all = tree.children(group)

  claim terminates
  claim if result is some(child) { tree.is_child(group, child) }

  // It's the child that choose picks by the group's kind and its children's.
  claim every given: List<Text> {
    if given.size == all.size and every k in 0..all.size { given[k] == tree.kind(all[k]) } {
      match @choose(tree.groups[group].kind, given) {
        some(k) => result == all[k]
        none => result is none
      }
    }
  }

  children = tree.children(group)
  kinds: List<Text> = children.map(child => copy tree.kind(child))
  children[try @choose(tree.groups[group].kind, kinds)]
}

// Returns the position of each group's leader, which is the item that its leading children lead
// down to.
pub fn Rules.leaders(self, tree: Tree) -> List<Size> fails NoLeader {
  claim terminates
  claim if succeeds { are_leaders(tree.groups, result) }
  claim if succeeds {
    every at in 0..tree.groups.size {
      @leading_child(tree, at) is some(child) and result[at] == leader_of(child, result)
    }
  }

  claim if fails NoLeader { group, kind } {
    group < tree.groups.size
      and @leading_child(tree, group) is none
      and kind == tree.groups[group].kind
  }

  var leaders = List<Size>()
  for at, group in tree.groups {
    child = @leading_child(tree, at) else fail NoLeader { group: at, kind: group.kind }
    leaders.push(leader_of(child, leaders))
  }

  leaders
}

// An item leads itself, and a group is led by the item that's listed for it.
pub fn leader_of(node: Node, leaders: [Size]) -> Size {
  require if node is :group(at) { at < leaders.size }

  claim if node is :item(at) { result == at }
  claim if node is :group(at) { result == leaders[at] }

  match node {
    :item(at) => at
    :group(at) => leaders[at]
  }
}

// Whether an item leads each of the first count groups that it's in, so that they give it no head.
pub spec fn is_free(groups: [Group], leaders: [Size], item: Int, count: Int) -> Bool {
  0 <= count <= groups.size and count <= leaders.size and every a in 0..count {
    if groups[a].covers(item) { leaders[a] == item }
  }
}

// Each group's leader is one of its items, and leads each smaller group that it's in.
pub spec fn are_leaders(groups: [Group], leaders: [Size]) -> Bool {
  leaders.size == groups.size and every at in 0..groups.size {
    groups[at].covers(leaders[at]) and is_free(groups, leaders, leaders[at], at)
  }
}
