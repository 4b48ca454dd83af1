// Nested groups over a sequence of items.
//
// A tree is two flat lists, so nothing here recurses and no tree is too deep.

import json { Json }
import ./item { Item }

part proofs/tree

// A group of the items from start up to, but not including, end.
pub data Group is Json { kind: Text, start: Size, end: Size }

// A part of a tree, by its position in the tree's items or in its groups.
pub type Node = item(Size) | group(Size)

// The groups are listed in the order that they close, so each comes after all that it holds.
pub type Tree { pub readonly items: List<Item>, pub readonly groups: List<Group> }
  claim is_tree(@items.size, @groups)

Tree is Equal

// A number is a position in the list of groups.
pub type TreeError = no_items | bad_range(Size) | out_of_order(Size) | overlap(Size, Size) | no_root

TreeError is Shown {
  fn text(self) -> Text {
    match self {
      :no_items => "a tree needs at least one item"
      :bad_range(group) => "group {group} is empty, or goes past the last item"
      :out_of_order(group) => "group {group} is listed after a group that closes later"
      :overlap(first, second) => "groups {first} and {second} overlap, but neither holds the other"
      :no_root => "no group holds all of the items"
    }
  }
}

// Whether what the error says is true of these groups, over this many items.
spec fn TreeError.describes(self, size: Int, groups: [Group]) -> Bool {
  match self {
    :no_items => size == 0
    :bad_range(at) => at < groups.size and not groups[at].start < groups[at].end <= size
    :out_of_order(at) => at < groups.size and any a in 0..at { groups[a].closes_after(groups[at]) }
    :overlap(a, b) =>
      a < b < groups.size and groups[a].start < groups[b].start < groups[a].end < groups[b].end
    :no_root => size > 1 and every group in groups { group.start > 0 or group.end < size }
  }
}

// Of two groups that end together, the outer one closes later.
spec fn Group.closes_after(self, other: Group) -> Bool {
  @end > other.end or (@end == other.end and @start < other.start)
}

// Each group is an unbroken run of items, and is either after each earlier group or around it. The
// last one holds everything, unless the tree is just one item.
pub spec fn is_tree(size: Int, groups: [Group]) -> Bool {
  (every group in groups { group.start < group.end <= size })
    and are_nested(groups)
    and if groups.last() is some(root) { root.start == 0 and root.end == size } else { size == 1 }
}

pub spec fn are_nested(groups: [Group]) -> Bool {
  every b in 0..groups.size {
    every a in 0..b {
      groups[a].end <= groups[b].start
        or (groups[b].start <= groups[a].start and groups[a].end <= groups[b].end)
    }
  }
}

// Makes a tree from groups that are listed in the order that they close. Of two groups with the
// same items, the earlier is the inner one.
pub fn Tree.new(take items: List<Item>, take groups: List<Group>) -> Tree fails TreeError {
  claim never panics
  claim terminates
  claim succeeds == is_tree((old items).size, old groups)
  claim if succeeds { result.items == old items and result.groups == old groups }
  claim if fails TreeError(error) { error.describes((old items).size, old groups) }

  if items.is_empty() { fail :no_items }
  check_nesting(items.size, groups)
  has_root = match groups.last() {
    some(last) => last.start == 0 and last.end == items.size
    none => items.size == 1
  }

  if not has_root { fail :no_root }
  Tree { items, groups }
}

fn check_nesting(size: Size, groups: [Group]) fails TreeError {
  claim succeeds
    == ((every group in groups { group.start < group.end <= size }) and are_nested(groups))
  claim if fails TreeError(error) { error.describes(size, groups) }

  // The groups so far that no other one holds, from left to right.
  var outermost = List<Size>()
  for at, group in groups {
    invariant hides_the_rest(groups, outermost, at, none)

    if not group.start < group.end <= size { fail :bad_range(at) }
    if at > 0 and group.end < groups[at - 1].end { fail :out_of_order(at) }
    while outermost.last() is some(earlier) and groups[earlier].end > group.start {
      if groups[earlier].start < group.start {
        fail if groups[earlier].end == group.end {
          :out_of_order(at)
        } else {
          :overlap(earlier, at)
        }
      }

      _ = outermost.pop()
    }

    outermost.push(at)
  }
}

// Makes a tree of one item.
pub fn Tree.item(take kind: Text, take text: Text) -> Tree {
  claim terminates
  claim result.items.size == 1 and result.groups.is_empty()
  claim result.items[0].kind == old kind and result.items[0].text == old text

  Tree { items: [Item { kind, text }], groups: [] }
}

pub spec fn item_count(trees: [Tree]) -> Int { trees.sum(tree => tree.items.size) }
pub spec fn group_count(trees: [Tree]) -> Int { trees.sum(tree => tree.groups.size) }

// Whether the list has these groups from a position on, each moved right by this many items.
pub spec fn has_moved(all: [Group], from: Int, groups: [Group], distance: Int) -> Bool {
  0 <= from and from + groups.size <= all.size and every at in 0..groups.size {
    all[from + at].kind == groups[at].kind
      and all[from + at].start == groups[at].start + distance
      and all[from + at].end == groups[at].end + distance
  }
}

// Puts a group around some trees, and fails if there are none. This goes through all that they
// hold, so Tree.new is the faster way to make a tree that's thousands of groups deep.
pub fn Tree.group(take kind: Text, children: [Tree]) -> Tree fails TreeError {
  claim never panics
  claim terminates
  claim if children.is_empty() { fails TreeError.no_items } else { succeeds }
  claim if succeeds { result.items == children.flat_map(child => child.items) }

  // Each child keeps its groups, around the same items as before.
  claim if succeeds {
    every at, child in children {
      has_moved(
        result.groups,
        group_count(children[..at]),
        child.groups,
        item_count(children[..at]),
      )
    }
  }

  // The only other group is the new one, which is around all the rest.
  claim if succeeds {
    result.groups.size == group_count(children) + 1
      and result.groups.last() is some(root)
      and root.kind == old kind
      and root.start == 0
      and root.end == result.items.size
  }

  var items = List<Item>(), groups = List<Group>()
  for done, child in children {
    // The children so far have been laid side by side.
    invariant items == children[..done].flat_map(each => each.items)
    invariant items.size == item_count(children[..done]),
      groups.size == group_count(children[..done])
    invariant are_nested(groups), every each in groups { each.start < each.end <= items.size }

    // Each child so far has its groups here, moved past the items of the children before it.
    invariant every at in 0..done {
      has_moved(
        groups,
        group_count(children[..at]),
        children[at].groups,
        item_count(children[..at]),
      )
    }

    spec before = groups
    for moved, inner in child.groups {
      invariant groups.size == before.size + moved
      invariant every at in 0..before.size { groups[at] == before[at] }

      // The child's groups so far have been moved past the earlier children's items.
      invariant every at in before.size..groups.size {
        groups[at].kind == child.groups[at - before.size].kind
          and groups[at].start == child.groups[at - before.size].start + items.size
          and groups[at].end == child.groups[at - before.size].end + items.size
      }

      groups.push(Group { ..inner, start: inner.start + items.size, end: inner.end + items.size })
    }

    items.extend(child.items)
  }

  groups.push(Group { kind, start: 0, end: items.size })
  Tree.new(items, groups)
}

// Returns the part that holds all the others.
pub fn Tree.root(self) -> Node {
  claim terminates
  claim match result {
    :item(at) => at == 0 and @items.size == 1 and @groups.is_empty()
    :group(at) =>
      at == @groups.size - 1 and @groups[at].start == 0 and @groups[at].end == @items.size
  }

  if @groups.is_empty() { :item(0) } else { :group(@groups.size - 1) }
}

pub fn Tree.kind(self, node: Node) -> Str {
  require match node {
    :item(at) => at < @items.size
    :group(at) => at < @groups.size
  }

  claim never panics
  claim terminates
  claim if node is :item(at) { result == @items[at].kind }
  claim if node is :group(at) { result == @groups[at].kind }

  match node {
    :item(at) => @items[at].kind
    :group(at) => @groups[at].kind
  }
}

pub spec fn Group.covers(self, item: Int) -> Bool { @start <= item < @end }

// Whether the node is in this group, and in no other group that's inside it.
pub spec fn Tree.is_child(self, group: Int, node: Node) -> Bool {
  0 <= group < @groups.size and match node {
    :item(at) => @groups[group].covers(at) and every a in 0..group { not @groups[a].covers(at) }
    :group(at) => at < group
      and @groups[group].start <= @groups[at].start
      and every a in at + 1..group { @groups[at].end <= @groups[a].start }
  }
}

pub spec fn Tree.start_of(self, node: Node) -> Int {
  match node {
    :item(at) => at
    :group(at) => @groups.get(at)?.start else 0
  }
}

// Returns what a group holds directly, from left to right.
pub fn Tree.children(self, group: Size) -> List<Node> {
  require group < @groups.size

  claim terminates
  claim every child in result { @is_child(group, child) }
  claim every node: Node {
    if @is_child(group, node) { result.has(node) }
  }

  claim every k in 1..result.size { @start_of(result[k - 1]) < @start_of(result[k]) }

  var children = List<Node>(), end = @groups[group].end
  while end > @groups[group].start {
    decreases end
    invariant every a in 0..group { @groups[a].end <= end or end <= @groups[a].start }
    invariant every child in children { @is_child(group, child) and end <= @start_of(child) }
    invariant every node: Node {
      if @is_child(group, node) and end <= @start_of(node) { children.has(node) }
    }

    invariant every k in 1..children.size { @start_of(children[k - 1]) > @start_of(children[k]) }

    // The child that ends here is the last earlier group that does, or else an item.
    closed = @groups[..group].partition_point(earlier => earlier.end <= end)
    if closed > 0 and @groups[closed - 1].end == end {
      children.push(:group(closed - 1))
      end = @groups[closed - 1].start
    } else {
      end -= 1
      children.push(:item(end))
    }
  }

  children.reverse()
  children
}

// Shows a tree as in "(NP (D the) (N dog))". That's for people to read, so nothing is escaped.
pub Tree is Shown {
  fn text(self) -> Text {
    claim terminates

    var opening = List.filled(@items.size, List<Size>()), closing = List.filled(@items.size, 0)
    for at, group in reverse @groups {
      invariant every here in opening {
        every each in here { each < @groups.size }
      }

      opening[group.start].push(at)
      closing[group.end - 1] += 1
    }

    var text = ""
    for at, item in @items {
      if at > 0 { text.add(" ") }
      for group in opening[at] { text.add("({@groups[group].kind} ") }
      text.add("({item.kind} {item.text})")
      text.add(")".repeat(closing[at]))
    }

    text
  }
}
