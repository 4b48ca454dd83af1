// Trees of direct links between the items of a sequence.

import ./item { Item }

part proofs/links

// heads has each item's head, or none for the root. depths says how many links lead from each item
// up to the root.
pub type Links {
  pub readonly items: List<Item>,
  pub readonly heads: List<Size?>,
  pub readonly root: Size,
  pub readonly depths: List<Size>,
}
  claim @heads.size == @items.size, @depths.size == @items.size, @root < @items.size
  // Each item has a head, except the root.
  claim every at, head in @heads { (head is none) == (at == @root) }
  // A head is one step nearer to the root, so following heads always leads there.
  claim are_depths(@heads, @depths)

Links is Equal

// A number is an item's position.
pub type LinksError =
  | wrong_count
  | no_root
  | two_roots(Size, Size)
  | unknown_head(Size)
  | cycle(Size)

LinksError is Shown {
  fn text(self) -> Text {
    match self {
      :wrong_count => "the list of heads isn't as long as the list of items"
      :no_root => "there's no root, which is an item without a head"
      :two_roots(first, second) => "neither item {first} nor item {second} has a head"
      :unknown_head(item) => "the head of item {item} isn't one of the items"
      :cycle(item) => "following heads from item {item} leads back to it"
    }
  }
}

// Whether what the error says is true of these heads.
spec fn LinksError.describes(self, item_count: Int, heads: [Size?]) -> Bool {
  match self {
    :wrong_count => heads.size != item_count
    :no_root => every head in heads { head is not none }
    :two_roots(first, second) =>
      first < second < heads.size and heads[first] is none and heads[second] is none
    :unknown_head(item) => item < heads.size and heads[item] is some(head) and head >= heads.size
    :cycle(item) => any path: List<Size> { leads_back(heads, path, item) }
  }
}

// Whether the path follows heads through the item, and the head of its last step is that item.
spec fn leads_back(heads: [Size?], path: [Size], item: Size) -> Bool {
  (every at in path { at < heads.size })
    and (every k in 1..path.size { heads[path[k - 1]] == path[k] })
    and path.has(item)
    and heads[path[path.size - 1]] == item
}

pub spec fn are_depths(heads: [Size?], depths: [Size]) -> Bool {
  depths.size == heads.size and every at in 0..heads.size {
    match heads[at] {
      some(head) => head < heads.size and depths[at] == depths[head] + 1
      none => depths[at] == 0
    }
  }
}

pub spec fn has_one_root(heads: [Size?]) -> Bool {
  (any at in 0..heads.size { heads[at] is none }) and every b in 0..heads.size {
    every a in 0..b { heads[a] is not none or heads[b] is not none }
  }
}

// Each head is an item that ranks lower than its dependents, which rules out a cycle.
pub spec fn is_ranked(heads: [Size?], ranks: [Size]) -> Bool {
  ranks.size == heads.size and every at in 0..heads.size {
    if heads[at] is some(head) { head < heads.size and ranks[head] < ranks[at] }
  }
}

// Links each item to the item at the position that heads gives for it. The links may cross.
pub fn Links.new(take items: List<Item>, take heads: List<Size?>) -> Links fails LinksError {
  claim never panics
  claim terminates
  claim if succeeds { result.items == old items and result.heads == old heads }
  claim if fails LinksError(error) { error.describes((old items).size, old heads) }

  // Every tree is accepted.
  claim every ranks: List<Size> {
    if (old heads).size == (old items).size
        and has_one_root(old heads)
        and is_ranked(old heads, ranks) {
      succeeds
    }
  }

  if heads.size != items.size { fail :wrong_count }
  root = find_root(heads)
  depths = find_depths(heads)
  Links { items, heads, root, depths }
}

fn find_root(heads: [Size?]) -> Size fails LinksError {
  claim succeeds == has_one_root(heads)
  claim if fails LinksError(error) { error.describes(heads.size, heads) }
  claim if succeeds {
    result < heads.size and every at, head in heads { (head is none) == (at == result) }
  }

  first = heads.find_where(head => head is none) else fail :no_root
  for at in first + 1..heads.size {
    if heads[at] is none { fail :two_roots(first, at) }
  }

  first
}

fn find_depths(heads: [Size?]) -> List<Size> fails LinksError {
  claim never panics
  claim if succeeds { are_depths(heads, result) }
  claim if fails LinksError(error) { error.describes(heads.size, heads) }
  claim every ranks: List<Size> {
    if is_ranked(heads, ranks) { succeeds }
  }

  var depths = List<Size>.filled(heads.size, 0), visits = List.filled(heads.size, Visit.not_yet)
  var path = List<Size>()
  for first in 0..heads.size {
    invariant every x in 0..first { visits[x] == :measured }
    invariant is_climbing(heads, depths, visits, path)

    // Climb to the root or to an item that has been measured, and measure on the way back down.
    var next: Size? = first
    while next is some(at) and visits[at] != :measured {
      decreases visits.count(visit => visit == :not_yet)
      invariant if next is some(x) { x < heads.size }
      invariant is_climbing(heads, depths, visits, path)
      invariant if path.last() is some(last) {
        next == heads[last] and path[0] == first
      } else {
        next == first
      }

      invariant every ranks: List<Size> {
        if is_ranked(heads, ranks) and next is some(x) {
          every y in path { ranks[x] < ranks[y] }
        }
      }

      prove if visits[at] == :on_path { leads_back(heads, path, at) }
      if visits[at] == :on_path { fail :cycle(at) }
      visits[at] = :on_path
      path.push(at)
      next = heads[at]
      if next is some(head) and head >= heads.size { fail :unknown_head(at) }
    }

    while path.pop() is some(at) {
      invariant every x in 0..first { visits[x] == :measured }
      invariant visits[first] == :measured or (path.size > 0 and path[0] == first)
      invariant is_climbing(heads, depths, visits, path)
      invariant if path.last() is some(last) and heads[last] is some(head) {
        head < heads.size and visits[head] == :measured
      }

      if heads[at] is some(head) { depths[at] = depths[head] + 1 }
      visits[at] = :measured
    }
  }

  depths
}

type Visit = not_yet | on_path | measured

// Whether the item is the ancestor, or descends from it.
pub spec fn Links.is_under(self, item: Int, ancestor: Int) -> Bool {
  decreases @depths.get(item) else 0
  claim if result {
    0 <= item < @heads.size
      and 0 <= ancestor < @heads.size
      and (item == ancestor or @depths[ancestor] < @depths[item])
  }

  0 <= item < @heads.size
    and (item == ancestor or (@heads[item] is some(head) and @is_under(head, ancestor)))
}

// Whether the item descends from the ancestor, and so does each item between them.
pub spec fn Links.reaches(self, ancestor: Int, item: Int) -> Bool {
  item != ancestor
    and @is_under(item, ancestor)
    and every between in min(item, ancestor)..=max(item, ancestor) { @is_under(between, ancestor) }
}

// Whether no link skips over an outsider.
pub spec fn Links.is_projective(self) -> Bool {
  every item in 0..@heads.size {
    if @heads[item] is some(head) { @reaches(head, item) }
  }
}

// The list has just those of the first count items that have this head, from left to right.
spec fn are_dependents(heads: [Size?], head: Int, listed: [Size], count: Int) -> Bool {
  count <= heads.size
    and (every item in listed { item < count and heads[item] == head })
    and (every item in 0..count { heads[item] != head or listed.has(item) })
    and every k in 1..listed.size { listed[k - 1] < listed[k] }
}

// Returns the dependents of each item, from left to right.
pub fn Links.dependents(self) -> List<List<Size>> {
  claim terminates
  claim result.size == @heads.size
  claim every head, listed in result { are_dependents(@heads, head, listed, @heads.size) }

  var dependents = List.filled(@heads.size, List<Size>())
  for at in 0..@heads.size {
    if @heads[at] is some(head) { dependents[head].push(at) }
  }

  dependents
}
