// Tells in constant time whether one item descends from another.

import ./links { Links }

part proofs/ancestry

// The items are numbered from the root down, so that an item and its descendants have a run of
// numbers, which begins with the item's own.
pub data Family { first: Size, size: Size }

// Whether the other family's item is this family's item, or descends from it. A `proved require`
// uses this, and if that called ordinary code, importers couldn't prove that lifting never panics.
pub spec fn Family.includes(self, other: Family) -> Bool { @first <= other.first < @first + @size }

pub fn Family.has(self, number: Size) -> Bool { @first <= number < @first + @size }

// Returns the family of each item.
pub fn families(links: Links) -> List<Family> {
  claim never panics
  claim terminates
  claim result.size == links.heads.size
  claim every ancestor in 0..result.size {
    every item in 0..result.size {
      result[ancestor].includes(result[item]) == links.is_under(item, ancestor)
    }
  }

  top_down = by_depth(links)

  // An item's offset is how far its number is from its head's.
  var sizes = List<Size>.filled(top_down.size, 1), offsets = List<Size>.filled(top_down.size, 0)

  // The sizes that haven't been added to a head's yet. They add up to the number of items, so no
  // size overflows.
  spec var unmerged: [Int] = sizes.map(_ => 1)
  for step, at in reverse top_down {
    invariant unmerged.sum() == top_down.size, every size in unmerged { size >= 0 }
    invariant every k in 0..step { unmerged[top_down[k]] == sizes[top_down[k]] }
    invariant every size in sizes { 1 <= size <= top_down.size }
    invariant are_placed(links, top_down[step..], sizes, offsets)

    head = links.heads[at] else continue
    prove any k in 0..step { top_down[k] == head }
    spec unmerged = unmerged.with_item_at(at, 0).with_item_at(head, sizes[head] + sizes[at])
    offsets[at] = sizes[head]
    sizes[head] += sizes[at]
  }

  var firsts = List<Size>.filled(top_down.size, 0)
  for step, at in top_down {
    invariant firsts.size == top_down.size, firsts[links.root] == 0
    invariant every item in top_down[..step] {
      firsts[item] + sizes[item] <= top_down.size
        and if links.heads[item] is some(head) { firsts[item] == firsts[head] + offsets[item] }
    }

    prove if links.heads[at] is some(head) { top_down[..step].has(head) }
    if links.heads[at] is some(head) { firsts[at] = firsts[head] + offsets[at] }
  }

  found = List.filled_by(top_down.size, at => Family { first: firsts[at], size: sizes[at] })
  prove is_numbering(links, found)
  prove every ancestor in 0..found.size {
    every item in 0..found.size {
      found[ancestor].includes(found[item]) == links.is_under(item, ancestor)
    }
  } by {
    numbers_tell_descent(links, found, item, ancestor)
  }

  found
}

// Returns each item once, with every head before its dependents.
fn by_depth(links: Links) -> List<Size> {
  claim result.size == links.heads.size
  claim every item in result { item < links.heads.size }
  claim every item in 0..links.heads.size {
    any k in 0..result.size { result[k] == item }
  }

  claim every b in 0..result.size {
    every a in 0..b {
      result[a] != result[b] and links.depths[result[a]] <= links.depths[result[b]]
    }
  }

  var items = List<Size>.filled_by(links.heads.size, at => at)
  items.sort_by_int(at => links.depths[at])
  items
}
