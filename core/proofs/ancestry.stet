// Why comparing two families' numbers tells whether one item descends from another.

part of ancestry

// Each of these items has its own part of its head's numbers.
spec fn are_placed(links: Links, items: [Size], sizes: [Size], offsets: [Size]) -> Bool {
  sizes.size == links.heads.size
    and offsets.size == links.heads.size
    and (every item in items { item < links.heads.size })
    and every a in items {
      if links.heads[a] is some(head) {
        1 <= offsets[a] and offsets[a] + sizes[a] <= sizes[head] and every b in items {
          if a != b and links.heads[b] == head {
            offsets[a] + sizes[a] <= offsets[b] or offsets[b] + sizes[b] <= offsets[a]
          }
        }
      }
    }
}

spec fn are_apart(a: Family, b: Family) -> Bool {
  a.first + a.size <= b.first or b.first + b.size <= a.first
}

spec fn is_inside(inner: Family, outer: Family) -> Bool {
  outer.first < inner.first and inner.first + inner.size <= outer.first + outer.size
}

// Each family is inside its head's, and apart from its siblings'.
spec fn is_numbering(links: Links, found: [Family]) -> Bool {
  found.size == links.heads.size and every a in 0..found.size {
    1 <= found[a].size
      and found[a].first + found[a].size <= found.size
      and if links.heads[a] is some(head) {
        is_inside(found[a], found[head]) and every b in 0..found.size {
          if a != b and links.heads[b] == head { are_apart(found[a], found[b]) }
        }
      }
  }
}

proof fn descendants_are_inside(links: Links, found: [Family], item: Int, ancestor: Int) {
  require is_numbering(links, found), 0 <= item < found.size
  decreases links.depths[item]

  claim if links.is_under(item, ancestor) and item != ancestor {
    is_inside(found[item], found[ancestor])
  }

  if links.heads[item] is some(head) { descendants_are_inside(links, found, head, ancestor) }
}

proof fn others_are_apart(links: Links, found: [Family], a: Int, b: Int) {
  require is_numbering(links, found), 0 <= a < found.size, 0 <= b < found.size
  decreases links.depths[a] + links.depths[b]

  claim links.is_under(a, b) or links.is_under(b, a) or are_apart(found[a], found[b])

  if links.heads[a] is some(head) { others_are_apart(links, found, head, b) }
  if links.heads[b] is some(head) { others_are_apart(links, found, a, head) }
}

proof fn numbers_tell_descent(links: Links, found: [Family], item: Int, ancestor: Int) {
  require is_numbering(links, found), 0 <= item < found.size, 0 <= ancestor < found.size

  claim found[ancestor].includes(found[item]) == links.is_under(item, ancestor)

  descendants_are_inside(links, found, item, ancestor)
  others_are_apart(links, found, item, ancestor)
}
