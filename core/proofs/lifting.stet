// Why the two scans find the nearest ancestor that reaches each item, and why that's enough.

part of lifting

spec fn is_nesting(families: [Family]) -> Bool {
  every a in 0..families.size {
    families[a].includes(families[a]) and every b in 0..families.size {
      every c in 0..families.size {
        if families[a].includes(families[b]) and families[b].includes(families[c]) {
          families[a].includes(families[c])
        }
      }
    }
  }
}

// Whether the family at this position includes each one from an earlier position up to itself.
spec fn spans(families: [Family], at: Int, from: Int) -> Bool {
  0 <= from <= at < families.size
    and every item in from..=at { families[at].includes(families[item]) }
}

// What was found is the first position after the item, and before the limit, that spans it.
spec fn is_first_reacher(families: [Family], item: Int, found: Size?, limit: Int) -> Bool {
  match found {
    none => every at in item + 1..limit { not spans(families, at, item) }
    some(first) => item < first < limit
      and spans(families, first, item)
      and every at in item + 1..first { not spans(families, at, item) }
  }
}

// The items before the limit for which nothing was found are waiting, and each spans those since
// the one before it.
spec fn is_waiting(families: [Family], found: [Size?], waiting: [Size], limit: Int) -> Bool {
  0 <= limit <= found.size
    and limit == (if waiting.last() is some(last) { last + 1 } else { 0 })
    and (every item in waiting { item < limit and found[item] is none })
    and (every b in 0..waiting.size {
      every a in 0..b { waiting[a] < waiting[b] }
    })
    and (every k in 0..waiting.size {
      spans(families, waiting[k], if k == 0 { 0 } else { waiting[k - 1] + 1 })
    })
    and every item in 0..limit {
      found[item] is not none or any k in 0..waiting.size { waiting[k] == item }
    }
}

spec fn tell_descent(links: Links, families: [Family]) -> Bool {
  families.size == links.heads.size and every ancestor in 0..families.size {
    every item in 0..families.size {
      families[ancestor].includes(families[item]) == links.is_under(item, ancestor)
    }
  }
}

proof fn families_are_transitive(links: Links, families: [Family]) {
  require tell_descent(links, families)

  claim is_nesting(families), is_nesting(families.reversed())

  prove every a in 0..families.size {
    every b in 0..families.size {
      every c in 0..families.size {
        if families[a].includes(families[b]) and families[b].includes(families[c]) {
          families[a].includes(families[c])
        }
      }
    }
  } by {
    descent_is_transitive(links, c, b, a)
  }
}

// The nearest ancestor that reaches an item is the first one on its left or on its right.
proof fn nearest_is_beside(
  links: Links,
  families: [Family],
  item: Int,
  mirrored: Size?,
  right: Size?,
) {
  spec last = families.size - 1

  require tell_descent(links, families), 0 <= item < families.size
  require is_first_reacher(families, item, right, families.size)
  require is_first_reacher(families.reversed(), families.size - 1 - item, mirrored, families.size)

  claim if mirrored is some(far) { links.reaches(last - far, item) }
  claim if right is some(near) { links.reaches(near, item) }
  claim item == links.root or mirrored is not none or right is not none
  claim every other in 0..families.size {
    if links.reaches(other, item) {
      (mirrored is some(far) and links.is_under(last - far, other))
        or (right is some(near) and links.is_under(near, other))
    }
  }

  claim if mirrored is some(far) and right is some(near) {
    every other in 0..families.size {
      if links.reaches(other, item) {
        links.is_under(
          if links.depths[last - far] > links.depths[near] { last - far } else { near },
          other,
        )
      }
    }
  }

  prove every other in 0..families.size {
    (if item < other { links.reaches(other, item) == spans(families, other, item) })
      and if other < item {
        links.reaches(other, item) == spans(families.reversed(), last - other, last - item)
      }
  }

  prove every other in 0..families.size { links.is_under(other, links.root) } by {
    is_under_root(links, other)
  }
}

// An item stays under each ancestor that reaches it.
proof fn reached_items_stay(links: Links, lifted: Links, ancestor: Int, item: Int) {
  require are_lifted(links, lifted.heads), links.reaches(ancestor, item)
  decreases links.depths[item]

  claim lifted.is_under(item, ancestor)

  if lifted.heads[item] is some(head) and head != ancestor {
    prove every between in min(head, ancestor)..=max(head, ancestor) {
      links.is_under(between, ancestor)
    } by {
      descent_is_transitive(links, between, head, ancestor)
    }

    reached_items_stay(links, lifted, ancestor, head)
  }
}

proof fn lifted_is_projective(links: Links, lifted: Links) {
  require are_lifted(links, lifted.heads)

  claim lifted.is_projective()

  prove every item in 0..lifted.heads.size {
    if lifted.heads[item] is some(head) { lifted.reaches(head, item) }
  } by {
    head = lifted.heads[item] else 0
    prove every between in min(item, head)..=max(item, head) {
      if item != links.root { lifted.is_under(between, head) }
    } by {
      if between != head { reached_items_stay(links, lifted, head, between) }
    }
  }
}

pub proof fn lifting_ignores_items(a: Links, b: Links, heads: [Size?]) {
  require a.heads == b.heads, are_lifted(a, heads)

  claim are_lifted(b, heads)

  prove every item in 0..a.heads.size {
    every other in 0..a.heads.size { a.is_under(item, other) == b.is_under(item, other) }
  }
}

// Two lists of the same changes agree in their first count places.
proof fn changes_are_unique(before: [Size?], after: [Size?], a: [Lift], b: [Lift], count: Int) {
  require are_changes(before, after, a), are_changes(before, after, b), 0 <= count <= a.size
  decreases count

  claim count <= b.size and every k in 0..count { a[k] == b[k] }

  if count > 0 { changes_are_unique(before, after, a, b, count - 1) }
}
