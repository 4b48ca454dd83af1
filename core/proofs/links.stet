// What find_depths knows as it climbs, and facts about descent that other modules' proofs use.

part of links

// The measured items have their depths, and the path follows heads upward.
spec fn is_climbing(heads: [Size?], depths: [Size], visits: [Visit], path: [Size]) -> Bool {
  depths.size == heads.size
    and visits.size == heads.size
    and (every at in path { at < heads.size and visits[at] == :on_path })
    and (every b in 0..path.size {
      every a in 0..b { path[a] != path[b] }
    })
    and (every k in 1..path.size { heads[path[k - 1]] == path[k] })
    and (every depth in depths { depth <= visits.count(visit => visit == :measured) })
    and every at in 0..heads.size {
      (visits[at] != :on_path or path.has(at))
        and if visits[at] == :measured and heads[at] is some(head) {
          head < heads.size and visits[head] == :measured and depths[at] == depths[head] + 1
        } else {
          depths[at] == 0
        }
    }
}

pub proof fn descent_is_transitive(links: Links, low: Int, middle: Int, high: Int) {
  decreases links.depths.get(low) else 0

  claim if links.is_under(low, middle) and links.is_under(middle, high) {
    links.is_under(low, high)
  }

  if 0 <= low < links.heads.size and links.heads[low] is some(head) {
    descent_is_transitive(links, head, middle, high)
  }
}

pub proof fn ancestors_are_in_line(links: Links, item: Int, a: Int, b: Int) {
  decreases links.depths.get(item) else 0

  claim if links.is_under(item, a) and links.is_under(item, b) {
    links.is_under(a, b) or links.is_under(b, a)
  }

  if 0 <= item < links.heads.size and links.heads[item] is some(head) {
    ancestors_are_in_line(links, head, a, b)
  }
}

pub proof fn is_under_root(links: Links, item: Int) {
  require 0 <= item < links.heads.size
  decreases links.depths[item]

  claim links.is_under(item, links.root)

  if links.heads[item] is some(head) { is_under_root(links, head) }
}

pub proof fn heads_decide_the_rest(a: Links, b: Links) {
  claim if a.items == b.items and a.heads == b.heads { identical(a, b) }

  if a.heads == b.heads {
    prove a.heads[a.root] is none and a.root == b.root
    prove every item in 0..a.heads.size { a.depths[item] == b.depths[item] } by {
      depths_agree(a, b, item)
    }
  }
}

proof fn depths_agree(a: Links, b: Links, item: Int) {
  require a.heads == b.heads, 0 <= item < a.heads.size
  decreases a.depths[item]

  claim a.depths[item] == b.depths[item]

  if a.heads[item] is some(head) { depths_agree(a, b, head) }
}
