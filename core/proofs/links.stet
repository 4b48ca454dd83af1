// Facts about descent, which the proofs of other modules use.

part of links

pub proof fn descent_is_transitive(links: Links, low: Int, middle: Int, high: Int) {
  decreases links.depths.get(low) else 0

  claim if links.is_under(low, middle) and links.is_under(middle, high) {
    links.is_under(low, high)
  }

  if 0 <= low < links.heads.size and links.heads[low] is some(head) {
    descent_is_transitive(links, head, middle, high)
  }
}

pub proof fn ancestors_are_in_line(links: Links, item: Int, a: Int, b: Int) {
  decreases links.depths.get(item) else 0

  claim if links.is_under(item, a) and links.is_under(item, b) {
    links.is_under(a, b) or links.is_under(b, a)
  }

  if 0 <= item < links.heads.size and links.heads[item] is some(head) {
    ancestors_are_in_line(links, head, a, b)
  }
}

pub proof fn is_under_root(links: Links, item: Int) {
  require 0 <= item < links.heads.size
  decreases links.depths[item]

  claim links.is_under(item, links.root)

  if links.heads[item] is some(head) { is_under_root(links, head) }
}

pub proof fn heads_decide_the_rest(a: Links, b: Links) {
  claim if a.items == b.items and a.heads == b.heads { identical(a, b) }

  if a.heads == b.heads {
    prove a.heads[a.root] is none and a.root == b.root
    prove every item in 0..a.heads.size { a.depths[item] == b.depths[item] } by {
      depths_agree(a, b, item)
    }
  }
}

proof fn depths_agree(a: Links, b: Links, item: Int) {
  require a.heads == b.heads, 0 <= item < a.heads.size
  decreases a.depths[item]

  claim a.depths[item] == b.depths[item]

  if a.heads[item] is some(head) { depths_agree(a, b, head) }
}
