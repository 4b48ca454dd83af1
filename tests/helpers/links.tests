// Trees of links for the tests, and a slow model of lifting.

import phrases { Item, Links }

pub fn links_of(heads: [Size?]) -> Links {
  items = List.filled_by(heads.size, at => Item { kind: "k{at}", text: "word {at}" })
  Links.new(items, heads) catch e { panic("{e}") }
}

// The heads of every tree on this many items.
pub fn all_trees(size: Int) -> List<List<Size?>> {
  var trees = List<List<Size?>>()
  for code in 0..size.pow(size) {
    heads: List<Size?> = List.filled_by(size, at => {
      head = code / size.pow(at) % size
      if head == at { none } else { some(Size(head)) }
    })

    root = heads.find_where(head => head is none) else continue
    if List.filled_by(size, at => at).all(at => is_under(heads, at, root)) { trees.push(heads) }
  }

  trees
}

// Grows a tree from one item. Each step puts a new item somewhere, and links it to an older one.
pub fn grown(steps: [(u8, u8)]) -> List<Size?> {
  var heads: List<Size?> = [none]
  for (place, head) in steps {
    at = Int(place) % (heads.size + 1)
    heads.insert(at, Size(Int(head) % heads.size))
    heads = heads.map(each => each.map(to => if to >= at { Size(to + 1) } else { to }))
  }

  heads
}

// Whether the item is the ancestor, or descends from it.
pub fn is_under(heads: [Size?], item: Int, ancestor: Int) -> Bool {
  var at = item
  for _ in 0..heads.size {
    if at == ancestor { return true }
    at = heads[at] else return false
  }

  false
}

pub fn skips_outsider(heads: [Size?], item: Int, head: Int) -> Bool {
  for between in min(item, head) + 1..max(item, head) {
    if not is_under(heads, between, head) { return true }
  }

  false
}

// Moves each link up a step at a time, until it skips over no outsider.
pub fn slowly_lifted(heads: [Size?]) -> List<Size?> {
  var lifted = copy heads
  for item in 0..heads.size {
    while lifted[item] is some(head) and skips_outsider(heads, item, head) {
      lifted[item] = heads[head]
    }
  }

  lifted
}

// Whether two links cross when they're drawn as arcs, with the root's coming from the far left.
pub fn has_crossing(heads: [Size?]) -> Bool {
  arcs = List.filled_by(heads.size, at => {
    head: Int = heads[at] else -1
    (min(at, head), max(at, head))
  })

  arcs.any(a => arcs.any(b => a.0 < b.0 < a.1 < b.1))
}
