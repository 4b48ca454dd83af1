// Tells in constant time whether one item descends from another.

import ./links { Links }

// The items are numbered from the root down, so that an item and its descendants have a run of
// numbers, which begins with the item's own.
pub data Family { first: Size, size: Size }

// Whether the other family's item is this family's item, or descends from it.
pub fn Family.includes(self, other: Family) -> Bool { @first <= other.first < @first + @size }

pub fn families(links: Links) -> List<Family> {
  var top_down = List<Size>.filled_by(links.heads.size, at => at)
  top_down.sort_by_int(at => links.depths[at])

  // An item's offset is how far its number is from its head's.
  var sizes = List<Size>.filled(top_down.size, 1), offsets = List<Size>.filled(top_down.size, 0)
  for at in reverse top_down {
    head = links.heads[at] else continue
    offsets[at] = sizes[head]
    sizes[head] += sizes[at]
  }

  var firsts = List<Size>.filled(top_down.size, 0)
  for at in top_down {
    if links.heads[at] is some(head) { firsts[at] = firsts[head] + offsets[at] }
  }

  List.filled_by(top_down.size, at => Family { first: firsts[at], size: sizes[at] })
}
