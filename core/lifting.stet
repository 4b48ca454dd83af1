// Lifts the links that would make a group skip over an outsider, and puts them back.
//
// An item *reaches* one of its descendants if all the items between them descend from it too. Each
// item is linked to the nearest of its ancestors that reaches it, which is most often its own head.
// No lower ancestor would do, since its group would have to hold an outsider.

import json { Json }
import ./ancestry { Family }
import ./linking { WrongRecord }
import ./links { Links }

// The head of an item was changed from one item to another.
pub data Lift is Json { item: Size, from: Size, to: Size }

// Returns links that don't cross, and the lifts that made them, in the order of their items.
pub fn lift(links: Links) -> (Links, List<Lift>) {
  heads = lifted_heads(links)
  var lifts = List<Lift>()
  for item in 0..heads.size {
    if links.heads[item] is some(from) and heads[item] is some(to) and from != to {
      lifts.push(Lift { item, from, to })
    }
  }

  lifted = Links.new(links.items, heads) catch _ { panic("linking to ancestors keeps a tree") }
  (lifted, lifts)
}

// Undoes lift. It fails unless lifting the result gives these links and these lifts.
pub fn lower(lifted: Links, lifts: [Lift]) -> Links fails WrongRecord {
  var heads = copy lifted.heads
  for change in lifts {
    if change.item >= heads.size { fail WrongRecord {} }
    heads[change.item] = change.from
  }

  links = Links.new(lifted.items, heads) catch _ { fail WrongRecord {} }
  (found, found_lifts) = lift(links)
  if found.heads != lifted.heads or found_lifts != lifts { fail WrongRecord {} }
  links
}

fn lifted_heads(links: Links) -> List<Size?> {
  families = ancestry.families(links)
  last = families.size - 1
  on_right = reached_from_right(families)
  mirrored = reached_from_right(families.reversed())

  var heads = List<Size?>()
  for at, right in on_right {
    left: Size? = mirrored[last - at].map(other => Size(last - other))
    heads.push(match (left, right) {
      (some(a), some(b)) => if links.depths[a] > links.depths[b] { a } else { b }
      else => left else right
    })
  }

  heads
}

// For each item, finds the first item to its right that reaches it.
fn reached_from_right(families: [Family]) -> List<Size?> {
  var found = List<Size?>.filled(families.size, none), waiting = List<Size>()
  for at, family in families {
    // An item that's no longer waiting descends from the next one that is, so it needs no test.
    while waiting.last() is some(earlier) and family.includes(families[earlier]) {
      found[earlier] = at
      _ = waiting.pop()
    }

    waiting.push(at)
  }

  found
}
