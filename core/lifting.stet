// Lifts the links that would make a group skip over an outsider, and puts them back.
//
// An item *reaches* one of its descendants if all the items between them descend from it too. Each
// item is linked to the nearest of its ancestors that reaches it, which is most often its own head.
// No lower ancestor would do, since its group would have to hold an outsider.

import json { Json }
import ./ancestry { Family }
import ./faults { WrongRecord }
import ./links {
  Links, descent_is_transitive, has_one_root, heads_decide_the_rest, is_ranked, is_under_root,
}

part proofs/lifting

// The head of an item was changed from one item to another.
pub data Lift is Json { item: Size, from: Size, to: Size }

// The root has no head, and each other item's is the nearest ancestor that reaches it.
pub spec fn are_lifted(links: Links, heads: [Size?]) -> Bool {
  heads.size == links.heads.size
    and every item in 0..heads.size { is_lifted(links, item, heads[item]) }
}

spec fn is_lifted(links: Links, item: Int, new_head: Size?) -> Bool {
  match new_head {
    none => item == links.root
    some(head) => links.reaches(head, item) and every other in 0..links.heads.size {
      if links.reaches(other, item) { links.is_under(head, other) }
    }
  }
}

// The lifts are just the changes of head, each listed once, in the order of their items.
pub spec fn are_changes(before: [Size?], after: [Size?], lifts: [Lift]) -> Bool {
  before.size == after.size
    and (every b in 0..lifts.size {
      every a in 0..b { lifts[a].item < lifts[b].item }
    })
    and (every change in lifts {
      change.item < after.size
        and change.from != change.to
        and before[change.item] == change.from
        and after[change.item] == change.to
    })
    and every item in 0..after.size {
      before[item] == after[item] or any change in lifts { change.item == item }
    }
}

// Returns links that don't cross, and the lifts that made them, in the order of their items.
pub fn lift(links: Links) -> (Links, List<Lift>) {
  claim never panics
  claim terminates
  claim result.0.items == links.items and result.0.root == links.root
  claim are_lifted(links, result.0.heads) and result.0.is_projective()
  claim are_changes(links.heads, result.0.heads, result.1)

  heads = lifted_heads(links)
  var lifts = List<Lift>()
  for item in 0..heads.size {
    // The lifts so far are the changes before this item.
    invariant are_changes(links.heads[..item], heads[..item], lifts)

    if links.heads[item] is some(from) and heads[item] is some(to) and from != to {
      lifts.push(Lift { item, from, to })
    }
  }

  prove heads[links.root] is none
  lifted = Links.new(links.items, heads) catch _ { never }
  proof lifted_is_projective(links, lifted)
  (lifted, lifts)
}

// Undoes lift. It fails unless lifting the result gives these links and these lifts.
pub fn lower(lifted: Links, lifts: [Lift]) -> Links fails WrongRecord {
  claim never panics
  claim terminates
  claim if succeeds {
    result.items == lifted.items and are_lifted(result, lifted.heads)
  }

  claim if succeeds { are_changes(result.heads, lifted.heads, lifts) }
  claim if succeeds and lift(result) returns (a, b) { a == lifted and b == lifts }
  claim every source: Links {
    if source.items == lifted.items
        and are_lifted(source, lifted.heads)
        and are_changes(source.heads, lifted.heads, lifts) {
      succeeds and result == source
    }
  }

  var heads = copy lifted.heads
  for done, change in lifts {
    invariant every source: Links {
      if are_changes(source.heads, lifted.heads, lifts) {
        every item in 0..heads.size {
          heads[item] == source.heads[item] or any k in done..lifts.size { lifts[k].item == item }
        }
      }
    }

    if change.item >= heads.size { fail WrongRecord {} }
    heads[change.item] = change.from
  }

  prove every source: Links {
    if are_changes(source.heads, lifted.heads, lifts) {
      heads == source.heads
        and heads[source.root] is none
        and has_one_root(heads)
        and is_ranked(heads, source.depths)
    }
  }

  links = Links.new(lifted.items, heads) catch _ { fail WrongRecord {} }
  prove every source: Links {
    if source.items == links.items and source.heads == links.heads { identical(source, links) }
  } by {
    heads_decide_the_rest(source, links)
  }

  (found, found_lifts) = lift(links)
  prove if are_lifted(links, lifted.heads) and are_changes(links.heads, lifted.heads, lifts) {
    found.heads == lifted.heads and found_lifts == lifts
  } by {
    prove every item in 0..found.heads.size { found.heads[item] == lifted.heads[item] }
    changes_are_unique(links.heads, lifted.heads, lifts, found_lifts, lifts.size)
    changes_are_unique(links.heads, lifted.heads, found_lifts, lifts, found_lifts.size)
  }

  if found.heads != lifted.heads or found_lifts != lifts { fail WrongRecord {} }
  proof heads_decide_the_rest(found, lifted)
  links
}

fn lifted_heads(links: Links) -> List<Size?> {
  claim are_lifted(links, result)

  families = ancestry.families(links)
  last = families.size - 1
  proof families_are_transitive(links, families)
  on_right = reached_from_right(families)
  mirrored = reached_from_right(families.reversed())

  var heads = List<Size?>()
  for at, right in on_right {
    invariant heads.size == at

    left: Size? = mirrored[last - at].map(other => Size(last - other))
    proof nearest_is_beside(links, families, at, mirrored[last - at], right)
    heads.push(match (left, right) {
      (some(a), some(b)) => if links.depths[a] > links.depths[b] { a } else { b }
      else => left else right
    })
  }

  heads
}

// For each item, finds the first item to its right that reaches it.
fn reached_from_right(families: [Family]) -> List<Size?> {
  proved require is_nesting(families)

  claim result.size == families.size
  claim every item in 0..families.size {
    is_first_reacher(families, item, result[item], families.size)
  }

  var found = List<Size?>.filled(families.size, none), waiting = List<Size>()
  for at, family in families {
    // What has been found is right for the positions before this one.
    invariant every item in 0..families.size { is_first_reacher(families, item, found[item], at) }
    invariant is_waiting(families, found, waiting, at)

    spec var passed: Int = at

    // An item that's no longer waiting descends from the next one that is, so it needs no test.
    while waiting.last() is some(earlier) and family.has(families[earlier].first) {
      invariant every item in 0..families.size {
        is_first_reacher(families, item, found[item], if item >= passed { at + 1 } else { at })
      }

      invariant spans(families, at, passed)
      invariant is_waiting(families, found, waiting, passed)

      found[earlier] = at
      _ = waiting.pop()
      spec passed = if waiting.last() is some(next) { next + 1 } else { 0 }
    }

    waiting.push(at)
  }

  found
}
