# Notes

## Open questions about the spec
- **What if the table doesn't say who leads a group?** The spec is silent. The conversion fails and
  names the group, since a guess would give wrong links silently. A table can name its own fallback.
- **How high is a link lifted?** The spec says "a higher item". Here it's the nearest one that will
  do. Tools that lift the shortest link a step at a time may lift some links further.
- **What are the groups that are built from links?** The spec gives them no shape or kind. Here each
  item that has dependents leads one flat group, whose kind the caller chooses by the item's kind.
- **Which records are refused?** The spec only speaks of the returned record. Here a record is
  refused unless some original converts to it, leaving aside kinds and head rules. So
  `restore_links` refuses a group of one item, and an item that leads two groups.
- **Should a record be tied to its own sequence?** The spec is silent. Here it isn't, so that items
  can be edited in between. But a record that's mixed up with another's can fit, and then restores
  the wrong thing with no error. A checksum of the heads or ranges would change the saved records.
- **May a saved spine leave out a field?** The spec says nothing of saving. Here a missing `kinds`
  is empty and a missing `level` is 0, even in a strict read, so a damaged record can silently lose
  a group. Requiring both would break callers who write `Spine {}`.
- **Must a deep tree be quick to build a group at a time?** The spec gives no sizes. Here
  `Tree.group` is quadratic on a deep tree, and `Tree.new` is linear. A builder that opens and
  closes groups would be both quick and convenient, but it's a new interface.

## Rules that must always hold
1. My items come out as they went in, in the same order.
2. Each item has exactly one head, except the one root, and following heads always leads to the root.
3. Every group covers an unbroken run of items, and two groups are either nested or apart.
4. The child that my table names leads its group, and every other child's leader is linked to it.
5. A link is only lifted if it skips over an outsider, and only to an item above its head.
6. Groups turned into links, and back with the record, are exactly the groups that I had.
7. Links turned into groups, and back with the record, are exactly the links that I had.
8. A record is refused unless what I'd get back, with the same leaders, converts to that record.

## Other rules
- An empty sequence has no root, so it's refused, and so is a forest. One item with no group is a tree.
- A link that passes over the root counts as crossing, since the root is an outsider to it.
- `Tree.new` refuses groups that are out of order and doesn't sort them, since only their order says
  which of two groups with the same items is the inner one.
- Kinds are compared exactly, so `NP` isn't `np` or `NP-SBJ`.
- A record's lifts are in the order of their items, and are refused in any other.
