# Notes

## Open questions about the spec
None.

## Rules that must always hold
1. My items come out as they went in, in the same order.
2. Each item has exactly one head, except the one root, and following heads always leads to the root.
3. Every group covers an unbroken run of items, and two groups are either nested or apart.
4. The child that my table names leads its group, and every other child's leader is linked to it.
5. A link is only lifted if it skips over an outsider, and only to an item above its head.
6. Groups turned into links, and back with the record, are exactly the groups that I had.
7. Links turned into groups, and back with the record, are exactly the links that I had.
8. A record is refused unless what I'd get back, with the same leaders, converts to that record.
9. Whatever is written, in brackets or CoNLL-U, reads back as exactly the trees or links that I
   wrote.
10. CoNLL-U that I read and write again with its extras comes back line for line, apart from blank
    lines and line ends, even if I took it to groups, brackets and back with its record in between.
11. No text, tree, links or extras make reading or writing panic.
12. A treebank's `-LRB-` and `-RRB-` words reach my CoNLL-U as round brackets, and are spelled the
    treebank's way again when I write brackets.
13. Those spellings never apply to a kind. The tag `-LRB-` stays `-LRB-`, and a round bracket in a
    kind has a backslash.
14. If I cut sound CoNLL-U anywhere, it's either refused, or read as just the whole sentences before
    the cut.
15. A treebank's word is written just as it was read, so long as it has no backslash at its end or
    before a space, a round bracket or another backslash.
16. Two backslashes break up a spelling that isn't meant. The texts `-LRB-` and `-LRB(` are written
    `-\\LRB-` and `-\\LRB-LRB-`, and likewise with `RRB`, so that they read back.

## Other rules
Converting:
- If the table doesn't say who leads a group, the conversion fails and names the group. It never
  guesses, but a table can name its own fallback.
- A link is lifted to the nearest item that will do.
- Each item that has dependents leads one flat group, whose kind the caller chooses by the item's.
- A record is refused unless some original converts to it, leaving aside kinds and head rules. So
  `restore_links` refuses a group of one item, and an item that leads two groups.
- A record has no checksum and isn't tied to its sequence, so items can be edited in between.
- A saved spine may leave out a field, even in a strict read. A missing `kinds` is empty, and a
  missing `level` is 0.
- There's no builder. `Tree.group` is quadratic on a deep tree, and `Tree.new` is linear.
- An empty sequence has no root, so it's refused, and so is a forest. One item with no group is a tree.
- A link that passes over the root counts as crossing, since the root is an outsider to it.
- `Tree.new` refuses groups that are out of order and doesn't sort them, since only their order says
  which of two groups with the same items is the inner one.
- Kinds are compared exactly, so `NP` isn't `np` or `NP-SBJ`.
- A record's lifts are in the order of their items, and are refused in any other.

Reading and writing:
- A line break is a line feed or a carriage return, and lines are counted by line feeds. Other
  characters, such as a no-break space or U+2028, are ordinary text.
- A byte order mark that begins a line of CoNLL-U is named before any other fault in that line.
  Inside a tree in brackets, a mark is an ordinary character even if it begins a line.
- If a tree or a sentence is wrong both inside and as a whole, the fault inside is the one that's
  reported. So an unclosed tree, or heads that don't make one tree, are only reported if nothing
  else in that tree or sentence is wrong.
- In brackets, a fault inside a tree is on the line of the first bracket or text that can't be
  there.
- In CoNLL-U, a line of only spaces and tabs is blank.
- In CoNLL-U, a carriage return is refused unless it ends a line, since it couldn't be written back.
- A word's number and its head are plain digits. `02` and `+2` are refused at their own line, since
  they'd be written back as `2`. A head that's too large, by however much, is no such word.
- Comments, ranges and empty nodes may come anywhere in a sentence, and belong to that sentence. So
  comments that have a blank line after them are a sentence with no words.
- Ranges and empty nodes need ten columns, none empty, as a word does. Their numbers aren't compared
  with the words'.
- One text can't have kinds in column 4 for some sentences and in column 5 for others, since no read
  would give back all the links (rule 9). To merge them anyway, write them apart and join the texts.
- Extras are refused unless they'd read back as themselves, even where the links still would.
