# Notes

## Rules that must always hold
1. My items come out as they went in, in the same order.
2. Each item has exactly one head, except the one root, and following heads always leads to the root.
3. Every group covers an unbroken run of items, and two groups are either nested or apart.
4. The child that my table names leads its group, and every other child's leader is linked to it.
5. A link is only lifted if it skips over an outsider, and only to an item above its head.
6. Groups or links that I convert, and take back with the record, are exactly what I had.
7. A record is refused unless what I'd get back, with the same leaders, converts to that record,
   leaving aside kinds and head rules.
8. Whatever is written, in brackets or CoNLL-U, reads back as exactly the trees or links that I
   wrote. So two backslashes break up a spelling that isn't meant: the texts `-LRB-` and `-LRB(` are
   written `-\\LRB-` and `-\\LRB-LRB-`, and likewise with `RRB`.
9. CoNLL-U that I read and write again with its extras comes back line for line, apart from blank
   lines and line ends, even if I took it to groups, brackets and back with its record in between.
10. If I cut sound CoNLL-U anywhere, it's either refused, or read as just the whole sentences before
    the cut.
11. A treebank's kind or text is written just as it was read, so long as it has no backslash at its
    end or before a space, a round bracket or another backslash. In between, a text's `-LRB-` and
    `-RRB-` are round brackets, and reach my CoNLL-U that way. Those spellings never apply to a kind,
    where a round bracket has a backslash.
12. No text, tree, links or extras make reading or writing panic.

## Other rules
These are the ones that SPEC.md, README.md and its REFERENCE.md leave out.

Converting:
- An empty sequence has no root, so it's refused, and so is a forest. One item with no group is a tree.
- `Tree.new` refuses groups that are out of order and doesn't sort them, since only their order says
  which of two groups with the same items is the inner one.
- Kinds are compared exactly, so `NP` isn't `np` or `NP-SBJ`.
- A link that passes over the root counts as crossing, since the root is an outsider to it.
- `restore_links` refuses a group of one item, and an item that leads two groups.
- A record's lifts are refused unless they're in the order of their items.
- A saved spine may leave out a field, even in a strict read. A missing `kinds` is empty, and a
  missing `level` is 0.

Reading and writing:
- A line break is a line feed or a carriage return, and lines are counted by line feeds. Other
  characters, such as a no-break space or U+2028, are ordinary text.
- In brackets, a fault inside a tree is on the line of the first bracket or text that can't be
  there. An unclosed tree is only reported if nothing inside it is wrong.
- In CoNLL-U, a line of only spaces and tabs is blank.
- A byte order mark that begins a line of CoNLL-U is named before any other fault in that line.
- In CoNLL-U, a carriage return is refused unless it ends a line, since it couldn't be written back.
- A word's number and its head are plain digits. `02` and `+2` are refused at their own line, since
  they'd be written back as `2`. A head that's too large, by however much, is no such word.
- Comments, ranges and empty nodes may come anywhere in a sentence, and belong to that sentence. So
  comments that have a blank line after them are a sentence with no words.
- Ranges and empty nodes need ten columns, none empty, as a word does. Their numbers aren't compared
  with the words'.
- Extras are refused unless they'd read back as themselves, even where the links still would.
