# Reviews

## 2027-01-09, after "Spell round brackets as treebanks do"
**No bug found.**

### What was tried
All of it went through a separate program that imports the package.
- 100,000 texts in brackets and 60,000 in CoNLL-U, sound, damaged and cut short, against readers and
  a writer made from the tickets. They mixed backslashes, parts of `-LRB-`, byte order marks, Unicode
  and every kind of padding. The trees, links, written text and lines of faults agreed, except in 87
  texts that had a broken-up spelling (1 below). Each sound CoNLL-U text came back line for line by
  way of groups, brackets and JSON.
- 20,000 random trees of links, of up to 30 items, against a plain model of lifting and grouping.
- The README's two programs, damaged records, and JSON rules with a repeated or mistyped entry.
- Ten large shapes through both forms and back, such as a million groups deep, a million links in a
  random chain, and one word of five million `-RRB-`. None took 2 s, and time grew about in step
  with size.

### For the owner to decide
These follow the tickets or NOTES.md, but each could hurt a user.
1. **A CoNLL-U word `-LRB-` is written in brackets as `-\\LRB-`,** with no warning, and other tools
   won't take that for a bracket. That includes the CoNLL-U that this package wrote from a treebank
   before the last ticket. It's the price of reading back exactly, and is the open question in
   NOTES.md.
2. **A treebank's word with a backslash before a bracket isn't spelled the same way again.**
   `(SYM \-LRB-^o^-RRB-/)` is written back as `(SYM \\-LRB-^o^-RRB-/)`, so other tools see one more
   backslash. Before the last ticket it passed through untouched. The ticket asks both for the
   treebank's spelling and for backslashes as they were written, and here those disagree.
3. **A treebank that doesn't escape its backslashes can be misread.** `(N \\server\share)` reaches
   CoNLL-U as `\server\share`, and the padded `(NFP :\ )` as a colon and a space, with no warning.
   `(S (NFP :\))` is refused as a tree that's never closed, with no hint of the backslash.
4. **A byte order mark isn't named where two files were joined.** If the second file began with
   one, the reason is still "there should be 10 columns between tabs, not 1", "column 1 should be 1"
   or "a text needs brackets and a kind of its own", of a line that looks fine. The ticket only asks
   about the start of a text.

Seen too, but already settled by the owner: another sentence's record is accepted if it happens to
fit, and a rule for `NP` doesn't apply to `NP-SBJ`, which the fallback then links with no warning.

## 2027-01-09, a second review of the same code
**No bug found.** This one looked where the first didn't, and its four points still stand.

### What was tried
All of it went through separate programs that import the package.
- From groups to links: 30,000 random trees, padded and indented, with random head rules, against a
  plain model. The heads, the CoNLL-U and the group that `NoLeader` names all agreed. Each tree that
  was linked came back from its CoNLL-U and its saved record, and `Tree.group` rebuilt every tree.
- `restore_tree` on 427,000 pairs of links and spines, of up to 4 items, and `Tree.new` on 70,000
  lists of groups. Each accepted just what a model did. Positions of 2^56 in a record were refused.
- A sentence in each form, cut at every byte, and 40 texts like those in real treebanks: headers,
  a parser's `(())`, missing brackets, joined files, the word `#`, and a tree inside a word.
- A million items: walking a deep tree, saving records and extras as JSON, and refusing wrong
  records and a long cycle. Each took under 0.5 s. A million unused rules or kinds cost almost
  nothing, and memory didn't grow over 20,000 rounds of good and failing calls.
- A program that adds the package can prove its claims without proofs/, and can be released.

### For the owner to decide
These follow the tickets or NOTES.md, but each could hurt a user.
1. **CoNLL-U that's cut short can be read as a shorter sentence,** with no warning. It happens if
   the cut is in or just after a last column, and the words so far make a tree. So `Go home .`, cut
   inside the second word's `SpaceAfter=No`, reads as `Go home` with `Space` in column 10, and is
   written back looking whole. A range `2-3` whose words were cut off is accepted too. It's the
   price of accepting a missing last line end or blank line. A tree in brackets that's cut short is
   refused.
2. **Another sentence's extras are accepted if it has as many words.** The links of `Go home` with
   the extras of `dogs bark` give the root `Go` the lemma `dog` and the label `nsubj`. You settled
   this for records. For extras, the ticket only asks that the count is checked.
3. **Reading the wrong kind column gives no warning.** CoNLL-U written by `Sentence.bare(links,
   :xpos)`, as in the README, and read with the default column has `_` for every kind. The Map of
   group kinds is then never used, and the tree is `(_ (_ dogs) (_ chase) (_ cats))`.
4. **Reading takes 10 to 14 times the text's size in memory,** and README.md gives no figure. Ten
   million words peaked at 5.1 GB from 524 MB of CoNLL-U, and at 1.6 GB from 116 MB of brackets. A
   caller with a larger corpus has to split the text first.

Seen too, but already settled by the owner: a saved spine that has lost its `"level":1` passes a
strict read, and `(S (NP (N dogs)) (VP (V chase) (N cats)))` then comes back with its NP in the VP.
