# Reviews

## 2027-01-09, after "Spell round brackets as treebanks do"
**No bug found.**

### What was tried
All of it went through a separate program that imports the package.
- 100,000 texts in brackets and 60,000 in CoNLL-U, sound, damaged and cut short, against readers and
  a writer made from the tickets. They mixed backslashes, parts of `-LRB-`, byte order marks, Unicode
  and every kind of padding. The trees, links, written text and lines of faults agreed, except in 87
  texts that had a broken-up spelling (1 below). Each sound CoNLL-U text came back line for line by
  way of groups, brackets and JSON.
- 20,000 random trees of links, of up to 30 items, against a plain model of lifting and grouping.
- The README's two programs, damaged records, and JSON rules with a repeated or mistyped entry.
- Ten large shapes through both forms and back, such as a million groups deep, a million links in a
  random chain, and one word of five million `-RRB-`. None took 2 s, and time grew about in step
  with size.

### For the owner to decide
These follow the tickets or NOTES.md, but each could hurt a user.
1. **A CoNLL-U word `-LRB-` is written in brackets as `-\\LRB-`,** with no warning, and other tools
   won't take that for a bracket. That includes the CoNLL-U that this package wrote from a treebank
   before the last ticket. It's the price of reading back exactly, and is the open question in
   NOTES.md.
2. **A treebank's word with a backslash before a bracket isn't spelled the same way again.**
   `(SYM \-LRB-^o^-RRB-/)` is written back as `(SYM \\-LRB-^o^-RRB-/)`, so other tools see one more
   backslash. Before the last ticket it passed through untouched. The ticket asks both for the
   treebank's spelling and for backslashes as they were written, and here those disagree.
3. **A treebank that doesn't escape its backslashes can be misread.** `(N \\server\share)` reaches
   CoNLL-U as `\server\share`, and the padded `(NFP :\ )` as a colon and a space, with no warning.
   `(S (NFP :\))` is refused as a tree that's never closed, with no hint of the backslash.
4. **A byte order mark isn't named where two files were joined.** If the second file began with
   one, the reason is still "there should be 10 columns between tabs, not 1", "column 1 should be 1"
   or "a text needs brackets and a kind of its own", of a line that looks fine. The ticket only asks
   about the start of a text.

Seen too, but already settled by the owner: another sentence's record is accepted if it happens to
fit, and a rule for `NP` doesn't apply to `NP-SBJ`, which the fallback then links with no warning.
