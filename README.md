# phrases
This package converts between two ways of analyzing a sentence, or any other sequence of items. A
`Tree` has nested groups, as a treebank does, and is read and written in brackets. `Links` join each
item directly to its head, and are read and written in CoNLL-U. Each conversion also returns a
record of what the other form can't hold, and with that record the original comes back exactly.

Add it to a Stet program with `stet add DIR local/phrases`, where DIR is this folder.

## From a treebank to CoNLL-U, and back
You give rules that say which child leads each kind of group, and the other children are linked to
that one. CoNLL-U doesn't hold the groups, so keep each tree's record if you want them back.

```stet
import local/phrases { Rules, Sentence, Tree }

fn main() {
  treebank = "( (S (NP (DT the) (NN dog)) (VP (VBD barked))))\n"

  // An S is led by its first VP, and an NP by its last child. An only child needs no rule.
  var rules = Rules {}
  rules.by_kind["S"] = [:first_of(["VP"])]
  rules.by_kind["NP"] = [:last]

  // A treebank's tags usually go in column 5, which is :xpos.
  var sentences = List<Sentence>(), records = List<phrases.TreeRecord>()
  for tree in phrases.read_brackets(treebank) {
    (links, record) = phrases.to_links(tree, rules)
    sentences.push(Sentence.bare(links, :xpos))
    records.push(record)
  }

  conllu = phrases.write_conllu(sentences)
  Console.print(conllu)

  // To go back, read the same column, and give each sentence its own record.
  var trees = List<Tree>()
  for at, sentence in phrases.read_conllu(conllu, :xpos) {
    trees.push(phrases.restore_tree(sentence.links, records[at]))
  }

  Console.print(phrases.write_brackets(trees))
}
```

It prints the CoNLL-U, and then the tree that it began with:

```text
1	the	_	_	DT	_	2	_	_	_
2	dog	_	_	NN	_	3	_	_	_
3	barked	_	_	VBD	_	0	_	_	_


( (S (NP (DT the) (NN dog)) (VP (VBD barked))))
```

If your rules pick no child of some group, `to_links` fails and names that group. A text that can't
be read is refused whole, with the line and the reason of its first fault. Records can be saved as
JSON.

If you begin with CoNLL-U, there's no record of any groups. Then `to_tree` makes one flat group for
each head, after lifting any links that cross to a higher item, and `restore_links` undoes that.
[REFERENCE.md](REFERENCE.md) has an example, and describes every call and both formats.

## Limits
- A record has no checksum, so one from another sentence is accepted if it happens to fit. A
  sentence's extras, which are the rest of its CoNLL-U, fit any sentence that has as many words.
- Reading CoNLL-U by the wrong kind column gives no warning, since `_` is a kind like any other.
- Every sentence of CoNLL-U needs a blank line after it, or it's refused as cut short. A cut between
  sentences can't be seen.
- A text that begins with a byte order mark is refused.
- An item's kind and text can't be written if they're empty or have a tab or a line break.
- A treebank that doesn't escape its backslashes is misread, and a text that really is `-LRB-` is
  written in a way that other tools won't take for a bracket. See
  [Backslashes and round brackets](REFERENCE.md#backslashes-and-round-brackets) for what to do.
- Read saved JSON with `json.decode_strict`, since plain `json.decode` skips a misspelled name.
- Reading takes 11 to 14 times the text's size in memory, so read a large corpus in parts.
  [Costs](REFERENCE.md#costs) also names the two calls that can be slow.

## What's proved
These hold for all inputs, as long as memory doesn't run out and Stet's standard library does what
it says.

**Trees and links**
- Every `Tree` has groups that are unbroken runs of items, and that are nested or apart. In every
  `Links`, each item but the root has one head, and following heads leads to the root. `Links.new`
  accepts all such links, and `Tree.new` all such groups that are in closing order and end with one
  that holds every item. Both keep what they were given, and what their errors say of the input
  is true.
- `Tree.group` puts its children's items side by side, in order, keeps their groups around the same
  items, and adds one group of the given kind around them all. It only fails if there are no
  children. `Tree.item`, `root`, `children`, `kind` and `dependents` give what they say.
- Every call, constructor and method ends, and so does printing a tree. None of them panics, unless
  you pass `children`, `kind` or `leading_child` a position that isn't in the tree.

**Converting**
- Converting, lifting and undoing either one keep the items as they were, in order.
- The child that the rules pick, by the group's kind and its children's, leads its group, and every
  other child's leader is linked to that one's. All of a group's other items descend from its
  leader, and no links cross. `to_links` only fails if the rules pick no child of the group that it
  names.
- A link is only lifted if it skips over an outsider, and goes to the nearest ancestor from which it
  skips none. No link that skips one is left. The lifts are just the changes, each listed once, in
  the order of their items.
- `to_tree` makes one group for each item that has dependents after lifting. It holds just that item
  and its descendants, and has the kind that your Map gives for that item's kind, or else that kind.
- Converting either way, or lifting, and then going back with the record gives exactly the original.
  If texts or kinds were changed in between, the same groups or links come back with the changed
  items.

**Reading and writing**
- Whatever is written in brackets reads back as the same trees. Whatever is written in CoNLL-U reads
  back, with the same kind column, as the same links and extras.
- In brackets, a kind or a text is written just as it was read, so long as it has no backslash at
  its end or before a space, a round bracket or another backslash. In such a text, `-LRB-` is read
  as `(` and `-RRB-` as `)`, and in such a kind they're left alone. Finding the kinds, texts and
  groups is only proved for trees that are laid out as `write_brackets` does it.
- No item's text is written in brackets with a round bracket in it, and a kind's round brackets get
  a backslash.
- In either form, a text that begins with a byte order mark is refused at line 1, with
  `:byte_order_mark`. No other text gets that error.
- CoNLL-U that's read can always be written again, and then has the same lines, apart from blank
  lines and line ends. Its links also come back from groups and brackets with their record, unless
  your Map gives a kind with a tab or a line break, which can't be written.
- If CoNLL-U that can be read is cut anywhere, what's left is either refused, or is read as the
  first sentences of the whole text, unchanged. Those then have every line before the cut, apart
  from blank ones.
- Each column of CoNLL-U is written where it belongs, and each comment, range and empty node in its
  place.
- Writing only fails for the reasons listed under [Faults](REFERENCE.md#faults), and what a
  `WriteError` says of the sentence is true.

## What's checked on every call
The calls that undo refuse a wrong record by checking their own answer. It's proved that those
checks let through no other answers than these:
- `restore_tree` returns a tree that has the given links and record, for some choice of leading
  children. It doesn't check that any table of rules would make that choice.
- `restore_links` returns links for which `to_tree` gives the same record, and groups of the same
  items. It doesn't look at the groups' kinds.
- `lower` returns links for which `lift` gives the same links and lifts.

## What's only tested
- Printing, JSON and its field names, and the `_` columns of `Sentence.bare` are only tested.
- So is reading text that the package wouldn't write, such as a treebank's indented trees, CRLF, and
  `\(` or `\)` in an item's text, and so is refusing bad brackets.
- The errors' messages are only tested, as is which fault is named when an input has several. So are
  a `ReadError`'s line and reason, except for a byte order mark at the start.
- The costs in time and memory aren't proved. test/scale.stet checks that the time grows about in
  step with the size, up to 200,000 items, 200,000 groups deep and 40,000 sentences.

The tests also compare the conversions with slow, plain models, on every tree of up to 8 items and
groups, every tree of links on up to 6 items, and larger generated ones. Printing and escaping have
models too. Brackets are tried on every short text, and CoNLL-U on a sample that's changed or cut at
every byte.
