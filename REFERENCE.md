# Reference
[README.md](README.md) shows the package's main job, and says what's proved. This page has the rest.

## The calls
| Call | What it does |
|-|-|
| `to_links(tree, rules)` | Links every other child's leader to the leader of its group. It fails with `NoLeader` if the rules pick no child of some group. |
| `restore_tree(links, record)` | Undoes `to_links`. |
| `to_tree(links, group_kinds)` | Lifts, and then gives each item that has dependents a group of itself and its descendants. The optional Map names a group by its leader's kind. A group that it doesn't name has that kind itself. |
| `restore_links(tree, record)` | Undoes `to_tree`. |
| `lift(links)` | Only lifts, and returns links that don't cross and the list of changes. |
| `lower(links, lifts)` | Undoes `lift`. |
| `read_brackets(text)`, `write_brackets(trees)` | Read and write any number of trees. |
| `read_conllu(text, kind_column)`, `write_conllu(sentences)` | Read and write any number of sentences, each with its `links` and its `extras`. An item's kind is in column 4 (`:upos`) unless you pass `:xpos`, for column 5. |

## Trees, links and records
This program converts both ways without reading any text. demo/main.stet is a longer one.

```stet
import local/phrases { Item, Links, Rules, Tree }

fn main() {
  // From groups to links. The rules say which child leads each kind of group.
  subject = Tree.group("NP", [Tree.item("D", "the"), Tree.item("N", "dog")])
  tree = Tree.group("S", [subject, Tree.item("V", "barked")])

  var rules = Rules {}
  rules.by_kind["S"] = [:first_of(["VP", "V"])]
  rules.by_kind["NP"] = [:last_of(["N"]), :last]

  (links, tree_record) = phrases.to_links(tree, rules)
  Console.print("{links.heads == [1, 2, none]}")
  Console.print("{phrases.restore_tree(links, tree_record) == tree}")

  // From links to groups. "that bites" depends on "dog", but "barked" is in the way.
  words = [("D", "a"), ("N", "dog"), ("V", "barked"), ("R", "that"), ("V", "bites")]
  crossed = Links.new(words.map(((kind, text)) => Item { kind, text }), [1, 2, none, 4, 1])

  (grouped, links_record) = phrases.to_tree(crossed, Map.of_pairs([("N", "NP"), ("V", "S")]))
  Console.print("{grouped}")
  Console.print("{phrases.restore_links(grouped, links_record) == crossed}")
}
```

```text
true
true
(S (NP (D a) (N dog)) (V barked) (S (R that) (V bites)))
true
```

**Items** have a kind and a text, and are known by their positions, which count from 0 and never
change. So keep anything else about them, such as the label of each one's link, in a list of your
own.

**A Tree** is made by `Tree.item` and `Tree.group`, or all at once by `Tree.new(items, groups)`.
There each `Group { kind, start, end }` covers `start..end`, and the groups are listed in the order
that their brackets would close. Read one by `items` and `groups`, or walk it by `root()`,
`children(group)` and `kind(node)`. Printing one gives brackets for people, with nothing escaped, so
use `write_brackets` for text that will be read back.

**Links** are made by `Links.new(items, heads)`, where the root's head is `none`. They may cross.
Read them by `items`, `heads`, `root`, `depths` and `dependents()`.

**Rules** have a list of picks for each kind of group: `:first`, `:last`, `:first_of(kinds)` and
`:last_of(kinds)`. They're tried in order, and then those in `fallback`, until one finds a child. An
only child always leads. `rules.leaders(tree)` gives the item that leads each group.

**Lifting.** A link skips over an outsider if some item between its ends doesn't descend from its
head. Such a link is moved up to the nearest ancestor from which it skips none.

**Records** are plain data. The three calls that undo fail with `WrongRecord` if the record doesn't
fit, which means that nothing converts to what they were given and that record. `restore_tree`
doesn't know your rules, so it takes any child as a group's leading one. And a record has no
checksum, so one from another sequence is accepted if it happens to fit. You may change the items'
texts and kinds in between, and the kinds of `to_tree`'s groups.

## Brackets
An item is `(kind text)`, and a group is `(kind child child …)`. A group needs a child, but its kind
may be empty, and a treebank's outer `( (S …) )` is kept as a group. Spaces, tabs and line breaks
only separate, and each tree is written on one line. A treebank's texts `-LRB-` and `-RRB-` are read
as round brackets, and are written the treebank's way again.
[Backslashes and round brackets](#backslashes-and-round-brackets) has the details.

## CoNLL-U
A word's line has ten columns between tabs, none empty. Column 1 counts from 1, column 2 is the
text, and column 7 is the head's number, or 0 for the root. Nothing is escaped, and links that cross
aren't lifted. Each sentence is written with one blank line after it. Reading also accepts CRLF,
spare blank lines, and a text with no sentences. `_` is a kind like any other, so reading the wrong
column gives no warning.

Every sentence, the last too, needs a blank line after it, and that line needs its own line feed.
Otherwise the text may have lost words, so it's refused with `:cut_short`. To read such a text that
you trust, add two line feeds to it. A cut between sentences can't be seen.

**Extras** are all the rest. `extras.words[position]` has a word's `lemma`, `other_tag`, `features`,
`label`, `enhanced` and `misc` columns, and in `lines_before` the comments, ranges and empty nodes
just above it. Those after the last word are in `extras.lines_after`. Writing
`Sentence { links, extras }` puts them back as they were, around the heads, texts and kinds that the
links have now, with the kind in `extras.kind_column`. For links that have no extras,
`Sentence.bare(links, kind_column)` fills the other columns with `_`. Extras from another sentence
are accepted if it has as many words, so take care to keep each with its own links.

This program takes CoNLL-U to brackets, and then back with its record and its extras.

```stet
import local/phrases { Sentence }

fn main() {
  conllu = """
    # text = dogs bark
    1\tdogs\tdog\tNOUN\tNNS\t_\t2\tnsubj\t_\t_
    2\tbark\tbark\tVERB\tVBP\t_\t0\troot\t_\t_


    """

  for sentence in phrases.read_conllu(conllu) {
    (tree, record) = phrases.to_tree(sentence.links, Map.of_pairs([("VERB", "S")]))
    brackets = phrases.write_brackets([tree])
    Console.print(brackets)

    links = phrases.restore_links(phrases.read_brackets(brackets)[0], record)
    back = phrases.write_conllu([Sentence { links, extras: sentence.extras }])
    Console.print("{back == conllu}")
  }
}
```

```text
(S (NOUN dogs) (VERB bark))

true
```

## Faults
Bad text is refused whole, by a `ReadError` that has the `reason` and the `line` of the first fault,
counted from 1. For an unclosed tree, or a sentence that's cut short, has no words or has heads that
don't make one tree, that's the line where it begins. A fault in one of a sentence's lines comes
before those three, which come in that order.

A text that begins with a byte order mark is refused at line 1, with `:byte_order_mark`. A later
mark, as in joined files, is refused at its own line with `:stray_mark` if it begins a line of
CoNLL-U or stands outside any tree in brackets. Anywhere else, it's an ordinary character.

Writing refuses an item whose kind or text is empty, a tab or a line break in any kind or text, and
extras that are damaged or are for another number of items. It also refuses sentences with different
kind columns in one text, since no read would give back all their links. To merge them anyway, write
them apart and join the texts. A `WriteError` has the `sentence`, and a `reason` that names the item
or group. Those are positions, so they count from 0.

## JSON
Records, extras, rules, items and groups can be saved as JSON. Read them with `json.decode_strict`.
Plain `json.decode` skips a misspelled name, so a table whose `by_kind` is misspelled would link
every group by its `fallback`.

## Costs
Nothing recurses, so no tree is too deep, and a conversion takes O(n log n) time in its
items and groups. All four conversions of a million items take a second or two together. Reading and
writing take time in proportion to the text, and a million words go through both forms and back in a
second or two. Two things can take longer:
- `Tree.group` copies all that its children hold, so building a tree with it takes its size times
  its depth. That's about 20 ms for a chain 1,000 groups deep, and several seconds for one of
  16,000. Build deep trees with `Tree.new`.
- `to_links` compares a group's children with the kinds in its picks one by one, which matters if a
  pick lists thousands of kinds. Rules for other kinds of group cost nothing.

Reading takes many times the text's size in memory. On a million words, that was 11 times for
CoNLL-U and 14 for brackets. So split a large corpus between sentences, and read it in parts.

## Backslashes and round brackets
In a kind or a text in brackets, a backslash before a round bracket, a space or a backslash stands
for that character. Any other is itself, so `1\/2` is read and written untouched.

So a treebank that doesn't escape its backslashes is misread, and the text can't show which was
meant. `(N \\server\share)` loses one, and `(S (NFP :\))` is refused as never closed. To get round
it, double every backslash before reading. The exception is a text that has `-\LRB-` or `-\RRB-` in
it. Leave that backslash single, since two there would break up a spelling (below) and be dropped.

Round brackets in an item's text are spelled as treebanks do. From left to right, `-LRB-` is read as
`(` and `-RRB-` as `)`, even as part of a text, so `f(x)` is written `f-LRB-x-RRB-`. `\(` and `\)`
are still read, and `-LSB-` and the like are ordinary text. Kinds are left alone: the tag `-LRB-`
stays `-LRB-`, and a round bracket in a kind is written with a backslash. A backslash just before a
text's round bracket isn't doubled, so the text `\(` is written `\-LRB-`. `\\-LRB-` reads as that
too.

If a text really has `-LRB` or `-RRB` before a hyphen or a round bracket, two backslashes break up
the spelling, so that it reads back. The text `-LRB-` is written `-\\LRB-`, which other tools won't
take for a bracket. So if older CoNLL-U has the word `-LRB-` for a bracket, change it to `(` first.
