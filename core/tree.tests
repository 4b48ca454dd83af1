import ./samples { items, sentence, span }

test "groups are listed in the order that they close" {
  tree = sentence()
  expect tree.items.map(item => item.text) == ["the", "dog", "chased", "cats"]
  expect tree.groups.map(group => "{group.kind} {group.start}-{group.end}")
    == ["NP 0-2", "NP 3-4", "VP 2-4", "S 0-4"]
  expect "{tree}" == "(S (NP (D the) (N dog)) (VP (V chased) (NP (N cats))))"
}

test "a tree can be walked from its root" {
  tree = sentence()
  expect tree.root() == :group(3)
  expect tree.children(3) == [:group(0), :group(2)]
  expect tree.children(2) == [:item(2), :group(1)]
  expect tree.children(1) == [:item(3)]
  expect tree.kind(:group(2)) == "VP" and tree.kind(:item(2)) == "V"
}

test "one item is a tree, and groups of one child keep their order" {
  word = Tree.item("V", "go")
  expect word.root() == :item(0) and "{word}" == "(V go)"
  clause = Tree.group("S", [Tree.group("VP", [word])])
  expect clause.children(1) == [:group(0)] and "{clause}" == "(S (VP (V go)))"
}

test "what isn't a tree is refused" {
  expect Tree.new([], []) fails :no_items
  expect Tree.group("S", []) fails :no_items
  expect Tree.new(items(2), []) fails :no_root
  expect Tree.new(items(2), [span(0, 1), span(1, 2)]) fails :no_root
  expect Tree.new(items(2), [span(1, 1), span(0, 2)]) fails :bad_range(0)
  expect Tree.new(items(2), [span(0, 2), span(0, 3)]) fails :bad_range(1)
  expect Tree.new(items(2), [span(0, 2), span(0, 1)]) fails :out_of_order(1)
  expect Tree.new(items(2), [span(0, 2), span(1, 2)]) fails :out_of_order(1)
  expect Tree.new(items(3), [span(0, 2), span(1, 3), span(0, 3)]) fails :overlap(0, 1)
}

test "an error names the groups that are at fault, wherever they are in the list" {
  expect Tree.new(items(4), [span(0, 2), span(2, 3), span(1, 4)]) fails :overlap(0, 2)
  expect Tree.new(items(4), [span(0, 1), span(1, 3), span(2, 4)]) fails :overlap(1, 2)
  expect Tree.new(items(4), [span(0, 1), span(2, 4), span(1, 2)]) fails :out_of_order(2)
}

test "a group keeps its children's items and groups, wherever they land" {
  pair = Tree.group("P", [Tree.item("a", "0"), Tree.group("Q", [Tree.item("b", "1")])])
  tree = Tree.group("R", [pair, Tree.item("c", "2"), pair, pair])
  expect tree.items.map(item => item.text).join("") == "0120101"
  expect tree.groups.map(group => "{group.kind} {group.start}-{group.end}")
    == ["Q 1-2", "P 0-2", "Q 4-5", "P 3-5", "Q 6-7", "P 5-7", "R 0-7"]
}
