import phrases { NoLeader, Rules, Spine, Tree }
import ./nested { Shape, all_shapes, sample }

fn sentence() -> Tree {
  subject = Tree.group("NP", [Tree.item("D", "the"), Tree.item("N", "dog")])
  object = Tree.group("NP", [Tree.item("N", "cats")])
  Tree.group("S", [subject, Tree.group("VP", [Tree.item("V", "chased"), object])])
}

fn english() -> Rules {
  var rules = Rules {}
  rules.by_kind["S"] = [:first_of(["VP"])]
  rules.by_kind["VP"] = [:first_of(["V"])]
  rules.by_kind["NP"] = [:last_of(["N"])]
  rules
}

test "a sentence's words are linked, and the record has what the links leave out" {
  (links, record) = phrases.to_links(sentence(), english())
  expect links.heads == [1, 2, none, 2]
  expect record.spines == [
    Spine {},
    Spine { kinds: ["NP"], level: 1 },
    Spine { kinds: ["VP", "S"] },
    Spine { kinds: ["NP"], level: 0 },
  ]
}

test "a group that no rule covers is named" {
  var rules = english()
  _ = rules.by_kind.swap_remove("VP")
  expect phrases.to_links(sentence(), rules) fails NoLeader { group: 2, kind: "VP" }
}

fn check(shape: Shape) {
  given = sample(shape)
  (links, _) = phrases.to_links(given.tree, given.rules)
  expect links.items == given.tree.items
  expect links.heads == given.heads
}

test "every small tree converts as the model says" {
  for shape in all_shapes(each(1..9)) { check(shape) }
}

test "a generated tree converts as the model says" (shape: Shape) { check(shape) }
