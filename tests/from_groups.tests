import phrases { Links, NoLeader, Spine, TreeRecord, WrongRecord }
import ../core/samples { english, sentence }
import ./helpers/trees { Shape, all_shapes, sample }

test "a sentence's words are linked, and the record has what the links leave out" {
  (links, record) = phrases.to_links(sentence(), english())
  expect links.heads == [1, 2, none, 2]
  expect record.spines == [
    Spine {},
    Spine { kinds: ["NP"], level: 1 },
    Spine { kinds: ["VP", "S"] },
    Spine { kinds: ["NP"], level: 0 },
  ]
}

test "a group that no rule covers is named" {
  var rules = english()
  _ = rules.by_kind.swap_remove("VP")
  expect phrases.to_links(sentence(), rules) fails NoLeader { group: 2, kind: "VP" }
}

fn check(shape: Shape) {
  given = sample(shape)
  (links, record) = phrases.to_links(given.tree, given.rules)
  expect links.items == given.tree.items
  expect links.heads == given.heads
  expect phrases.restore_tree(links, record) == given.tree
}

test "every small tree converts as the model says, and comes back" {
  for shape in all_shapes(each(1..9)) { check(shape) }
}

test "a generated tree converts as the model says, and comes back" (shape: Shape) { check(shape) }

test "a record that doesn't fit the links is refused" {
  (links, record) = phrases.to_links(sentence(), english())
  var wrong = copy record
  match each(0..5) {
    0 => _ = wrong.spines.pop()
    1 => wrong.spines[1].level = 2   // The verb leads only two groups.
    2 => wrong.spines[1].kinds = []  // The article has no group to join.
    3 => wrong.spines[2].level = 1   // The root joins nothing.
    else => wrong = TreeRecord { spines: [] }
  }

  expect phrases.restore_tree(links, wrong) fails WrongRecord {}
}

test "a record can't make a group skip over an item" {
  // Item 0 would join the inner group, and item 1 only the outer one.
  links = Links.new(sentence().items[..3], [2, 2, none])
  record = TreeRecord { spines: [Spine {}, Spine { level: 1 }, Spine { kinds: ["in", "out"] }] }
  expect phrases.restore_tree(links, record) fails WrongRecord {}
}

test "the items can be edited between the two conversions" {
  (links, record) = phrases.to_links(sentence(), english())
  var items = copy links.items
  items[1].text = "fox"
  tree = phrases.restore_tree(Links.new(items, links.heads), record)
  expect "{tree}" == "(S (NP (D the) (N fox)) (VP (V chased) (NP (N cats))))"
}
