// Inputs that the tests share.

import ./item { Item }
import ./rules { Rules }
import ./tree { Group, Tree }

// Items of the kinds a and b by turns, whose texts are their positions.
pub fn items(size: Int) -> List<Item> {
  List.filled_by(size, at => Item { kind: if at % 2 == 0 { "a" } else { "b" }, text: "{at}" })
}

pub fn span(start: Size, end: Size) -> Group { Group { kind: "G", start, end } }

pub fn sentence() -> Tree {
  subject = Tree.group("NP", [Tree.item("D", "the"), Tree.item("N", "dog")])
  object = Tree.group("NP", [Tree.item("N", "cats")])
  Tree.group("S", [subject, Tree.group("VP", [Tree.item("V", "chased"), object])])
}

// Every way to give each item a head or none, whether or not it makes a tree.
pub fn all_heads(size: Int) -> List<List<Size?>> {
  var lists: List<List<Size?>> = [[]]
  for at in 0..size {
    var longer = List<List<Size?>>()
    for list in lists {
      for head in 0..size {
        longer.push(list + [if head == at { none } else { some(Size(head)) }])
      }
    }

    lists = longer
  }

  lists
}

pub fn english() -> Rules {
  var rules = Rules {}
  rules.by_kind["S"] = [:first_of(["VP"])]
  rules.by_kind["VP"] = [:first_of(["V"])]
  rules.by_kind["NP"] = [:last_of(["N"])]
  rules
}
