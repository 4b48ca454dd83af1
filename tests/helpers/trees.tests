// A plain, recursive model of grouped trees, which says which child leads each group.

import phrases { Rules, Tree }

pub type Shape = leaf | branch(children: List<Shape>, leading: Size)

// A tree, rules that pick its shape's leading children, and the heads that they should give.
pub data Sample { tree: Tree, rules: Rules, heads: List<Size?> }

pub fn sample(shape: Shape) -> Sample {
  var rules = Rules {}, heads = List<Size?>()
  (tree, _) = grow(shape, "k", edit rules, edit heads)
  Sample { tree, rules, heads }
}

// Returns a shape's tree and its leader. Each node has a kind of its own.
fn grow(shape: Shape, kind: Str, edit rules: Rules, edit heads: List<Size?>) -> (Tree, Size) {
  if shape is :branch(children, leading) and not children.is_empty() {
    var trees = List<Tree>(), leaders = List<Size>()
    for at, child in children {
      (tree, leader) = grow(child, "{kind}.{at}", edit rules, edit heads)
      trees.push(tree)
      leaders.push(leader)
    }

    chosen = leading % children.size
    rules.by_kind[kind] = [:first_of(["{kind}.{chosen}"])]
    for at, leader in leaders {
      if at != chosen { heads[leader] = leaders[chosen] }
    }

    return (Tree.group(kind, trees) catch e { panic("{e}") }, leaders[chosen])
  }

  heads.push(none)
  (Tree.item(kind, "word {heads.size}"), heads.size - 1)
}

// How a shape's tree should print.
pub fn in_brackets(shape: Shape) -> Text {
  var words = 0
  write(shape, "k", edit words)
}

fn write(shape: Shape, kind: Str, edit words: Int) -> Text {
  if shape is :branch(children, _) and not children.is_empty() {
    var text = "({kind}"
    for at, child in children { text.add(" " + write(child, "{kind}.{at}", edit words)) }
    return text + ")"
  }

  words += 1
  "({kind} word {words})"
}

// Every shape with this many items and groups in all, with every choice of leading children.
pub fn all_shapes(nodes: Int) -> List<Shape> {
  if nodes == 1 { return [:leaf] }
  var shapes = List<Shape>()
  for children in all_rows(nodes - 1) {
    for leading in 0..children.size { shapes.push(:branch(children, leading)) }
  }

  shapes
}

fn all_rows(nodes: Int) -> List<List<Shape>> {
  if nodes == 0 { return [[]] }
  var rows = List<List<Shape>>()
  for in_last in 1..=nodes {
    lasts = all_shapes(in_last)
    for row in all_rows(nodes - in_last) {
      for last in lasts { rows.push(row + [last]) }
    }
  }

  rows
}
