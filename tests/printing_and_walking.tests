import phrases { Node, Tree }
import ./helpers/trees { Shape, all_shapes, in_brackets, sample }

// Prints a part of a tree as a user might, by walking it.
fn walked(tree: Tree, node: Node) -> Text {
  contents = match node {
    :item(at) => copy tree.items[at].text
    :group(at) => tree.children(at).map(child => walked(tree, child)).join(" ")
  }

  "({tree.kind(node)} {contents})"
}

fn check(shape: Shape) {
  tree = sample(shape).tree
  expect "{tree}" == in_brackets(shape)
  expect walked(tree, tree.root()) == in_brackets(shape)
}

test "every small tree is printed and walked as it was built" {
  for shape in all_shapes(each(1..9)) { check(shape) }
}

test "a generated tree is printed and walked as it was built" (shape: Shape) { check(shape) }
