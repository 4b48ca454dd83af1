import ./samples { sentence }

test "leaders that don't fit the tree are refused" {
  tree = sentence()
  expect link(tree, [1, 3, 2, 2]) succeeds
  expect link(tree, [1, 3, 2]) fails WrongRecord {}
  expect link(tree, [2, 3, 2, 2]) fails WrongRecord {}
  expect link(tree, [1, 3, 2, 9]) fails WrongRecord {}

  // Item 0 is in the last group, but doesn't lead any of its children.
  expect link(tree, [1, 3, 2, 0]) fails WrongRecord {}
}
