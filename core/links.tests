import ./samples { all_heads, items }

test "links know their root, depths and dependents" {
  links = Links.new(items(4), [1, 2, none, 2])
  expect links.root == 2 and links.depths == [2, 1, 0, 1]
  expect links.dependents() == [[], [0], [1, 3], []]
}

test "what isn't a tree is refused" {
  expect Links.new([], []) fails :no_root
  expect Links.new(items(2), [none]) fails :wrong_count
  expect Links.new(items(2), [1, 0]) fails :no_root
  expect Links.new(items(3), [none, 0, none]) fails :two_roots(0, 2)
  expect Links.new(items(2), [none, 2]) fails :unknown_head(1)
  expect Links.new(items(2), [none, 1]) fails :cycle(1)
  expect Links.new(items(4), [none, 2, 3, 2]) fails :cycle(2)
}

test "an error names the item that's at fault, and not one that leads to it" {
  expect Links.new(items(4), [1, none, 1, none]) fails :two_roots(1, 3)
  expect Links.new(items(4), [none, 2, 3, 4]) fails :unknown_head(3)
}

// Cayley's formula says how many rooted trees there are on n items.
test "exactly the trees are accepted" {
  size = each(1..6)
  accepted =
    all_heads(size).filter_map(heads => some(Links.new(items(size), heads)) catch _ { none })
  expect accepted.size == size.pow(size - 1)
}
