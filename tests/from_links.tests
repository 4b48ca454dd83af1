import phrases { Item, Lift, Links, LinksRecord, WrongRecord }
import ./linked { all_trees, grown, is_under, links_of, slowly_lifted }

// "A dog barked that bites", where "that bites" belongs to "dog".
fn sentence() -> Links {
  words = [("D", "a"), ("N", "dog"), ("V", "barked"), ("R", "that"), ("V", "bites")]
  Links.new(words.map(((kind, text)) => Item { kind, text }), [1, 2, none, 4, 1])
}

test "a link is lifted so that its head's group is unbroken" {
  (tree, record) = phrases.to_tree(sentence(), Map.of_pairs([("N", "NP"), ("V", "S")]))
  expect "{tree}" == "(S (NP (D a) (N dog)) (V barked) (S (R that) (V bites)))"
  expect record == LinksRecord { leaders: [1, 4, 2], lifts: [Lift { item: 4, from: 1, to: 2 }] }
}

test "a group that isn't given a kind has its leader's" {
  (tree, _) = phrases.to_tree(sentence(), Map.of_pairs([("N", "NP")]))
  expect tree.groups.map(group => group.kind) == ["NP", "V", "V"]
  expect phrases.to_tree(sentence()).0.groups[0].kind == "N"
}

fn check(heads: [Size?]) {
  links = links_of(heads)
  (tree, record) = phrases.to_tree(links)
  expect tree.items == links.items
  expect phrases.restore_links(tree, record) == links

  // Each item that has dependents after lifting leads one group, of just its descendants.
  lifted = slowly_lifted(heads)
  for item in 0..heads.size {
    expect record.leaders.count(leader => leader == item) == if lifted.has(item) { 1 } else { 0 }
  }

  for at, group in tree.groups {
    leader = record.leaders[at]
    expect group.kind == "k{leader}"
    for item in 0..heads.size {
      expect (group.start <= item < group.end) == is_under(lifted, item, leader)
    }
  }
}

test "every small tree of links is grouped, and comes back" {
  for heads in all_trees(each(1..7)) { check(heads) }
}

test "a generated tree of links is grouped, and comes back" (steps: List<(u8, u8)>) {
  check(grown(steps))
}

test "a record that doesn't fit the groups is refused" {
  (tree, record) = phrases.to_tree(sentence())
  wrong = match each(0..3) {
    0 => LinksRecord { ..record, leaders: [1, 4] }
    1 => LinksRecord { ..record, leaders: [1, 4, 0] }
    else => LinksRecord { ..record, lifts: [Lift { item: 4, from: 3, to: 2 }] }
  }

  expect phrases.restore_links(tree, wrong) fails WrongRecord {}
}
