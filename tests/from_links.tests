import phrases { Group, Item, Lift, Links, LinksRecord, Tree, WrongRecord }
import ./helpers/links { all_trees, grown, is_under, links_of, slowly_lifted }
import ./helpers/trees { all_shapes, sample }

// "A dog barked that bites", where "that bites" belongs to "dog".
fn sentence() -> Links {
  words = [("D", "a"), ("N", "dog"), ("V", "barked"), ("R", "that"), ("V", "bites")]
  Links.new(words.map(((kind, text)) => Item { kind, text }), [1, 2, none, 4, 1])
}

test "a link is lifted so that its head's group is unbroken" {
  (tree, record) = phrases.to_tree(sentence(), Map.of_pairs([("N", "NP"), ("V", "S")]))
  expect "{tree}" == "(S (NP (D a) (N dog)) (V barked) (S (R that) (V bites)))"
  expect record == LinksRecord { leaders: [1, 4, 2], lifts: [Lift { item: 4, from: 1, to: 2 }] }
}

test "a group that isn't given a kind has its leader's" {
  (tree, _) = phrases.to_tree(sentence(), Map.of_pairs([("N", "NP")]))
  expect tree.groups.map(group => group.kind) == ["NP", "V", "V"]
  expect phrases.to_tree(sentence()).0.groups[0].kind == "N"
}

test "a kind is looked up once, and exactly" {
  group_kinds: Map<Text, Text> =
    Map.of_pairs([("N", "V"), ("V", ""), ("v", "S"), ("dog", "S"), ("D", "S")])
  expect phrases.to_tree(sentence(), group_kinds).0.groups.map(group => group.kind) == ["V", "", ""]
}

fn check(heads: [Size?]) {
  links = links_of(heads)
  (tree, record) = phrases.to_tree(links)
  expect tree.items == links.items
  expect phrases.restore_links(tree, record) == links

  // Each item that has dependents after lifting leads one group, of just its descendants.
  lifted = slowly_lifted(heads)
  for item in 0..heads.size {
    expect record.leaders.count(leader => leader == item) == if lifted.has(item) { 1 } else { 0 }
  }

  for at, group in tree.groups {
    leader = record.leaders[at]
    expect group.kind == "k{leader}"
    for item in 0..heads.size {
      expect (group.start <= item < group.end) == is_under(lifted, item, leader)
    }
  }
}

test "every small tree of links is grouped, and comes back" {
  for heads in all_trees(each(1..7)) { check(heads) }
}

test "a generated tree of links is grouped, and comes back" (steps: List<(u8, u8)>) {
  check(grown(steps))
}

test "a record that doesn't fit the groups is refused" {
  (tree, record) = phrases.to_tree(sentence())
  wrong = match each(0..3) {
    0 => LinksRecord { ..record, leaders: [1, 4] }
    1 => LinksRecord { ..record, leaders: [1, 4, 0] }
    else => LinksRecord { ..record, lifts: [Lift { item: 4, from: 3, to: 2 }] }
  }

  expect phrases.restore_links(tree, wrong) fails WrongRecord {}
}

test "leaders that would have been grouped another way are refused" {
  (tree, record) = phrases.to_tree(links_of([1, 2, none]))
  expect record.leaders == [1, 2]

  // These leaders give the heads [1, none, 1], which have only one group.
  expect phrases.restore_links(tree, LinksRecord { ..record, leaders: [1, 1] }) fails WrongRecord {}
}

test "a group of one item is refused, since an item with no dependents is given none" {
  tree = Tree.group("S", [Tree.group("NP", [Tree.item("N", "dogs")]), Tree.item("V", "bark")])
  record = LinksRecord { leaders: [0, 1], lifts: [] }
  expect phrases.restore_links(tree, record) fails WrongRecord {}
}

fn ranges(tree: Tree) -> List<(Size, Size)> { tree.groups.map(group => (group.start, group.end)) }

// The lifts that would turn one list of heads into another, as far as lifts can.
fn changes(before: [Size?], after: [Size?]) -> List<Lift> {
  var lifts = List<Lift>()
  for item in 0..before.size {
    if before[item] is some(from) and after[item] is some(to) and from != to {
      lifts.push(Lift { item, from, to })
    }
  }

  lifts
}

// Each small tree is given each choice of leaders, and the lifts that lead to it from any links.
test "a record is accepted just when to_tree gives it with these groups" {
  size = each(1..5)
  originals = all_trees(size)
  converted = originals.map(heads => phrases.to_tree(links_of(heads)))
  var accepted = Set<List<Size?>>()
  for nodes in size..=2 * size {
    for shape in all_shapes(nodes) {
      given = sample(shape)
      if given.heads.size != size { continue }
      leaders = given.rules.leaders(given.tree)
      for heads in originals {
        record = LinksRecord { leaders, lifts: changes(heads, given.heads) }
        source =
          converted.find_where(pair => pair.1 == record and ranges(pair.0) == ranges(given.tree))
        if source is some(at) {
          expect phrases.restore_links(given.tree, record).heads == originals[at]
          accepted.add(originals[at])
        } else {
          expect phrases.restore_links(given.tree, record) fails WrongRecord {}
        }
      }
    }
  }

  expect accepted.size == originals.size
}

test "the items and the groups' kinds can be edited between the two conversions" {
  (tree, record) = phrases.to_tree(sentence())
  var items = copy tree.items
  items[1] = Item { kind: "Name", text: "Rex" }
  groups = List.filled_by(tree.groups.size, at => Group { ..tree.groups[at], kind: "G{at}" })
  expect phrases.restore_links(Tree.new(items, groups), record)
    == Links.new(items, sentence().heads)
}
