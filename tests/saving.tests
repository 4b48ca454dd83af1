import json { Json }
import phrases { Group, Item, Links, LinksRecord, Rules, Tree, TreeRecord }
import ./linked { grown, links_of }
import ./nested { Shape, sample }

data SavedLinks is Json { items: List<Item>, heads: List<Size?>, record: TreeRecord }
data SavedTree is Json { items: List<Item>, groups: List<Group>, record: LinksRecord }

test "a tree comes back from saved links and a saved record" (shape: Shape) {
  given = sample(shape)
  (links, record) = phrases.to_links(given.tree, given.rules)
  text = json.encode(SavedLinks { items: links.items, heads: links.heads, record })
  saved = json.decode<SavedLinks>(text)
  expect phrases.restore_tree(Links.new(saved.items, saved.heads), saved.record) == given.tree
}

test "links come back from a saved tree and a saved record" (steps: List<(u8, u8)>) {
  links = links_of(grown(steps))
  (tree, record) = phrases.to_tree(links)
  text = json.encode(SavedTree { items: tree.items, groups: tree.groups, record })
  saved = json.decode<SavedTree>(text)
  expect phrases.restore_links(Tree.new(saved.items, saved.groups), saved.record) == links
}

test "rules can be read from JSON" {
  rules = json.decode<Rules>(`{"by_kind": {"NP": [{"last_of": ["N"]}]}, "fallback": ["first"]}`)
  expect rules.choose("NP", ["D", "N", "N", "PP"]) == 2
  expect rules.choose("PP", ["P", "NP"]) == 0
}
