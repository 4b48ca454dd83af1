import json { Json }
import phrases {
  Extras, Group, Item, Lift, Links, LinksRecord, Pick, Rules, Spine, Tree, TreeRecord,
}
import ./helpers/links { grown, links_of }
import ./helpers/trees { Shape, sample }

data SavedLinks is Json { items: List<Item>, heads: List<Size?>, record: TreeRecord }
data SavedTree is Json { items: List<Item>, groups: List<Group>, record: LinksRecord }

test "a tree comes back from saved links and a saved record" (shape: Shape) {
  given = sample(shape)
  (links, record) = phrases.to_links(given.tree, given.rules)
  text = json.encode(SavedLinks { items: links.items, heads: links.heads, record })
  saved = json.decode<SavedLinks>(text)
  expect phrases.restore_tree(Links.new(saved.items, saved.heads), saved.record) == given.tree
}

test "links come back from a saved tree and a saved record" (steps: List<(u8, u8)>) {
  links = links_of(grown(steps))
  (tree, record) = phrases.to_tree(links)
  text = json.encode(SavedTree { items: tree.items, groups: tree.groups, record })
  saved = json.decode<SavedTree>(text)
  expect phrases.restore_links(Tree.new(saved.items, saved.groups), saved.record) == links
}

test "rules can be read from JSON" {
  rules = json.decode<Rules>(`{"by_kind": {"NP": [{"last_of": ["N"]}]}, "fallback": ["first"]}`)
  expect rules.choose("NP", ["D", "N", "N", "PP"]) == 2
  expect rules.choose("PP", ["P", "NP"]) == 0
}

// A round trip would still pass if a field were renamed, but what users had saved would be lost.
test "records, items and groups keep the JSON that they have been saved in" {
  spines = TreeRecord { spines: [Spine { kinds: ["VP", "S"], level: 1 }] }
  expect json.decode<TreeRecord>(`{"spines": [{"kinds": ["VP", "S"], "level": 1}]}`) == spines

  lifts = LinksRecord { leaders: [4, 2], lifts: [Lift { item: 4, from: 1, to: 2 }] }
  expect json.decode<LinksRecord>(`{"leaders": [4, 2], "lifts": [{"item": 4, "from": 1, "to": 2}]}`)
    == lifts

  expect json.decode<Item>(`{"kind": "N", "text": "dog"}`) == Item { kind: "N", text: "dog" }
  expect json.decode<Group>(`{"kind": "NP", "start": 1, "end": 3}`)
    == Group { kind: "NP", start: 1, end: 3 }
}

test "every kind of pick keeps its JSON" {
  text =
    `{"by_kind": {"S": [{"first_of": ["V", "N"]}, {"last_of": []}]}, "fallback": ["last", "first"]}`
  var rules = Rules { fallback: [:last, :first] }
  rules.by_kind["S"] = [:first_of(["V", "N"]), :last_of([])]
  expect json.decode<Rules>(text) == rules
  expect json.decode<Rules>(json.encode(rules)) == rules
}

// json.decode would skip the name, and the field's default would lose a table or a group.
test "a strict read refuses a misspelled name, and accepts what was saved" {
  misspelled = `{"by_knd": {"NP": ["last"]}, "fallback": ["first"]}`
  expect json.decode_strict<Rules>(misspelled) fails json.Error { .. }
  expect json.decode_strict<TreeRecord>(`{"spines": [{"kind": ["S"]}]}`) fails json.Error { .. }

  rules = Rules { by_kind: Map.of_pairs([("NP", [Pick.last_of(["N"])])]), fallback: [:first] }
  record = TreeRecord { spines: [Spine {}, Spine { kinds: ["S"] }] }
  expect json.decode_strict<Rules>(json.encode(rules)) == rules
  expect json.decode_strict<TreeRecord>(json.encode(record)) == record
}

test "a saved spine may leave out its fields, even in a strict read" {
  record = json.decode_strict<TreeRecord>(`{"spines":[{},{"kinds":["NP"]}]}`)
  links = Links.new([Item { kind: "D", text: "the" }, Item { kind: "N", text: "dog" }], [1, none])
  expect "{phrases.restore_tree(links, record)}" == "(NP (D the) (N dog))"
}

// The proofs take it that no position is negative.
test "a saved record with a negative position isn't read" {
  expect json.try_decode<LinksRecord>(`{"leaders": [-1], "lifts": []}`) is none
  expect json.try_decode<TreeRecord>(`{"spines": [{"kinds": [], "level": -1}]}`) is none
}

test "extras keep the JSON that they have been saved in, and need every field" {
  saved = `{"kind_column":"xpos","words":[{"lines_before":["# x"],"lemma":"b","other_tag":"c",`
    + `"features":"e","label":"f","enhanced":"g","misc":"h"}],"lines_after":["# y"]}`
  extras = phrases.read_conllu("# x\n1\ta\tb\tc\td\te\t0\tf\tg\th\n# y\n\n", :xpos)[0].extras
  expect json.encode(extras) == saved
  expect json.decode_strict<Extras>(saved) == extras

  field = each(
    `"kind_column":"xpos",`,
    `"lines_before":["# x"],`,
    `"label":"f",`,
    `,"lines_after":["# y"]`,
  )
  expect json.try_decode<Extras>(saved.replace(field, "")) is none
}
