import ./samples { english, sentence }
import ./tree { Tree }

fn chosen(take picks: List<Pick>) -> Size? {
  Rules { by_kind: Map.of_pairs([("G", picks)]) }.choose("G", ["a", "b", "c", "b", "d"])
}

test chosen {
  [:first]                             => 0
  [:last]                              => 4
  [:first_of(["b"])]                   => 1
  [:last_of(["b"])]                    => 3
  [:first_of(["c", "b"])]              => 1
  [:first_of(["c"]), :first_of(["b"])] => 2
  [:last_of(["x"]), :last]             => 4
  [:first_of(["x"]), :last_of([])]     => none
  []                                   => none
}

test "the fallback is for a kind with no rule, or whose rule finds nothing" {
  rules = Rules { by_kind: Map.of_pairs([("G", [Pick.first_of(["a"])])]), fallback: [:last] }
  expect rules.choose("G", ["a", "b"]) == 0
  expect rules.choose("G", ["b", "b"]) == 1
  expect rules.choose("H", ["a", "b"]) == 1
  expect rules.choose("G", []) is none
}

test "a group's leader is its leading child's leader" {
  expect english().leaders(sentence()) == [1, 3, 2, 2]
}

test "an only child needs no rule, and nothing else is guessed" {
  expect Rules {}.leaders(Tree.group("VP", [Tree.item("V", "go")])) == [0]
  expect Rules {}.leaders(sentence()) fails NoLeader { group: 0, kind: "NP" }
}

test "kinds are compared exactly" {
  rules = Rules { by_kind: Map.of_pairs([("NP", [Pick.first_of(["N"])])]) }
  expect rules.choose("NP", ["n", "NN", "N-SBJ", "", "N"]) == 4
  expect rules.choose(each("np", "NP-SBJ", "N", "NP ", ""), ["D", "N"]) is none
}

test "a child is picked by its own kind, and not by its text or by what it holds" {
  by_text = Tree.item("D", "N")
  by_contents = Tree.group("PP", [Tree.item("N", "home")])
  picked = Tree.group("N", [Tree.item("V", "running")])
  tree = Tree.group("NP", [by_text, by_contents, picked, by_contents, by_text])
  picks: List<Pick> = [each(Pick.first_of(["N"]), Pick.last_of(["N"]))]
  expect Rules { by_kind: Map.of_pairs([("NP", picks)]) }.leaders(tree) == [1, 2, 3, 2]
}
