import phrases { Group, ReadReason, Tree, WriteError }
import ./helpers/faults { fault_in }
import ./helpers/texts { all_texts }
import ./helpers/trees { Shape, all_shapes, in_brackets, sample }

const treebank = "( (S (NP (DT the)\n  (NN dog)) (VP (VBD barked)) (. .)) )\n\n(UH yes)"

test "a treebank's trees are read, with their outer groups" {
  trees = phrases.read_brackets(treebank)
  expect trees.size == 2
  expect trees[0].items.map(item => "{item.kind} {item.text}")
    == ["DT the", "NN dog", "VBD barked", ". ."]
  expect trees[0].groups == [
    Group { kind: "NP", start: 0, end: 2 },
    Group { kind: "VP", start: 2, end: 3 },
    Group { kind: "S", start: 0, end: 4 },
    Group { kind: "", start: 0, end: 4 },
  ]

  expect trees[1] == Tree.item("UH", "yes")
}

test "blanks only separate" {
  tree = Tree.group("", [Tree.group("NP", [Tree.item("D", "a"), Tree.item("N", "b")])])
  text = each("((NP(D a)(N b)))", " (\t( NP\r\n(\nD\ta )\r( N \n b\n) ) ) \n")
  expect phrases.read_brackets(text) == [tree]
  expect phrases.read_brackets(text + text) == [tree, tree]
}

test "a text of blanks has no trees" {
  expect phrases.read_brackets(each("", "\n\n", " \t\r\n")).is_empty()
}

fn fault_after_good_line(rest: Str) -> (Int, ReadReason)? { fault_in(:brackets, "(N ok)\n{rest}") }

test fault_after_good_line {
  "(NP the dog)"          => (2, :overfull_item)
  "(NP (D the) dog)"      => (2, :stray_text)
  "(NP)"                  => (2, :empty_brackets)
  "()"                    => (2, :empty_brackets)
  ")"                     => (2, :stray_bracket)
  "dog"                   => (2, :stray_text)
  "(S\n(N a)\n(N b)"      => (2, :unclosed_tree)
  "(S\n(NP\n(N b"         => (2, :unclosed_tree)
  "(S\n(NP\n"             => (2, :unclosed_tree)
  "("                     => (2, :unclosed_tree)
  `(N a\)`                => (2, :unclosed_tree)
  `(N a\`                 => (2, :unclosed_tree)
  "( dog)"                => (2, :empty_brackets)
  "(NP the (N dog))"      => (2, :overfull_item)
  "(NP the\r\n\r\ndog\n)" => (4, :overfull_item)
  "(S (N a)\n(NP)\n\n)"   => (3, :empty_brackets)
  "(N a)\n)\n\n(N b)"     => (3, :stray_bracket)
  "(S\n(NP the dog)\n("   => (3, :overfull_item)
  "(N a) (N b)"           => none
}

test "lines are counted by line feeds, and not by carriage returns" {
  expect fault_in(:brackets, "(N a)\r\r(NP)") == (1, :empty_brackets)
  expect fault_in(:brackets, "(N a)\r\n\r\n(NP)") == (3, :empty_brackets)
}

test "each tree is written on one line" {
  expect phrases.write_brackets(phrases.read_brackets(treebank))
    == "( (S (NP (DT the) (NN dog)) (VP (VBD barked)) (. .)))\n(UH yes)\n"
  expect phrases.write_brackets([]) == ""
}

fn awkward(second: Str) -> Tree {
  Tree.group("A B", [":)", second, `1\/2`, `a\`].map(text => Tree.item("N", text)))
}

test "brackets are spelled, spaces are escaped, and a backslash only if it has to be" {
  text = `(A\ B (N :-RRB-) (N 100\ 000) (N 1\/2) (N a\\))` + "\n"
  expect phrases.write_brackets([awkward("100 000")]) == text
  expect phrases.read_brackets(each(text, text.replace("-RRB-", `\)`))) == [awkward("100 000")]
}

test "what brackets can't hold is refused, with its sentence and its place" {
  ok = Tree.item("N", "ok")
  expect phrases.write_brackets([awkward("")]) fails WriteError {
    sentence: 0,
    reason: :empty_item(1),
  }

  expect phrases.write_brackets([ok, Tree.item("", "a")]) fails WriteError {
    sentence: 1,
    reason: :empty_item(0),
  }

  broken = each("a\tb", "\n", "a\r")
  expect phrases.write_brackets([ok, ok, awkward(broken)]) fails WriteError {
    sentence: 2,
    reason: :break_in_item(1),
  }

  expect phrases.write_brackets([Tree.item(broken, "a")]) fails WriteError {
    sentence: 0,
    reason: :break_in_item(0),
  }

  expect phrases.write_brackets([ok, Tree.group(broken, [awkward("a")])]) fails WriteError {
    sentence: 1,
    reason: :break_in_group(1),
  }
}

test "an item's fault comes before a later item's or a group's, and being empty before a tab" {
  two_items = Tree.group("G\t", [Tree.item("N", "a\tb"), Tree.item("N", "")])
  expect phrases.write_brackets([two_items]) fails WriteError {
    sentence: 0,
    reason: :break_in_item(0),
  }

  one_item = Tree.group("G\t", [Tree.item("", "a\tb")])
  expect phrases.write_brackets([one_item]) fails WriteError { sentence: 0, reason: :empty_item(0) }
}

fn check(shapes: [Shape]) {
  trees = shapes.map(shape => sample(shape).tree)
  text = phrases.write_brackets(trees)
  expect text == shapes.map(shape => in_brackets(shape).replace("word ", `word\ `) + "\n").join("")
  expect phrases.read_brackets(text) == trees
}

test "every small tree is written as it was built, and reads back" { check(all_shapes(each(1..8))) }

test "generated trees are written as they were built, and read back" (shapes: List<Shape>) {
  check(shapes)
}

test "every short text is refused, or is written with only its blanks changed" {
  for text in all_texts(["(", ")", "a", "\n", "(a b)"], each(1..7)) {
    trees = phrases.read_brackets(text) catch e {
      expect 1 <= e.line <= text.count("\n") + 1
      continue
    }

    written = phrases.write_brackets(trees)
    expect written.words().list().join("") == text.words().list().join("")
    expect phrases.read_brackets(written) == trees
  }
}
