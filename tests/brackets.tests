import phrases { Group, Item, ReadError, ReadReason, Tree }

const treebank = "( (S (NP (DT the)\n  (NN dog)) (VP (VBD barked)) (. .)) )\n\n(UH yes)"

test "a treebank's trees are read, with their outer groups" {
  trees = phrases.read_brackets(treebank)
  expect trees.size == 2
  expect trees[0].items.map(item => "{item.kind} {item.text}")
    == ["DT the", "NN dog", "VBD barked", ". ."]
  expect trees[0].groups == [
    Group { kind: "NP", start: 0, end: 2 },
    Group { kind: "VP", start: 2, end: 3 },
    Group { kind: "S", start: 0, end: 4 },
    Group { kind: "", start: 0, end: 4 },
  ]

  expect trees[1] == Tree.item("UH", "yes")
}

test "blanks only separate" {
  tree = Tree.group("", [Tree.group("NP", [Tree.item("D", "a"), Tree.item("N", "b")])])
  text = each("((NP(D a)(N b)))", " (\t( NP\r\n(\nD\ta )\r( N \n b\n) ) ) \n")
  expect phrases.read_brackets(text) == [tree]
  expect phrases.read_brackets(text + text) == [tree, tree]
}

test "a text of blanks has no trees" {
  expect phrases.read_brackets(each("", "\n\n", " \t\r\n")).is_empty()
}

fn unescaped(word: Str) -> Text { copy phrases.read_brackets("(N {word})")[0].items[0].text }

test unescaped {
  `:\)`                   => ":)"
  `\(\ \\`                => `( \`
  `1\/2`                  => `1\/2`
  `\\\a`                  => `\\a`
  `\é\n`                  => `\é\n`
  "a\\\t"                 => `a\`
  "a\\\n"                 => `a\`
  "a\u{a0}\u{c}\u{2028}b" => "a\u{a0}\u{c}\u{2028}b"
}

// The fault in a text that comes after a good first line.
fn fault(rest: Str) -> (Int, ReadReason)? {
  _ = phrases.read_brackets("(N ok)\n{rest}") catch e { return (e.line, e.reason) }
  none
}

test fault {
  "(NP the dog)"          => (2, :overfull_item)
  "(NP (D the) dog)"      => (2, :stray_text)
  "(NP)"                  => (2, :empty_brackets)
  "()"                    => (2, :empty_brackets)
  ")"                     => (2, :stray_bracket)
  "dog"                   => (2, :stray_text)
  "(S\n(N a)\n(N b)"      => (2, :unclosed_tree)
  "(S\n(NP\n(N b"         => (2, :unclosed_tree)
  "(S\n(NP\n"             => (2, :unclosed_tree)
  "("                     => (2, :unclosed_tree)
  `(N a\)`                => (2, :unclosed_tree)
  `(N a\`                 => (2, :unclosed_tree)
  "( dog)"                => (2, :empty_brackets)
  "(NP the (N dog))"      => (2, :overfull_item)
  "(NP the\r\n\r\ndog\n)" => (4, :overfull_item)
  "(S (N a)\n(NP)\n\n)"   => (3, :empty_brackets)
  "(N a)\n)\n\n(N b)"     => (3, :stray_bracket)
  "(S\n(NP the dog)\n("   => (3, :overfull_item)
  "(N a) (N b)"           => none
}

test "a byte order mark is refused" {
  expect phrases.read_brackets("\u{feff}(N a)") fails ReadError { line: 1, reason: :stray_text }
}
