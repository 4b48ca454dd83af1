// How an atom, which is a kind or a text, is read and written in brackets, with backslashes, -LRB-
// and -RRB-.

import phrases { Tree }
import ./helpers/escaping { slowly_read, slowly_written_kind, slowly_written_text }
import ./helpers/faults { fault_in }
import ./helpers/texts { acme, all_texts }

fn unescaped(atom: Str) -> Text { copy phrases.read_brackets("(N {atom})")[0].items[0].text }

test unescaped {
  `:\)`                   => ":)"
  `\(\ \\`                => `( \`
  `1\/2`                  => `1\/2`
  `\\\a`                  => `\\a`
  `\é\n`                  => `\é\n`
  "a\\\t"                 => `a\`
  "a\\\n"                 => `a\`
  "a\u{a0}\u{c}\u{2028}b" => "a\u{a0}\u{c}\u{2028}b"
}

test "a treebank that doesn't escape its backslashes is misread, unless they're doubled first" {
  expect unescaped(`\\server\share`) == `\server\share`
  expect fault_in(:brackets, "(N ok)\n" + `(S (NFP :\))`) == (2, :unclosed_tree)

  tree = phrases.read_brackets(`(X (N \\\\server\\share) (NFP :\\))` + "\n")[0]
  expect tree.items.map(item => item.text) == [`\\server\share`, `:\`]
}

test "doubling keeps every backslash, unless that looks like a broken-up spelling" {
  expect unescaped(`-\LRB-`.replace(`\`, `\\`)) == "-LRB-"
  for atom in all_texts(["-", "LRB", "-RRB-", `\`, "é"], each(1..7)) {
    if atom.contains(`-\LRB-`) { continue }
    expect unescaped(atom.replace(`\`, `\\`)).count(`\`) == atom.count(`\`)
  }
}

// The texts in a line, which has to be written back as it is.
fn texts_in(line: Str) -> List<Text> {
  trees = phrases.read_brackets(line)
  expect phrases.write_brackets(trees) == line
  trees[0].items.map(item => item.text)
}

test "a treebank's texts are round brackets, and its tags are left alone" {
  expect texts_in(acme) == ["Acme", "(", "Ohio", ")"]
  expect phrases.read_brackets(acme)[0].items.map(item => item.kind)
    == ["NNP", "-LRB-", "NNP", "-RRB-"]
}

test "a spelling may be a part of a text, and is found from left to right" {
  expect texts_in("(X (N f-LRB-x-RRB-) (N -LRB--RRB-) (N -LRB-555-RRB-\\ 0100))\n")
    == ["f(x)", "()", "(555) 0100"]
  expect texts_in("(X (N -LRB-RRB-) (N --RRB--) (N é-LRB-é))\n") == ["(RRB-", "-)-", "é(é"]
}

test "a round bracket in a kind keeps its backslash" {
  tree = Tree.group("-RRB-", [Tree.item("$(", "(")])
  expect phrases.write_brackets([tree]) == `(-RRB- ($\( -LRB-))` + "\n"
  expect phrases.read_brackets(each(`(-RRB- ($\( -LRB-))`, `(-RRB- ($\( \())`)) == [tree]
}

test "other spellings are ordinary text" {
  expect texts_in("(X (N -lrb-) (N -LSB-) (N LRB) (N -LRB) (N RRB-))\n")
    == ["-lrb-", "-LSB-", "LRB", "-LRB", "RRB-"]
  expect texts_in(`(X (N -\LRB-) (N -LRB\-) (N -\\\LRB-))` + "\n")
    == [`-\LRB-`, `-LRB\-`, `-\\LRB-`]
}

test "a backslash doesn't hide a spelling" {
  tree = Tree.item("SYM", `\(^o^)/`)
  expect phrases.read_brackets(each(`(SYM \-LRB-^o^-RRB-/)`, `(SYM \\-LRB-^o^-RRB-/)`)) == [tree]
  expect phrases.write_brackets([tree]) == `(SYM \-LRB-^o^-RRB-/)` + "\n"
}

test "a treebank's text doesn't gain a backslash before a spelling" {
  expect texts_in(`(SYM \-LRB-^o^-RRB-/)` + "\n") == [`\(^o^)/`]
  expect texts_in(`(SYM -LRB-\-RRB-)` + "\n") == [`(\)`]
}

test "a backslash is still doubled in a kind, and before another backslash" {
  (tree, line) = (Tree.item(`\(`, `\\(`), `(\\\( \\\-LRB-)` + "\n")
  expect phrases.write_brackets([tree]) == line
  expect phrases.read_brackets(line) == [tree]
}

test "a spelling that isn't meant is broken up, so that it reads back" {
  expect texts_in(`(X (N -\\LRB-) (N a-\\RRB-b) (N -\\LRB-RRB-) (N -\\LRB-\\RRB-))` + "\n")
    == ["-LRB-", "a-RRB-b", "-LRB)", "-LRB-RRB-"]
}

test "every short atom is escaped by the rule, and reads back" {
  for atom in all_texts(["(", ")", " ", `\`, "é"], each(1..6)) {
    tree = Tree.group(atom, [Tree.item(atom, atom)])
    as_kind = slowly_written_kind(atom)
    as_text = slowly_written_text(atom)
    text = phrases.write_brackets([tree])
    expect text == "({as_kind} ({as_kind} {as_text}))\n"
    expect phrases.read_brackets(text) == [tree]
    expect phrases.read_brackets("({as_kind} ({as_kind} {as_kind}))") == [tree]
  }
}

test "every short atom is read as the model says, unless it has a broken-up spelling" {
  for atom in all_texts(["-", "LRB", "-RRB", `\-`, `\\`, `\(`], each(1..6)) {
    item = phrases.read_brackets("({atom} {atom})")[0].items[0]
    expect item.kind == slowly_read(atom, false)
    if not atom.contains(`-\\LRB-`) { expect item.text == slowly_read(atom, true) }
  }
}

test "every short text reads back, and is written as the model says if that reads back" {
  for atom in all_texts(["-", "LRB", "-RRB", `\`, "(", ")"], each(1..7)) {
    tree = Tree.item(atom, atom)
    written = phrases.write_brackets([tree])
    expect phrases.read_brackets(written) == [tree]

    as_kind = slowly_written_kind(atom)
    as_text = slowly_written_text(atom)
    expect written.starts_with("({as_kind} ")
    expect (written == "({as_kind} {as_text})\n") == (slowly_read(as_text, true) == atom)
  }
}

test "every short atom is written the same way again, unless a backslash is last or doubled" {
  for atom in all_texts(["-", "LRB", "-RRB", "-LRB-", "é", `\`], each(1..6)) {
    if atom.ends_with(`\`) or atom.contains(`\\`) { continue }
    line = "({atom} {atom})\n"
    expect phrases.write_brackets(phrases.read_brackets(line)) == line
  }
}
