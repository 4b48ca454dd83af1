// How kinds and texts are read and written in brackets, with backslashes, -LRB- and -RRB-.

import phrases { Tree }
import ./helpers/escaping { slowly_escaped, slowly_read, slowly_spelled }
import ./helpers/faults { fault_in }
import ./helpers/texts { acme, all_texts }

fn unescaped(word: Str) -> Text { copy phrases.read_brackets("(N {word})")[0].items[0].text }

test unescaped {
  `:\)`                   => ":)"
  `\(\ \\`                => `( \`
  `1\/2`                  => `1\/2`
  `\\\a`                  => `\\a`
  `\é\n`                  => `\é\n`
  "a\\\t"                 => `a\`
  "a\\\n"                 => `a\`
  "a\u{a0}\u{c}\u{2028}b" => "a\u{a0}\u{c}\u{2028}b"
}

test "a treebank that doesn't escape its backslashes is misread, unless they're doubled first" {
  expect unescaped(`\\server\share`) == `\server\share`
  expect fault_in(:brackets, "(N ok)\n" + `(S (NFP :\))`) == (2, :unclosed_tree)

  tree = phrases.read_brackets(`(X (N \\\\server\\share) (NFP :\\))` + "\n")[0]
  expect tree.items.map(item => item.text) == [`\\server\share`, `:\`]
}

test "doubling keeps every backslash, unless that looks like a broken-up spelling" {
  expect unescaped(`-\LRB-`.replace(`\`, `\\`)) == "-LRB-"
  for word in all_texts(["-", "LRB", "-RRB-", `\`, "é"], each(1..7)) {
    if word.contains(`-\LRB-`) { continue }
    expect unescaped(word.replace(`\`, `\\`)).count(`\`) == word.count(`\`)
  }
}

// The texts in a line, which has to be written back as it is.
fn texts_in(line: Str) -> List<Text> {
  trees = phrases.read_brackets(line)
  expect phrases.write_brackets(trees) == line
  trees[0].items.map(item => item.text)
}

test "a treebank's words are round brackets, and its tags are left alone" {
  expect texts_in(acme) == ["Acme", "(", "Ohio", ")"]
  expect phrases.read_brackets(acme)[0].items.map(item => item.kind)
    == ["NNP", "-LRB-", "NNP", "-RRB-"]
}

test "a spelling may be a part of a text, and is found from left to right" {
  expect texts_in("(X (N f-LRB-x-RRB-) (N -LRB--RRB-) (N -LRB-555-RRB-\\ 0100))\n")
    == ["f(x)", "()", "(555) 0100"]
  expect texts_in("(X (N -LRB-RRB-) (N --RRB--) (N é-LRB-é))\n") == ["(RRB-", "-)-", "é(é"]
}

test "a round bracket in a kind keeps its backslash" {
  tree = Tree.group("-RRB-", [Tree.item("$(", "(")])
  expect phrases.write_brackets([tree]) == `(-RRB- ($\( -LRB-))` + "\n"
  expect phrases.read_brackets(each(`(-RRB- ($\( -LRB-))`, `(-RRB- ($\( \())`)) == [tree]
}

test "other spellings are ordinary text" {
  expect texts_in("(X (N -lrb-) (N -LSB-) (N LRB) (N -LRB) (N RRB-))\n")
    == ["-lrb-", "-LSB-", "LRB", "-LRB", "RRB-"]
  expect texts_in(`(X (N -\LRB-) (N -LRB\-) (N -\\\LRB-))` + "\n")
    == [`-\LRB-`, `-LRB\-`, `-\\LRB-`]
}

test "a backslash doesn't hide a spelling" {
  tree = Tree.item("SYM", `\(^o^)/`)
  expect phrases.read_brackets(each(`(SYM \-LRB-^o^-RRB-/)`, `(SYM \\-LRB-^o^-RRB-/)`)) == [tree]
  expect phrases.write_brackets([tree]) == `(SYM \-LRB-^o^-RRB-/)` + "\n"
}

test "a treebank's word doesn't gain a backslash before a spelling" {
  expect texts_in(`(SYM \-LRB-^o^-RRB-/)` + "\n") == [`\(^o^)/`]
  expect texts_in(`(SYM -LRB-\-RRB-)` + "\n") == [`(\)`]
}

test "a backslash is still doubled in a kind, and before another backslash" {
  (tree, line) = (Tree.item(`\(`, `\\(`), `(\\\( \\\-LRB-)` + "\n")
  expect phrases.write_brackets([tree]) == line
  expect phrases.read_brackets(line) == [tree]
}

test "a spelling that isn't meant is broken up, so that it reads back" {
  expect texts_in(`(X (N -\\LRB-) (N a-\\RRB-b) (N -\\LRB-RRB-) (N -\\LRB-\\RRB-))` + "\n")
    == ["-LRB-", "a-RRB-b", "-LRB)", "-LRB-RRB-"]
}

test "every short word is escaped by the rule, and reads back" {
  for word in all_texts(["(", ")", " ", `\`, "é"], each(1..6)) {
    tree = Tree.group(word, [Tree.item(word, word)])
    escaped = slowly_escaped(word)
    spelled = slowly_spelled(word)
    text = phrases.write_brackets([tree])
    expect text == "({escaped} ({escaped} {spelled}))\n"
    expect phrases.read_brackets(text) == [tree]
    expect phrases.read_brackets("({escaped} ({escaped} {escaped}))") == [tree]
  }
}

test "every short word is read as the model says, unless it has a broken-up spelling" {
  for word in all_texts(["-", "LRB", "-RRB", `\-`, `\\`, `\(`], each(1..6)) {
    item = phrases.read_brackets("({word} {word})")[0].items[0]
    expect item.kind == slowly_read(word, false)
    if not word.contains(`-\\LRB-`) { expect item.text == slowly_read(word, true) }
  }
}

test "every short text reads back, and is written as the model says if that reads back" {
  for word in all_texts(["-", "LRB", "-RRB", `\`, "(", ")"], each(1..7)) {
    tree = Tree.item(word, word)
    written = phrases.write_brackets([tree])
    expect phrases.read_brackets(written) == [tree]

    escaped = slowly_escaped(word)
    spelled = slowly_spelled(word)
    expect written.starts_with("({escaped} ")
    expect (written == "({escaped} {spelled})\n") == (slowly_read(spelled, true) == word)
  }
}

test "every short word is spelled the same way again, unless a backslash is last or doubled" {
  for word in all_texts(["-", "LRB", "-RRB", "-LRB-", "é", `\`], each(1..6)) {
    if word.ends_with(`\`) or word.contains(`\\`) { continue }
    line = "({word} {word})\n"
    expect phrases.write_brackets(phrases.read_brackets(line)) == line
  }
}
