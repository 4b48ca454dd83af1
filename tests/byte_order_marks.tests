// Byte order marks, at the start of a text or later, as when files are joined.

import phrases { ReadError, ReadReason }
import ./helpers/faults { Form, fault_in }
import ./helpers/texts {
  acme, acme_conllu, all_texts, dog_bites, go_home, one_word, tabbed, to_the_sea,
}

const mark = "\u{feff}"

test "a mark at the start of brackets is refused by name, whatever follows" {
  text = mark + each("(N a)", "", "\n(N a)", "(N a b)", acme)
  expect fault_in(:brackets, text) == (1, :byte_order_mark)
}

test "a mark at the start of CoNLL-U is refused by name, whatever follows" {
  text = mark + each(to_the_sea, dog_bites, acme_conllu, "", "\n" + dog_bites, "a\rb")
  kind_column = each(phrases.KindColumn.all)
  expect phrases.read_conllu(text, kind_column) fails ReadError {
    line: 1,
    reason: :byte_order_mark,
  }
}

test "a mark that begins a line inside a sentence is named at that line" {
  expect fault_in(:conllu, dog_bites.replace_first("1\ta", "{mark}1\ta")) == (2, :stray_mark)
}

test "a mark between joined CoNLL-U files is named at its own line" {
  expect fault_in(:conllu, one_word + mark + each(go_home, one_word)) == (3, :stray_mark)
}

test "a mark between trees is named at its own line" {
  expect fault_in(:brackets, "(N a)\n{mark}(N b)\n") == (2, :stray_mark)
  expect fault_in(:brackets, "(N a){mark}(N b)\n") == (1, :stray_mark)
}

test "a later mark is named outside a tree, and is an ordinary character inside one" {
  expect fault_in(:brackets, "(N ok)\n{mark}(N a)") == (2, :stray_mark)
  expect fault_in(:brackets, "(N ok)\n(S (N a)\n{mark}(N b))") == (3, :stray_text)
  expect phrases.read_brackets("(N {mark}a)")[0].items[0].text == "{mark}a"
}

test "a mark in an item's text is an ordinary character" {
  line = "(N {mark}a)\n"
  trees = phrases.read_brackets(line)
  expect trees == [phrases.Tree.item("N", "{mark}a")]
  expect phrases.write_brackets(trees) == line

  text = one_word.replace("a", "{mark}a")
  sentences = phrases.read_conllu(text)
  expect sentences.map(sentence => sentence.links.items) == [trees[0].items]
  expect phrases.write_conllu(sentences) == text
}

test "an earlier fault comes before a mark" {
  expect fault_in(:brackets, "(NP)\n{mark}(N b)") == (1, :empty_brackets)
  expect fault_in(:conllu, "# a\n\n{mark}{one_word}") == (1, :no_words)
}

// The tests below make texts with ~, an ordinary character, and then put a mark in place of each.
fn marked(plain: Str) -> Text { plain.replace("~", mark) }

fn expect_named(form: Form, text: Str, line: Int) {
  reason: ReadReason = if text.starts_with(mark) { :byte_order_mark } else { :stray_mark }
  expect fault_in(form, text) == (line, reason)
}

test "in every short text of brackets, a mark is named just when only whole trees are before it" {
  for plain in all_texts(["(", ")", "a", "\n", "(a b)", "~"], each(1..7)) {
    text = marked(plain)
    outside = List
      .filled_by(plain.size, at => at)
      .first_where(at => plain[at] == '~' and fault_in(:brackets, plain[..at]) is none)
    if outside is some(at) {
      expect_named(:brackets, text, 1 + plain[..at].count("\n"))
    } else if fault_in(:brackets, plain) is some(fault) {
      expect fault_in(:brackets, text) == fault
    } else {
      expect phrases.write_brackets(phrases.read_brackets(text))
        == marked(phrases.write_brackets(phrases.read_brackets(plain)))
    }
  }
}

test "in every short CoNLL-U text, a mark is named just when it begins the first line that's wrong" {
  words = ["1|a|_|N|_|_|0|_|_|_\n", "2|~|_|N|_|_|0|_|_|_\n"].map(line => tabbed(line))
  for plain in all_texts([words[0], words[1], "#", "\n", "\r", " ", "~"], each(1..6)) {
    text = marked(plain)
    lines = plain.split('\n').list()
    if fault_in(:conllu, plain) is some((line, reason)) {
      if lines[line - 1].starts_with("~") {
        expect_named(:conllu, text, line)
      } else {
        expect fault_in(:conllu, text) == (line, reason)
      }
    } else {
      expect not lines.any(line => line.starts_with("~"))
      expect phrases.write_conllu(phrases.read_conllu(text))
        == marked(phrases.write_conllu(phrases.read_conllu(plain)))
    }
  }
}
