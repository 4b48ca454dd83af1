// Byte order marks that aren't at the start of a text, as when files are joined.

import phrases { ReadError }
import ./helpers/texts { all_texts, go_home, one_word, tabbed }

const mark = "\u{feff}"

// The line where the message names a mark, if it doesn't say that the text begins with one.
fn named_line(error: ReadError) -> Int? {
  message = "{error}"
  if message.contains("byte order mark") and not message.contains("begins") {
    error.line
  } else {
    none
  }
}

fn conllu_fault(text: Str) -> ReadError? {
  _ = phrases.read_conllu(text) catch e { return e }
  none
}

fn brackets_fault(text: Str) -> ReadError? {
  _ = phrases.read_brackets(text) catch e { return e }
  none
}

test "a mark between joined CoNLL-U files is named at its own line" {
  expect conllu_fault(one_word + mark + each(go_home, one_word)) is some(e) and named_line(e) == 3
}

test "a mark between trees is named at its own line" {
  expect brackets_fault("(N a)\n{mark}(N b)\n") is some(e) and named_line(e) == 2
  expect brackets_fault("(N a){mark}(N b)\n") is some(e) and named_line(e) == 1
}

test "a mark in a word is an ordinary character" {
  line = "(N {mark}a)\n"
  trees = phrases.read_brackets(line)
  expect trees == [phrases.Tree.item("N", "{mark}a")]
  expect phrases.write_brackets(trees) == line

  text = one_word.replace("a", "{mark}a")
  sentences = phrases.read_conllu(text)
  expect sentences.map(sentence => sentence.links.items) == [trees[0].items]
  expect phrases.write_conllu(sentences) == text
}

test "an earlier fault comes before a mark" {
  expect brackets_fault("(NP)\n{mark}(N b)") == ReadError { line: 1, reason: :empty_brackets }
  expect conllu_fault("# a\n\n{mark}{one_word}") == ReadError { line: 1, reason: :no_words }
}

// The tests below make texts with ~, an ordinary character, and then put a mark in place of each.
fn marked(plain: Str) -> Text { plain.replace("~", mark) }

fn expect_named(fault: ReadError?, line: Int, text: Str) {
  if text.starts_with(mark) {
    expect fault == ReadError { line, reason: :byte_order_mark }
  } else {
    expect fault is some(error) and named_line(error) == line
  }
}

test "in every short text of brackets, a mark is named just when only whole trees are before it" {
  for plain in all_texts(["(", ")", "a", "\n", "(a b)", "~"], each(1..7)) {
    text = marked(plain)
    outside = List
      .filled_by(plain.size, at => at)
      .first_where(at => plain[at] == '~' and brackets_fault(plain[..at]) is none)
    if outside is some(at) {
      expect_named(brackets_fault(text), 1 + plain[..at].count("\n"), text)
    } else if brackets_fault(plain) is some(error) {
      expect brackets_fault(text) == error
    } else {
      expect phrases.write_brackets(phrases.read_brackets(text))
        == marked(phrases.write_brackets(phrases.read_brackets(plain)))
    }
  }
}

test "in every short CoNLL-U text, a mark is named just when it begins the first line that's wrong" {
  words = ["1|a|_|N|_|_|0|_|_|_\n", "2|~|_|N|_|_|0|_|_|_\n"].map(line => tabbed(line))
  for plain in all_texts([words[0], words[1], "#", "\n", "\r", " ", "~"], each(1..6)) {
    text = marked(plain)
    lines = plain.split('\n').list()
    if conllu_fault(plain) is some(error) {
      if lines[error.line - 1].starts_with("~") {
        expect_named(conllu_fault(text), error.line, text)
      } else {
        expect conllu_fault(text) == error
      }
    } else {
      expect not lines.any(line => line.starts_with("~"))
      expect phrases.write_conllu(phrases.read_conllu(text))
        == marked(phrases.write_conllu(phrases.read_conllu(plain)))
    }
  }
}
