// Byte order marks that aren't at the start of a text, as when files are joined.

import phrases { ReadError }
import ./texts { go_home, one_word }

const mark = "\u{feff}"

// The line where the message names a mark, if it doesn't say that the text begins with one.
fn named_line(error: ReadError) -> Int? {
  message = "{error}"
  if message.contains("byte order mark") and not message.contains("begins") {
    error.line
  } else {
    none
  }
}

fn conllu_fault(text: Str) -> ReadError? {
  _ = phrases.read_conllu(text) catch e { return e }
  none
}

fn brackets_fault(text: Str) -> ReadError? {
  _ = phrases.read_brackets(text) catch e { return e }
  none
}

test "a mark between joined CoNLL-U files is named at its own line" {
  expect conllu_fault(one_word + mark + each(go_home, one_word)) is some(e) and named_line(e) == 3
}

test "a mark between trees is named at its own line" {
  expect brackets_fault("(N a)\n{mark}(N b)\n") is some(e) and named_line(e) == 2
  expect brackets_fault("(N a){mark}(N b)\n") is some(e) and named_line(e) == 1
}

test "a mark in a word is an ordinary character" {
  line = "(N {mark}a)\n"
  trees = phrases.read_brackets(line)
  expect trees == [phrases.Tree.item("N", "{mark}a")]
  expect phrases.write_brackets(trees) == line

  text = one_word.replace("a", "{mark}a")
  sentences = phrases.read_conllu(text)
  expect sentences.map(sentence => sentence.links.items) == [trees[0].items]
  expect phrases.write_conllu(sentences) == text
}

test "an earlier fault comes before a mark" {
  expect brackets_fault("(NP)\n{mark}(N b)") == ReadError { line: 1, reason: :empty_brackets }
  expect conllu_fault("# a\n\n{mark}{one_word}") == ReadError { line: 1, reason: :no_words }
}
