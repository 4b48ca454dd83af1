// Why an escaped word reads back, and why a treebank's words keep their spelling.

part of escaping

// The word's next byte, and how many bytes spell it.
spec fn next_at(text: [u8], at: Int, role: Role) -> (u8, Int) {
  require 0 <= at < text.size

  if role == :text and text[at] == '-' {
    if has_letters(text, at + 1) and text.get(at + 4) == '-' {
      return (if text[at + 1] == 'L' { '(' } else { ')' }, 5)
    }

    is_broken_up = text.get(at + 1) == '\\' and text.get(at + 2) == '\\'
    if is_broken_up and has_letters(text, at + 3) and text.get(at + 6) == '-' { return ('-', 3) }
  }

  if text[at] == '\\' and text.get(at + 1) is some(next) and escapable.has(next) {
    (next, 2)
  } else {
    (text[at], 1)
  }
}

spec fn word_at(text: [u8], at: Int, role: Role) -> [u8] {
  decreases text.size - at

  if not 0 <= at < text.size or ends_word.has(text[at]) { return [] }
  (byte, width) = next_at(text, at, role)
  [byte] + word_at(text, at + width, role)
}

spec fn word_end(text: [u8], at: Int, role: Role) -> Int {
  decreases text.size - at

  if not 0 <= at < text.size or ends_word.has(text[at]) { return at }
  word_end(text, at + next_at(text, at, role).1, role)
}

proof fn word_reads_back(text: [u8], at: Int, word: [u8], role: Role) {
  decreases word.size
  claim if has_word(text, at, word, role) {
    word_at(text, at, role) == word and word_end(text, at, role) == at + escaped(word, role).size
  }

  if word.size > 0 and has_word(text, at, word, role) {
    word_reads_back(text, at + first_escaped(word, role).size, word[1..], role)
  }
}

// No text is written with a round bracket in it, even after a backslash.
pub proof fn texts_are_written_without_brackets(word: [u8]) {
  decreases word.size
  claim every byte in escaped(word, :text) { byte != '(' and byte != ')' }

  if word.size > 0 { texts_are_written_without_brackets(word[1..]) }
}

// A kind such as -LRB- is written as it is.
proof fn plain_kinds_are_left_alone(kind: [u8]) {
  require is_treebank_word(kind)
  decreases kind.size
  claim escaped(kind, :kind) == kind

  if kind.size > 0 { plain_kinds_are_left_alone(kind[1..]) }
}

proof fn treebank_words_are_read(text: [u8], at: Int, role: Role) {
  require 0 <= at <= text.size
  decreases text.size - at

  spec end = word_end(text, at, role)
  claim at <= end <= text.size and (end == text.size or ends_word.has(text[end]))
  claim if is_treebank_word(text[at..end]) {
    word_at(text, at, role) == if role == :text { meaning_of(text[at..end]) } else { text[at..end] }
  }

  if at < text.size and not ends_word.has(text[at]) {
    treebank_words_are_read(text, at + next_at(text, at, role).1, role)
  }
}

proof fn treebank_words_come_back(spelled: [u8]) {
  require is_treebank_word(spelled)
  decreases spelled.size
  claim escaped(meaning_of(spelled), :text) == spelled

  if spelled.size > 0 {
    spec size = if spelled[0] == '-' and has_letters(spelled, 1) and spelled.get(4) == '-' {
      5
    } else {
      1
    }

    treebank_words_come_back(spelled[size..])
    prove meaning_of(spelled)[1..] == meaning_of(spelled[size..])
    prove first_escaped(meaning_of(spelled), :text) == spelled[..size]
  }
}
