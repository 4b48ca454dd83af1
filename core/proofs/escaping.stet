// Why an escaped word reads back.

part of escaping

// The word's next byte, and how many bytes spell it.
spec fn next_at(text: [u8], at: Int, role: Role) -> (u8, Int) {
  require 0 <= at < text.size

  if role == :text and text[at] == '-' {
    if has_letters(text, at + 1) and text.get(at + 4) == '-' {
      return (if text[at + 1] == 'L' { '(' } else { ')' }, 5)
    }

    is_broken_up = text.get(at + 1) == '\\' and text.get(at + 2) == '\\'
    if is_broken_up and has_letters(text, at + 3) and text.get(at + 6) == '-' { return ('-', 3) }
  }

  if text[at] == '\\' and text.get(at + 1) is some(next) and escapable.has(next) {
    (next, 2)
  } else {
    (text[at], 1)
  }
}

spec fn word_at(text: [u8], at: Int, role: Role) -> [u8] {
  decreases text.size - at

  if not 0 <= at < text.size or ends_word.has(text[at]) { return [] }
  (byte, width) = next_at(text, at, role)
  [byte] + word_at(text, at + width, role)
}

spec fn word_end(text: [u8], at: Int, role: Role) -> Int {
  decreases text.size - at

  if not 0 <= at < text.size or ends_word.has(text[at]) { return at }
  word_end(text, at + next_at(text, at, role).1, role)
}

proof fn word_reads_back(text: [u8], at: Int, word: [u8], role: Role) {
  decreases word.size
  claim if has_word(text, at, word, role) {
    word_at(text, at, role) == word and word_end(text, at, role) == at + escaped(word, role).size
  }

  if word.size > 0 and has_word(text, at, word, role) {
    word_reads_back(text, at + first_escaped(word, role).size, word[1..], role)
  }
}
