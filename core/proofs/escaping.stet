// Why an escaped word reads back.

part of escaping

// How many bytes spell the word's next one.
spec fn width(text: [u8], at: Int) -> Int {
  if text.get(at) == '\\' and text.get(at + 1) is some(next) and escapable.has(next) {
    2
  } else {
    1
  }
}

spec fn word_at(text: [u8], at: Int) -> [u8] {
  decreases text.size - at

  if not 0 <= at < text.size or ends_word.has(text[at]) { return [] }
  next = at + width(text, at)
  [text[next - 1]] + word_at(text, next)
}

spec fn word_end(text: [u8], at: Int) -> Int {
  decreases text.size - at

  if not 0 <= at < text.size or ends_word.has(text[at]) { return at }
  word_end(text, at + width(text, at))
}

proof fn word_reads_back(text: [u8], at: Int, word: [u8]) {
  decreases word.size
  claim if has_word(text, at, word) {
    word_at(text, at) == word and word_end(text, at) == at + escaped(word).size
  }

  if word.size > 0 and has_word(text, at, word) {
    next = at + escaped(word).size - escaped(word[1..]).size
    word_reads_back(text, next, word[1..])
  }
}
