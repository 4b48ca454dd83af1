// How a kind or a text is spelled in brackets. Either one is called a word here.

import ./faults { is_unbroken }

part proofs/escaping

pub const ends_word = ascii_set("() \t\r\n")

// A backslash before one of these stands for it. Any other backslash is itself.
const escapable = ascii_set("() \\")

// Brackets and spaces get a backslash. So does a backslash that's last, or is before one of the
// four.
pub spec fn escaped(word: [u8]) -> [u8] {
  claim result.size >= word.size

  first = word.first() else return []
  is_escaped = first is '(' | ')' | ' '
    or (first == '\\' and (word.size == 1 or word[1] is '(' | ')' | ' ' | '\\'))
  (if is_escaped { ['\\', first] } else { [first] }) + escaped(word[1..])
}

// Whether the word is at this position, with a blank or a bracket after it.
pub spec fn has_word(text: [u8], at: Int, word: [u8]) -> Bool {
  end = at + escaped(word).size
  is_unbroken(word)
    and 0 <= at
    and end < text.size
    and appears_at(text, escaped(word), at)
    and ends_word.has(text[end])
}

// Reads the word at a position, which may be empty, and moves past it.
pub fn read_word(text: Str, edit at: Size) -> Text {
  proved require text.is_boundary(at)
  claim old at <= at <= text.size
  claim every expected: Text {
    if has_word(text, old at, expected) {
      result == expected and at == old at + escaped(expected).size
    }
  } by {
    word_reads_back(text, old at, expected)
  }

  // What's between from and at hasn't been added yet.
  var word = "", from = at
  while at < text.size and not ends_word.has(text[at]) {
    invariant old at <= from <= at <= text.size, text.is_boundary(from)
    invariant word_at(text, old at) == word + text.bytes[from..at] + word_at(text, at)
    invariant word_end(text, old at) == word_end(text, at)

    if text[at] == '\\' and at + 1 < text.size and escapable.has(text[at + 1]) {
      word.add(text[from..at])
      at += 1
      from = at
    }

    at += 1
  }

  word.add(text[from..at])
  word
}

pub fn write_word(edit out: Text, word: Str) {
  claim out == old out + escaped(word)

  var from: Size = 0
  for at in 0..word.size {
    invariant out + word.bytes[from..at] + escaped(word.bytes[at..]) == old out + escaped(word)

    needs_escape = if word[at] == '\\' {
      at + 1 == word.size or escapable.has(word[at + 1])
    } else {
      escapable.has(word[at])
    }

    if needs_escape {
      out.add(word[from..at])
      out.push('\\')
      from = at
    }
  }

  out.add(word[from..])
}
