// How a kind or a text is spelled in brackets. Either one is called a word here.

import ./faults { is_unbroken_spec }

part proofs/escaping

// Only an item's text spells round brackets as a treebank does.
pub type Role = kind | text

pub const ends_word = ascii_set("() \t\r\n")

// A backslash before one of these stands for it. Any other backslash is itself.
const escapable = ascii_set("() \\")

// Every other byte is always written as it is.
const may_change = ascii_set("() \\-")

pub spec fn escaped(word: [u8], role: Role) -> [u8] {
  claim result.size >= word.size

  if word.is_empty() { [] } else { first_escaped(word, role) + escaped(word[1..], role) }
}

// How the first byte is written, which may depend on those after it.
spec fn first_escaped(word: [u8], role: Role) -> [u8] {
  require word.size > 0

  if role == :kind { first_of_kind(word) } else { first_of_text(word) }
}

// Spaces and round brackets get a backslash. So does a backslash that's last, or is before one of
// those or another backslash.
spec fn first_of_kind(kind: [u8]) -> [u8] {
  require kind.size > 0

  first = kind[0]
  is_escaped = first is '(' | ')' | ' '
    or (first == '\\' and (kind.size == 1 or kind[1] is '(' | ')' | ' ' | '\\'))
  if is_escaped { ['\\', first] } else { [first] }
}

// Round brackets are spelled, and two backslashes follow a hyphen that would be read as part of a
// spelling. Spaces get a backslash. So does a backslash that's last, or is before a space or
// another backslash.
spec fn first_of_text(text: [u8]) -> [u8] {
  require text.size > 0

  first = text[0]
  if first == '(' { return ['-', 'L', 'R', 'B', '-'] }
  if first == ')' { return ['-', 'R', 'R', 'B', '-'] }
  if first == '-' and has_letters(text, 1) and text.size > 4 and text[4] is '-' | '(' | ')' {
    return ['-', '\\', '\\']
  }

  is_escaped = first == ' ' or (first == '\\' and (text.size == 1 or text[1] is ' ' | '\\'))
  if is_escaped { ['\\', first] } else { [first] }
}

// Whether LRB or RRB is at this position.
spec fn has_letters(text: [u8], at: Int) -> Bool {
  (text.get(at) == 'L' or text.get(at) == 'R')
    and text.get(at + 1) == 'R'
    and text.get(at + 2) == 'B'
}

// Whether the word is at this position, with a blank or a bracket after it.
pub spec fn has_word(text: [u8], at: Int, word: [u8], role: Role) -> Bool {
  end = at + escaped(word, role).size
  is_unbroken_spec(word)
    and 0 <= at
    and end < text.size
    and appears_at(text, escaped(word, role), at)
    and ends_word.has(text[end])
}

// Whether this is a word that a treebank could have, with no blank or round bracket, and no
// backslash at its end or before another.
spec fn is_treebank_word(spelled: [u8]) -> Bool {
  every at, byte in spelled {
    not ends_word.has(byte)
      and if byte == '\\' { at + 1 < spelled.size and spelled[at + 1] != '\\' }
  }
}

// What a treebank's word stands for.
spec fn meaning_of(spelled: [u8]) -> [u8] {
  decreases spelled.size

  match spelled {
    [] => []
    ['-', 'L', 'R', 'B', '-', ..] => ['('] + meaning_of(spelled[5..])
    ['-', 'R', 'R', 'B', '-', ..] => [')'] + meaning_of(spelled[5..])
    else => [spelled[0]] + meaning_of(spelled[1..])
  }
}

// A treebank's kind is read as it is, and its text as what it stands for. Either would be written
// the same way again.
spec fn keeps_treebank_spelling(spelled: [u8], role: Role, word: [u8]) -> Bool {
  if is_treebank_word(spelled) {
    word == (if role == :text { meaning_of(spelled) } else { spelled })
      and escaped(word, role) == spelled
  }
}

// Reads the word at a position, which may be empty, and moves past it.
pub fn read_word(text: Str, edit at: Size, role: Role) -> Text {
  proved require text.is_boundary(at)
  claim old at <= at <= text.size
  claim every expected: Text {
    if has_word(text, old at, expected, role) {
      result == expected and at == old at + escaped(expected, role).size
    }
  } by {
    word_reads_back(text, old at, expected, role)
  }

  claim keeps_treebank_spelling(text.bytes[old at..at], role, result) by {
    treebank_words_are_read(text, old at, role)
    if is_treebank_word(text.bytes[old at..at]) {
      treebank_words_come_back(text.bytes[old at..at])
      plain_kinds_are_left_alone(text.bytes[old at..at])
    }
  }

  // What's between from and at hasn't been added yet.
  var word = "", from = at
  while at < text.size and not ends_word.has(text[at]) {
    invariant old at <= from <= at <= text.size, text.is_boundary(from)
    invariant word_at(text, old at, role) == word + text.bytes[from..at] + word_at(text, at, role)
    invariant word_end(text, old at, role) == word_end(text, at, role)

    if text[at] == '-' and role == :text and read_spelling(text.bytes[at..]) is some((char, size)) {
      word.add(text[from..at])
      word.push(char)
      at += size
      from = at
    } else if text[at] == '\\' and at + 1 < text.size and escapable.has(text[at + 1]) {
      word.add(text[from..at])
      from = at + 1
      at += 2
    } else {
      at += 1
    }
  }

  word.add(text[from..at])
  word
}

// If this part of a text begins with a spelling, the character that it stands for, and its size.
fn read_spelling(rest: [u8]) -> (Ascii, Size)? {
  match rest {
    ['-', 'L', 'R', 'B', '-', ..] => ('(', 5)
    ['-', 'R', 'R', 'B', '-', ..] => (')', 5)
    ['-', '\\', '\\', 'L' | 'R', 'R', 'B', '-', ..] => ('-', 3)
    else => none
  }
}

pub fn write_word(edit out: Text, word: Str, role: Role) {
  claim out == old out + escaped(word, role)

  var from: Size = 0
  for at in 0..word.size {
    invariant out + word.bytes[from..at] + escaped(word.bytes[at..], role)
      == old out + escaped(word, role)

    if not may_change.has(word[at]) { continue }
    rest = word.bytes[at..]
    escape = if role == :kind { escape_in_kind(rest) } else { escape_in_text(rest) }
    match escape {
      :plain => {}
      :backslash => {
        out.add(word[from..at])
        out.push('\\')
        from = at
      }
      :spelled(spelling) => {
        out.add(word[from..at])
        out.add(spelling)
        from = at + 1
      }
    }
  }

  out.add(word[from..])
}

// A byte is written as it is, or after a backslash, or is replaced by a spelling.
type Escape = plain | backslash | spelled(Str)

// How the first byte of this part of a kind is written.
fn escape_in_kind(rest: [u8]) -> Escape {
  match rest {
    ['(' | ')' | ' ', ..] => :backslash
    ['\\'] | ['\\', '(' | ')' | ' ' | '\\', ..] => :backslash
    else => :plain
  }
}

// How the first byte of this part of a text is written.
fn escape_in_text(rest: [u8]) -> Escape {
  match rest {
    ['(', ..] => :spelled("-LRB-")
    [')', ..] => :spelled("-RRB-")
    [' ', ..] => :backslash
    // A backslash is safe before a round bracket, whose spelling begins with a hyphen.
    ['\\'] | ['\\', ' ' | '\\', ..] => :backslash
    // Written plainly, this hyphen would be read as the start of a spelling. It takes two
    // backslashes to say that it isn't, since one would stand for itself.
    ['-', 'L' | 'R', 'R', 'B', '-' | '(' | ')', ..] => :spelled(`-\\`)
    else => :plain
  }
}
