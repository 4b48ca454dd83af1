// How a kind or a text is spelled in brackets. Either one is called a word here.

pub const ends_word = ascii_set("() \t\r\n")

// A backslash before one of these stands for it. Any other backslash is itself.
const escapable = ascii_set("() \\")

// Reads the word at a position, which may be empty, and moves past it.
pub fn read_word(text: Str, edit at: Size) -> Text {
  proved require text.is_boundary(at)
  claim old at <= at <= text.size

  // What's between from and at hasn't been added yet.
  var word = "", from = at
  while at < text.size and not ends_word.has(text[at]) {
    invariant old at <= from <= at <= text.size, text.is_boundary(from)

    if text[at] == '\\' and at + 1 < text.size and escapable.has(text[at + 1]) {
      word.add(text[from..at])
      at += 1
      from = at
    }

    at += 1
  }

  word.add(text[from..at])
  word
}

pub fn write_word(edit out: Text, word: Str) {
  var from: Size = 0
  for at in 0..word.size {
    needs_escape = if word[at] == '\\' {
      at + 1 == word.size or escapable.has(word[at + 1])
    } else {
      escapable.has(word[at])
    }

    if needs_escape {
      out.add(word[from..at])
      out.push('\\')
      from = at
    }
  }

  out.add(word[from..])
}
