// Slow, plain models of how a kind or a text is written and read in brackets.

// The rule for writing a kind in brackets, a character at a time.
pub fn slowly_written_kind(atom: Str) -> Text {
  chars = atom.char_list()
  var written = ""
  for at, char in chars {
    if char is '(' | ')' | ' ' { written.add(`\`) }
    if char == '\\' and (at == chars.size - 1 or chars[at + 1] is '(' | ')' | ' ' | '\\') {
      written.add(`\`)
    }

    written.push_char(char)
  }

  written
}

// The rule for writing an item's text, which knows nothing of breaking up a spelling.
pub fn slowly_written_text(atom: Str) -> Text {
  chars = atom.char_list()
  var written = ""
  for at, char in chars {
    is_doubled = at == chars.size - 1 or chars[at + 1] is ' ' | '\\'
    written.add(match char {
      '(' => "-LRB-"
      ')' => "-RRB-"
      ' ' => `\ `
      '\\' if is_doubled => `\\`
      else => "{char}"
    })
  }

  written
}

// The rule for reading a kind or a text, which knows nothing of breaking up a spelling.
pub fn slowly_read(atom: Str, is_text: Bool) -> Text {
  var meanings: List<(Str, Str)> = [(`\(`, "("), (`\)`, ")"), (`\ `, " "), (`\\`, `\`)]
  if is_text { meanings += [("-LRB-", "("), ("-RRB-", ")")] }
  for (written, meaning) in meanings {
    if atom.strip_prefix(written) is some(rest) { return meaning + slowly_read(rest, is_text) }
  }

  if atom.is_empty() { "" } else { atom[..1] + slowly_read(atom[1..], is_text) }
}
