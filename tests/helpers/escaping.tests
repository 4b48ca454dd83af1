// Slow, plain models of how a kind or a text is written and read in brackets.

// The rule for writing a kind in brackets, a character at a time.
pub fn slowly_escaped(word: Str) -> Text {
  chars = word.char_list()
  var escaped = ""
  for at, char in chars {
    if char is '(' | ')' | ' ' { escaped.add(`\`) }
    if char == '\\' and (at == chars.size - 1 or chars[at + 1] is '(' | ')' | ' ' | '\\') {
      escaped.add(`\`)
    }

    escaped.push_char(char)
  }

  escaped
}

// The rule for writing an item's text, which knows nothing of breaking up a spelling.
pub fn slowly_spelled(word: Str) -> Text {
  chars = word.char_list()
  var spelled = ""
  for at, char in chars {
    is_doubled = at == chars.size - 1 or chars[at + 1] is ' ' | '\\'
    spelled.add(match char {
      '(' => "-LRB-"
      ')' => "-RRB-"
      ' ' => `\ `
      '\\' if is_doubled => `\\`
      else => "{char}"
    })
  }

  spelled
}

// The rule for reading a kind or a text, which knows nothing of breaking up a spelling.
pub fn slowly_read(word: Str, is_text: Bool) -> Text {
  var meanings: List<(Str, Str)> = [(`\(`, "("), (`\)`, ")"), (`\ `, " "), (`\\`, `\`)]
  if is_text { meanings += [("-LRB-", "("), ("-RRB-", ")")] }
  for (spelling, meaning) in meanings {
    if word.strip_prefix(spelling) is some(rest) { return meaning + slowly_read(rest, is_text) }
  }

  if word.is_empty() { "" } else { word[..1] + slowly_read(word[1..], is_text) }
}
