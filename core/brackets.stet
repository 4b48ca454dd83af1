// Reads trees in brackets, as in "(NP (D the) (N dog))".

import ./escaping { ends_word, read_word }
import ./faults { ReadError, ReadReason }
import ./item { Item }
import ./tree { Group, Tree }

const blanks = ascii_set(" \t\r\n")

// A tree's text is a row of these. A group's bracket opens together with its kind.
type Piece = open(Text) | item(Item) | close

// A group whose bracket hasn't closed yet.
data OpenGroup { kind: Text, start: Size }

pub fn read(text: Str) -> List<Tree> fails ReadError {
  var trees = List<Tree>(), at: Size = text.bytes.skip(0, blanks)
  while at < text.size {
    start = at
    tree = read_tree(text, edit at) catch reason {
      fault = if reason is :unclosed_tree { start } else { at }
      fail ReadError { line: 1 + text.bytes[..fault].count(byte => byte == '\n'), reason }
    }

    trees.push(tree)
  }

  trees
}

// Moves past a tree and the blanks after it. If it fails, it stops on the line of the fault.
fn read_tree(text: Str, edit at: Size) -> Tree fails ReadReason {
  var items = List<Item>(), groups = List<Group>(), open = List<OpenGroup>()
  loop {
    match take read_piece(text, edit at) {
      :open(kind) => open.push(OpenGroup { kind, start: items.size })
      :item(item) => items.push(item)
      :close => {
        OpenGroup { kind, start } = open.pop() else fail :stray_bracket
        if start == items.size { fail :empty_brackets }
        groups.push(Group { kind, start, end: items.size })
      }
    }

    at = text.bytes.skip(at, blanks)
    if open.is_empty() {
      return Tree.new(items, groups) catch _ { never }
    }
  }
}

fn read_piece(text: Str, edit at: Size) -> Piece fails ReadReason {
  if at == text.size { fail :unclosed_tree }
  if text[at] == ')' {
    at += 1
    return :close
  }

  if text[at] != '(' { fail :stray_text }
  at = text.bytes.skip(at + 1, blanks)
  kind = read_word(text, edit at)

  // Only an item has a second word.
  next = text.bytes.skip(at, blanks)
  if next == text.size or ends_word.has(text[next]) { return :open(kind) }

  at = next
  item = Item { kind, text: read_word(text, edit at) }
  at = text.bytes.skip(at, blanks)
  if at == text.size { fail :unclosed_tree }
  if text[at] != ')' { fail :overfull_item }
  at += 1
  :item(item)
}
