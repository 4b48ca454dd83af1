// Reads and writes trees in brackets, as in "(NP (D the) (N dog))".

import ./byte_order_marks { begins_with_mark, check_start }
import ./escaping { ends_atom, escaped, read_atom, write_atom }
import ./faults { ReadError, ReadReason, WriteError, WriteReason }
import ./item { Item }
import ./tree { Group, Tree, are_nested }
import ./writable { can_write_item, check_items, describes_item, is_unbroken, is_unbroken_spec }

part proofs/brackets

const blanks = ascii_set(" \t\r\n")

// A tree's text is a row of these. A group's bracket opens together with its kind.
type Piece = open(Text) | item(Item) | close

// A group whose bracket hasn't closed yet.
data OpenGroup { kind: Text, start: Size }

pub spec fn can_write(tree: Tree) -> Bool {
  (every item in tree.items { can_write_item(item) })
    and every group in tree.groups { is_unbroken_spec(group.kind) }
}

// Whether what the reason says is true of this tree.
pub spec fn describes(reason: WriteReason, tree: Tree) -> Bool {
  match reason {
    :break_in_group(at) => at < tree.groups.size and not is_unbroken_spec(tree.groups[at].kind)
    else => describes_item(reason, tree.items)
  }
}

// Whether the text has a line for each tree, whose pieces build that tree.
pub spec fn is_written(text: [u8], trees: [Tree]) -> Bool {
  any plan: Plan { is_written_by(text, plan, trees) }
}

pub fn read(text: Str) -> List<Tree> fails ReadError {
  claim every expected: List<Tree> {
    if is_written(text, expected) { succeeds and result == expected }
  } by {
    prove every plan: Plan {
      if is_written_by(text, plan, expected) { text.is_empty() or text[0] == '(' }
    } by {
      lines_begin_with_bracket(text, plan, expected)
    }
  }

  check_start(text)
  var trees = List<Tree>(), at: Size = text.bytes.skip(0, blanks)
  while at < text.size {
    invariant every plan: Plan {
      every expected: List<Tree> {
        if is_written_by(text, plan, expected) {
          trees.size <= expected.size
            and trees == expected[..trees.size]
            and at == written_rows(plan.rows[..trees.size]).size
        }
      }
    }

    prove every plan: Plan {
      every expected: List<Tree> {
        if is_written_by(text, plan, expected)
            and at == written_rows(plan.rows[..trees.size]).size {
          trees.size < expected.size and has_line(text, at, plan.rows[trees.size].pieces)
        }
      }
    }

    start = at
    tree = read_tree(text, edit at) catch reason {
      fault = if reason is :unclosed_tree { start } else { at }
      fail ReadError { line: 1 + text.bytes[..fault].count(byte => byte == '\n'), reason }
    }

    trees.push(tree)
  }

  trees
}

// Moves past a tree and the blanks after it. If it fails, it stops on the line of the fault.
fn read_tree(text: Str, edit at: Size) -> Tree fails ReadReason {
  proved require at <= text.size
  claim at <= text.size
  claim if succeeds { old at < at }
  claim every row: Row {
    every tree: Tree {
      if row.builds(tree) and has_line(text, old at, row.pieces) {
        succeeds and result == tree and at == old at + written_line(row.pieces).size
      }
    }
  }

  if begins_with_mark(text.bytes[at..]) { fail :stray_mark }

  spec var done = 0
  var items = List<Item>(), groups = List<Group>(), open = List<OpenGroup>()
  loop {
    decreases text.size - at
    invariant old at <= at <= text.size
    invariant can_close(open, items.size, groups)
    invariant if open.is_empty() { items.is_empty() }
    invariant every row: Row {
      every tree: Tree {
        if row.builds(tree) and has_line(text, old at, row.pieces) {
          done < row.pieces.size
            and finishes(row.pieces[done..], open, items.size, groups.size, tree)
            and items.is_prefix_of(tree.items)
            and groups.is_prefix_of(tree.groups)
            and has_line(text, at, row.pieces[done..])
            and at + written_line(row.pieces[done..]).size == old at + written_line(row.pieces).size
        }
      }
    }

    prove every row: Row {
      if done < row.pieces.size { steps_on(text, at, row.pieces[done..]) }
    }

    match take read_piece(text, edit at) {
      :open(kind) => open.push(OpenGroup { kind, start: items.size })
      :item(item) => items.push(item)
      :close => {
        OpenGroup { kind, start } = open.pop() else fail :stray_bracket
        if start == items.size { fail :empty_brackets }
        groups.push(Group { kind, start, end: items.size })
      }
    }

    spec done += 1
    at = text.bytes.skip(at, blanks)
    if open.is_empty() {
      return Tree.new(items, groups) catch _ { never }
    }
  }
}

fn read_piece(text: Str, edit at: Size) -> Piece fails ReadReason {
  proved require at <= text.size
  claim at <= text.size
  claim if succeeds { old at < at }
  claim every piece: Piece {
    if has_piece(text, old at, piece) {
      succeeds
        and result == piece
        and text.bytes.skip(at, blanks)
          == text.bytes.skip(old at + written_piece(piece).size, blanks)
    }
  }

  if at == text.size { fail :unclosed_tree }
  if text[at] == ')' {
    at += 1
    return :close
  }

  if text[at] != '(' { fail :stray_text }
  at = text.bytes.skip(at + 1, blanks)
  kind = read_atom(text, edit at, :kind)

  // Only an item has a second atom.
  next = text.bytes.skip(at, blanks)
  if next == text.size or ends_atom.has(text[next]) { return :open(kind) }

  at = next
  item = Item { kind, text: read_atom(text, edit at, :text) }
  at = text.bytes.skip(at, blanks)
  if at == text.size { fail :unclosed_tree }
  if text[at] != ')' { fail :overfull_item }
  at += 1
  :item(item)
}

pub fn write(trees: [Tree]) -> Text fails WriteError {
  claim succeeds == every tree in trees { can_write(tree) }
  claim if succeeds { is_written(result, trees) }
  claim if fails WriteError(error) {
    error.sentence < trees.size and describes(error.reason, trees[error.sentence])
  }

  spec var plan = Plan { rows: [] }
  var out = ""
  for sentence, tree in trees {
    invariant is_written_by(out, plan, trees[..sentence])

    check(tree) catch reason { fail WriteError { sentence, reason } }
    pieces = pieces_of(tree)
    write_line(edit out, pieces)
    spec plan = Plan { rows: plan.rows + [Row { pieces }] }
  }

  out
}

fn check(tree: Tree) fails WriteReason {
  claim succeeds == can_write(tree)
  claim if fails WriteReason(reason) { describes(reason, tree) }

  check_items(tree.items)
  if tree.groups.find_where(group => not is_unbroken(group.kind)) is some(at) {
    fail :break_in_group(at)
  }
}

// This goes from right to left, where the groups are met in the reverse of their list's order. Each
// pass undoes one of read_tree's.
fn pieces_of(tree: Tree) -> List<Piece> {
  proved require can_write(tree)
  claim Row { pieces: result }.builds(tree)

  var pieces = List<Piece>(), open = List<OpenGroup>()
  var items_left = tree.items.size, groups_left = tree.groups.size
  while items_left > 0 or not open.is_empty() {
    decreases items_left + 2 * groups_left + open.size
    invariant items_left <= tree.items.size, groups_left <= tree.groups.size
    invariant can_close(open, items_left, tree.groups[..groups_left])
    invariant if open.is_empty() {
      items_left == tree.items.size and groups_left == tree.groups.size or items_left == 0
    }

    invariant every outer in open { is_unbroken_spec(outer.kind) }
    invariant pieces.is_empty() == (open.is_empty() and items_left > 0)
    invariant finishes(pieces.reversed(), open, items_left, groups_left, tree)

    if open.last() is some(inner) and inner.start == items_left {
      pieces.push(:open(inner.kind))
      _ = open.pop()
    } else if groups_left > 0 and tree.groups[groups_left - 1].end == items_left {
      groups_left -= 1
      group = tree.groups[groups_left]
      open.push(OpenGroup { kind: group.kind, start: group.start })
      pieces.push(:close)
    } else {
      items_left -= 1
      pieces.push(:item(tree.items[items_left]))
    }
  }

  pieces.reverse()
  pieces
}

fn write_line(edit out: Text, pieces: [Piece]) {
  claim out == old out + written_line(pieces)

  for at, piece in pieces {
    invariant out + written_line(pieces[at..]) == old out + written_line(pieces)

    write_piece(edit out, piece)
    match pieces.get(at + 1) {
      none => out.push('\n')
      some(:close) => {}
      some(_) => out.push(' ')
    }
  }
}

fn write_piece(edit out: Text, piece: Piece) {
  claim out == old out + written_piece(piece)

  match piece {
    :open(kind) => {
      out.push('(')
      write_atom(edit out, kind, :kind)
    }
    :item(item) => {
      out.push('(')
      write_atom(edit out, item.kind, :kind)
      out.push(' ')
      write_atom(edit out, item.text, :text)
      out.push(')')
    }
    :close => out.push(')')
  }
}
