// What reading and writing know between the pieces of a tree.

part of brackets

// The closed groups nest, within this many items, and each open group can still close around them.
spec fn can_close(open: [OpenGroup], item_count: Int, closed: [Group]) -> Bool {
  are_nested(closed)
    and (every group in closed { group.start < group.end <= item_count })
    and (every b in 0..open.size {
      open[b].start <= item_count and every a in 0..b { open[a].start <= open[b].start }
    })
    and (open.size == 0 or open[0].start == 0)
    and every outer in open {
      every group in closed { group.end <= outer.start or outer.start <= group.start }
    }
}

// The pieces of one tree, and of each tree in a text.
spec data Row { pieces: List<Piece> }
spec data Plan { rows: List<Row> }

spec fn Row.builds(self, tree: Tree) -> Bool {
  @pieces.size > 0 and finishes(@pieces, [], 0, 0, tree)
}

// Whether the pieces give the rest of the tree, after this many of its items and closed groups.
// Only the last piece leaves no group open.
spec fn finishes(
  pieces: [Piece],
  open: [OpenGroup],
  items: Size,
  groups: Size,
  tree: Tree,
) -> Bool {
  decreases pieces.size

  first = pieces.first()
    else return open.is_empty() and items == tree.items.size and groups == tree.groups.size
  rest = pieces[1..]
  can_write_piece(first) and match first {
    :open(kind) => rest.size > 0
      and finishes(rest, open + [OpenGroup { kind, start: items }], items, groups, tree)
    :item(item) => items < tree.items.size
      and item == tree.items[items]
      and open.is_empty() == rest.is_empty()
      and finishes(rest, open, items + 1, groups, tree)
    :close => open.last() is some(inner)
      and groups < tree.groups.size
      and tree.groups[groups] == Group { kind: inner.kind, start: inner.start, end: items }
      and (open.size == 1) == rest.is_empty()
      and finishes(rest, open[..open.size - 1], items, groups + 1, tree)
  }
}

spec fn can_write_piece(piece: Piece) -> Bool {
  match piece {
    :open(kind) => is_unbroken_spec(kind)
    :item(item) => can_write_item(item)
    :close => true
  }
}

spec fn written_piece(piece: Piece) -> [u8] {
  claim result.size > 0 and result[0] == if piece is :close { ')' } else { '(' }

  match piece {
    :open(kind) => ['('] + escaped(kind, :kind)
    :item(item) => ['('] + escaped(item.kind, :kind) + [' '] + escaped(item.text, :text) + [')']
    :close => [')']
  }
}

spec fn gap_before(rest: [Piece]) -> [u8] {
  if rest.is_empty() { ['\n'] } else if rest[0] is :close { [] } else { [' '] }
}

spec fn written_line(pieces: [Piece]) -> [u8] {
  claim if pieces.size > 0 { result.size > 0 and result[0] == written_piece(pieces[0])[0] }

  first = pieces.first() else return []
  written_piece(first) + gap_before(pieces[1..]) + written_line(pieces[1..])
}

spec fn written_rows(rows: [Row]) -> [u8] { rows.flat_map(row => written_line(row.pieces)) }

spec fn is_written_by(text: [u8], plan: Plan, trees: [Tree]) -> Bool {
  text == written_rows(plan.rows)
    and plan.rows.size == trees.size
    and every at in 0..trees.size { plan.rows[at].builds(trees[at]) }
}

// So what's written never begins with a byte order mark.
proof fn lines_begin_with_bracket(text: [u8], plan: Plan, trees: [Tree]) {
  claim if is_written_by(text, plan, trees) { text.is_empty() or text[0] == '(' }

  if is_written_by(text, plan, trees) and trees.size > 0 {
    prove text == written_line(plan.rows[0].pieces) + written_rows(plan.rows[1..])
  }
}

// Whether the piece is at this position, and can't be taken for the start of a longer one.
spec fn has_piece(text: [u8], at: Int, piece: Piece) -> Bool {
  end = at + written_piece(piece).size
  can_write_piece(piece)
    and appears_at(text, written_piece(piece), at)
    and if piece is :open(_) {
      text.get(end) == ')' or (text.get(end) == ' ' and text.get(end + 1) == '(')
    }
}

// Whether the pieces are at this position, with no blank after their line.
spec fn has_line(text: [u8], at: Int, pieces: [Piece]) -> Bool {
  end = at + written_line(pieces).size
  appears_at(text, written_line(pieces), at) and (end == text.size or not blanks.has(text[end]))
}

// A line begins with its first piece, and after the blanks that follow, it has the others.
spec fn steps_on(text: [u8], at: Int, pieces: [Piece]) -> Bool {
  if pieces.size > 0
      and has_line(text, at, pieces)
      and can_write_piece(pieces[0])
      and (pieces.size > 1 or pieces[0] is not :open(_)) {
    end = at + written_piece(pieces[0]).size
    next = end + gap_before(pieces[1..]).size
    has_piece(text, at, pieces[0])
      and text.skip(end, blanks) == next
      and has_line(text, next, pieces[1..])
      and next + written_line(pieces[1..]).size == at + written_line(pieces).size
  }
}
