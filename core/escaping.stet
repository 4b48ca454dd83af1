// How a kind or a text is written in brackets. Either one is called an atom. A spelling is what
// stands for a round bracket in a text, -LRB- or -RRB-, or for a hyphen that would look like one.

import ./writable { is_unbroken_spec }

part proofs/escaping

// Only an item's text spells round brackets as a treebank does.
pub type Role = kind | text

pub const ends_atom = ascii_set("() \t\r\n")

// A backslash before one of these stands for it. Any other backslash is itself.
const escapable = ascii_set("() \\")

// Every other byte is always written as it is.
const may_change = ascii_set("() \\-")

pub spec fn escaped(atom: [u8], role: Role) -> [u8] {
  claim result.size >= atom.size

  if atom.is_empty() { [] } else { first_escaped(atom, role) + escaped(atom[1..], role) }
}

// How the first byte is written, which may depend on those after it.
spec fn first_escaped(atom: [u8], role: Role) -> [u8] {
  require atom.size > 0

  if role == :kind { first_of_kind(atom) } else { first_of_text(atom) }
}

// Spaces and round brackets get a backslash. So does a backslash that's last, or is before one of
// those or another backslash.
spec fn first_of_kind(kind: [u8]) -> [u8] {
  require kind.size > 0

  first = kind[0]
  is_escaped = first is '(' | ')' | ' '
    or (first == '\\' and (kind.size == 1 or kind[1] is '(' | ')' | ' ' | '\\'))
  if is_escaped { ['\\', first] } else { [first] }
}

// Round brackets are spelled, and two backslashes follow a hyphen that would be read as part of a
// spelling. Spaces get a backslash. So does a backslash that's last, or is before a space or
// another backslash.
spec fn first_of_text(text: [u8]) -> [u8] {
  require text.size > 0

  first = text[0]
  if first == '(' { return ['-', 'L', 'R', 'B', '-'] }
  if first == ')' { return ['-', 'R', 'R', 'B', '-'] }
  if first == '-' and has_letters(text, 1) and text.size > 4 and text[4] is '-' | '(' | ')' {
    return ['-', '\\', '\\']
  }

  is_escaped = first == ' ' or (first == '\\' and (text.size == 1 or text[1] is ' ' | '\\'))
  if is_escaped { ['\\', first] } else { [first] }
}

// Whether LRB or RRB is at this position.
spec fn has_letters(text: [u8], at: Int) -> Bool {
  (text.get(at) == 'L' or text.get(at) == 'R')
    and text.get(at + 1) == 'R'
    and text.get(at + 2) == 'B'
}

// Whether the atom is at this position, with a blank or a bracket after it.
spec fn has_atom(text: [u8], at: Int, atom: [u8], role: Role) -> Bool {
  end = at + escaped(atom, role).size
  is_unbroken_spec(atom)
    and 0 <= at
    and end < text.size
    and appears_at(text, escaped(atom, role), at)
    and ends_atom.has(text[end])
}

// Whether this is an atom that a treebank could have, with no blank or round bracket, and no
// backslash at its end or before another.
spec fn is_treebank_atom(written: [u8]) -> Bool {
  every at, byte in written {
    not ends_atom.has(byte)
      and if byte == '\\' { at + 1 < written.size and written[at + 1] != '\\' }
  }
}

// What a treebank's atom stands for.
spec fn meaning_of(written: [u8]) -> [u8] {
  decreases written.size

  match written {
    [] => []
    ['-', 'L', 'R', 'B', '-', ..] => ['('] + meaning_of(written[5..])
    ['-', 'R', 'R', 'B', '-', ..] => [')'] + meaning_of(written[5..])
    else => [written[0]] + meaning_of(written[1..])
  }
}

// A treebank's kind is read as it is, and its text as what it stands for. Either would be written
// the same way again.
spec fn keeps_treebank_atom(written: [u8], role: Role, atom: [u8]) -> Bool {
  if is_treebank_atom(written) {
    atom == (if role == :text { meaning_of(written) } else { written })
      and escaped(atom, role) == written
  }
}

// Reads the atom at a position, which may be empty, and moves past it.
pub fn read_atom(text: Str, edit at: Size, role: Role) -> Text {
  proved require text.is_boundary(at)
  claim old at <= at <= text.size
  claim every expected: Text {
    if has_atom(text, old at, expected, role) {
      result == expected and at == old at + escaped(expected, role).size
    }
  } by {
    atom_reads_back(text, old at, expected, role)
  }

  claim keeps_treebank_atom(text.bytes[old at..at], role, result) by {
    treebank_atoms_are_read(text, old at, role)
    if is_treebank_atom(text.bytes[old at..at]) {
      treebank_atoms_come_back(text.bytes[old at..at])
      plain_kinds_are_left_alone(text.bytes[old at..at])
    }
  }

  // What's between from and at hasn't been added yet.
  var atom = "", from = at
  while at < text.size and not ends_atom.has(text[at]) {
    invariant old at <= from <= at <= text.size, text.is_boundary(from)
    invariant atom_at(text, old at, role) == atom + text.bytes[from..at] + atom_at(text, at, role)
    invariant atom_end(text, old at, role) == atom_end(text, at, role)

    if text[at] == '-' and role == :text and read_spelling(text.bytes[at..]) is some((char, size)) {
      atom.add(text[from..at])
      atom.push(char)
      at += size
      from = at
    } else if text[at] == '\\' and at + 1 < text.size and escapable.has(text[at + 1]) {
      atom.add(text[from..at])
      from = at + 1
      at += 2
    } else {
      at += 1
    }
  }

  atom.add(text[from..at])
  atom
}

// If this part of a text begins with a spelling, the character that it stands for, and its size.
fn read_spelling(rest: [u8]) -> (Ascii, Size)? {
  match rest {
    ['-', 'L', 'R', 'B', '-', ..] => ('(', 5)
    ['-', 'R', 'R', 'B', '-', ..] => (')', 5)
    ['-', '\\', '\\', 'L' | 'R', 'R', 'B', '-', ..] => ('-', 3)
    else => none
  }
}

pub fn write_atom(edit out: Text, atom: Str, role: Role) {
  claim out == old out + escaped(atom, role)

  var from: Size = 0
  for at in 0..atom.size {
    invariant out + atom.bytes[from..at] + escaped(atom.bytes[at..], role)
      == old out + escaped(atom, role)

    if not may_change.has(atom[at]) { continue }
    rest = atom.bytes[at..]
    escape = if role == :kind { escape_in_kind(rest) } else { escape_in_text(rest) }
    match escape {
      :plain => {}
      :backslash => {
        out.add(atom[from..at])
        out.push('\\')
        from = at
      }
      :spelled(spelling) => {
        out.add(atom[from..at])
        out.add(spelling)
        from = at + 1
      }
    }
  }

  out.add(atom[from..])
}

// A byte is written as it is, or after a backslash, or is replaced by a spelling.
type Escape = plain | backslash | spelled(Str)

// How the first byte of this part of a kind is written.
fn escape_in_kind(rest: [u8]) -> Escape {
  match rest {
    ['(' | ')' | ' ', ..] => :backslash
    ['\\'] | ['\\', '(' | ')' | ' ' | '\\', ..] => :backslash
    else => :plain
  }
}

// How the first byte of this part of a text is written.
fn escape_in_text(rest: [u8]) -> Escape {
  match rest {
    ['(', ..] => :spelled("-LRB-")
    [')', ..] => :spelled("-RRB-")
    [' ', ..] => :backslash
    // A backslash is safe before a round bracket, whose spelling begins with a hyphen.
    ['\\'] | ['\\', ' ' | '\\', ..] => :backslash
    // Written plainly, this hyphen would be read as the start of a spelling. It takes two
    // backslashes to say that it isn't, since one would stand for itself.
    ['-', 'L' | 'R', 'R', 'B', '-' | '(' | ')', ..] => :spelled(`-\\`)
    else => :plain
  }
}
