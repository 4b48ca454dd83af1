// Why an escaped atom reads back, and why a treebank's atoms are written as they were read.

part of escaping

// The atom's next byte, and how many bytes stand for it.
spec fn next_at(text: [u8], at: Int, role: Role) -> (u8, Int) {
  require 0 <= at < text.size

  if role == :text and text[at] == '-' {
    if has_letters(text, at + 1) and text.get(at + 4) == '-' {
      return (if text[at + 1] == 'L' { '(' } else { ')' }, 5)
    }

    is_broken_up = text.get(at + 1) == '\\' and text.get(at + 2) == '\\'
    if is_broken_up and has_letters(text, at + 3) and text.get(at + 6) == '-' { return ('-', 3) }
  }

  if text[at] == '\\' and text.get(at + 1) is some(next) and escapable.has(next) {
    (next, 2)
  } else {
    (text[at], 1)
  }
}

spec fn atom_at(text: [u8], at: Int, role: Role) -> [u8] {
  decreases text.size - at

  if not 0 <= at < text.size or ends_atom.has(text[at]) { return [] }
  (byte, width) = next_at(text, at, role)
  [byte] + atom_at(text, at + width, role)
}

spec fn atom_end(text: [u8], at: Int, role: Role) -> Int {
  decreases text.size - at

  if not 0 <= at < text.size or ends_atom.has(text[at]) { return at }
  atom_end(text, at + next_at(text, at, role).1, role)
}

proof fn atom_reads_back(text: [u8], at: Int, atom: [u8], role: Role) {
  decreases atom.size
  claim if has_atom(text, at, atom, role) {
    atom_at(text, at, role) == atom and atom_end(text, at, role) == at + escaped(atom, role).size
  }

  if atom.size > 0 and has_atom(text, at, atom, role) {
    atom_reads_back(text, at + first_escaped(atom, role).size, atom[1..], role)
  }
}

// No text is written with a round bracket in it, even after a backslash.
pub proof fn texts_are_written_without_brackets(atom: [u8]) {
  decreases atom.size
  claim every byte in escaped(atom, :text) { byte != '(' and byte != ')' }

  if atom.size > 0 { texts_are_written_without_brackets(atom[1..]) }
}

// A kind such as -LRB- is written as it is.
proof fn plain_kinds_are_left_alone(kind: [u8]) {
  require is_treebank_atom(kind)
  decreases kind.size
  claim escaped(kind, :kind) == kind

  if kind.size > 0 { plain_kinds_are_left_alone(kind[1..]) }
}

proof fn treebank_atoms_are_read(text: [u8], at: Int, role: Role) {
  require 0 <= at <= text.size
  decreases text.size - at

  spec end = atom_end(text, at, role)
  claim at <= end <= text.size and (end == text.size or ends_atom.has(text[end]))
  claim if is_treebank_atom(text[at..end]) {
    atom_at(text, at, role) == if role == :text { meaning_of(text[at..end]) } else { text[at..end] }
  }

  if at < text.size and not ends_atom.has(text[at]) {
    treebank_atoms_are_read(text, at + next_at(text, at, role).1, role)
  }
}

proof fn treebank_atoms_come_back(written: [u8]) {
  require is_treebank_atom(written)
  decreases written.size
  claim escaped(meaning_of(written), :text) == written

  if written.size > 0 {
    spec size = if written[0] == '-' and has_letters(written, 1) and written.get(4) == '-' {
      5
    } else {
      1
    }

    treebank_atoms_come_back(written[size..])
    prove meaning_of(written)[1..] == meaning_of(written[size..])
    prove first_escaped(meaning_of(written), :text) == written[..size]
  }
}
