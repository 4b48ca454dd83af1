// Tells an aside from any other line of CoNLL-U. An aside is a comment, a range or an empty node.

import ./conllu_spec { is_aside_spec }

// An aside is one line. Unless it's a comment, it has ten columns, and none is empty.
pub fn is_aside(line: Str) -> Bool {
  claim result == is_aside_spec(line)

  if line.has('\n') or line.has('\r') { return false }
  if line.get(0) == '#' { return true }

  (id, _) = line.cut('\t')
  if not is_pair(id, '-') and not is_pair(id, '.') { return false }
  columns = line.split('\t').list()
  columns.size == 10 and columns.all(column => not column.is_empty())
}

// Whether this is two numbers with the sign between them.
fn is_pair(id: Str, sign: Ascii) -> Bool {
  (first, rest) = id.cut(sign)
  rest is some(second) and is_digits(first) and is_digits(second)
}

fn is_digits(text: Str) -> Bool {
  not text.is_empty() and text.bytes.all(byte => byte.is_digit())
}
