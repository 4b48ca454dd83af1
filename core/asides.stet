// Tells an aside from any other line of CoNLL-U. An aside is a comment, a range or an empty node.

import ./conllu_spec { is_aside }

// Whether this is one sound line that's a comment, a range or an empty node.
pub fn is_extra_line(line: Str) -> Bool {
  claim result == is_aside(line)

  if line.has('\n') or line.has('\r') { return false }
  if line.get(0) == '#' { return true }

  (id, _) = line.cut('\t')
  if not is_pair(id, '-') and not is_pair(id, '.') { return false }
  columns = line.split('\t').list()
  columns.size == 10 and columns.all(column => not column.is_empty())
}

// Whether this is two numbers with the sign between them.
fn is_pair(id: Str, sign: Ascii) -> Bool {
  (first, rest) = id.cut(sign)
  rest is some(second) and is_digits(first) and is_digits(second)
}

fn is_digits(text: Str) -> Bool {
  not text.is_empty() and text.bytes.all(byte => byte.is_digit())
}
