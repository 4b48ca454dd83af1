// Finds a byte order mark, which both readers refuse by name.

import ./faults { ReadError }

// CoNLL-U that lost a byte order mark wouldn't come back line for line, so neither form skips one.
pub fn check_start(text: Str) fails ReadError {
  if begins_with_mark(text) { fail ReadError { line: 1, reason: :byte_order_mark } }
}

pub fn begins_with_mark(text: [u8]) -> Bool { text.starts_with("\u{feff}") }
