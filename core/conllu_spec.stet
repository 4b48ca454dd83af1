// What CoNLL-U is, for the claims about reading and writing it.

import ./extras { KindColumn, Sentence, WordExtras }
import ./faults { WriteReason }
import ./item { Item }
import ./writable { can_write_item, describes_item, is_filled_spec }

// A text's lines, without their ends.
pub spec fn lines_in(text: [u8]) -> [[u8]] { text.parts('\n').map(line => without_return(line)) }

spec fn without_return(line: [u8]) -> [u8] {
  if line.last() == '\r' { line[..line.size - 1] } else { line }
}

pub spec fn without_blanks(lines: [[u8]]) -> [[u8]] {
  lines.filter(line => not is_blank_spec(line))
}

// Whether the sentences have all of a text's lines but the spare blank ones, and each ends just
// where the text has a blank line with a line feed of its own. So what follows the last line feed
// has to be blank.
pub spec fn keeps_lines(sentences: [Sentence], lines: [[u8]]) -> Bool {
  lines_of(sentences) == tidied(all_but_last(lines))
    and if lines.last() is some(last) { is_blank_spec(last) }
}

// Of a text's lines, these are the ones that end with a line feed.
pub spec fn all_but_last(lines: [[u8]]) -> [[u8]] { lines[..max(lines.size - 1, 0)] }

// Leaves out the spare blank lines, and empties each one that ends a sentence.
pub spec fn tidied(lines: [[u8]]) -> [[u8]] {
  last = lines.last() else return []
  before = lines[..lines.size - 1]
  if not is_blank_spec(last) { return tidied(before) + [last] }
  if before.last() is some(line) and not is_blank_spec(line) { return tidied(before) + [[]] }
  tidied(before)
}

// A word's ten columns.
pub spec fn columns_of(
  number: Int,
  kind_column: KindColumn,
  item: Item,
  head: Size?,
  word: WordExtras,
) -> [[u8]] {
  [
    signed_decimal(number),
    item.text.bytes,
    word.lemma.bytes,
    if kind_column == :upos { item.kind.bytes } else { word.other_tag.bytes },
    if kind_column == :upos { word.other_tag.bytes } else { item.kind.bytes },
    word.features.bytes,
    signed_decimal(head_number(head)),
    word.label.bytes,
    word.enhanced.bytes,
    word.misc.bytes,
  ]
}

pub spec fn head_number(head: Size?) -> Int {
  if head is some(at) { at + 1 } else { 0 }
}

// The lines of a sentence's words from a position on, with the asides around them.
pub spec fn lines_from(sentence: Sentence, at: Int) -> [[u8]] {
  decreases sentence.links.items.size - at

  if not 0 <= at < min(sentence.links.items.size, sentence.extras.words.size) {
    return bytes_of(sentence.extras.lines_after)
  }

  bytes_of(sentence.extras.words[at].lines_before)
    + [columns_at(sentence, at).join("\t")]
    + lines_from(sentence, at + 1)
}

pub spec fn bytes_of(lines: [Str]) -> [[u8]] { lines.map(line => line.bytes) }

pub spec fn columns_at(sentence: Sentence, at: Int) -> [[u8]] {
  require 0 <= at < min(sentence.links.items.size, sentence.extras.words.size)

  Sentence { links, extras } = sentence
  columns_of(at + 1, extras.kind_column, links.items[at], links.heads[at], extras.words[at])
}

// Each sentence has a blank line after it.
pub spec fn lines_of(sentences: [Sentence]) -> [[u8]] {
  sentences.flat_map(sentence => lines_from(sentence, 0) + [[]])
}

pub spec fn ended(lines: [[u8]]) -> [u8] { lines.flat_map(line => line + ['\n']) }

pub spec fn can_write(sentence: Sentence, kind_column: KindColumn) -> Bool {
  Sentence { links, extras } = sentence
  extras.kind_column == kind_column
    and extras.words.size == links.items.size
    and (every item in links.items { can_write_item(item) })
    and (every word in extras.words { can_write_word_spec(word) })
    and every line in extras.lines_after { is_aside_spec(line) }
}

pub spec fn can_write_all(sentences: [Sentence], kind_column: KindColumn) -> Bool {
  every sentence in sentences { can_write(sentence, kind_column) }
}

pub spec fn can_write_word_spec(word: WordExtras) -> Bool {
  (every line in word.lines_before { is_aside_spec(line) })
    and is_filled_spec(word.lemma)
    and is_filled_spec(word.other_tag)
    and is_filled_spec(word.features)
    and is_filled_spec(word.label)
    and is_filled_spec(word.enhanced)
    and is_filled_spec(word.misc)
}

// Whether what the reason says is true of this sentence, in a text with this kind column.
pub spec fn describes(reason: WriteReason, sentence: Sentence, kind_column: KindColumn) -> Bool {
  Sentence { links, extras } = sentence
  match reason {
    :other_kind_column => extras.kind_column != kind_column
    :wrong_extras_count => extras.words.size != links.items.size
    :damaged_word(at) => at < extras.words.size and not can_write_word_spec(extras.words[at])
    :damaged_lines_after => any line in extras.lines_after { not is_aside_spec(line) }
    else => describes_item(reason, links.items)
  }
}

pub spec fn is_one_line(line: [u8]) -> Bool { not line.has('\n') and not line.has('\r') }

pub spec fn is_blank_spec(line: [u8]) -> Bool {
  every byte in line { byte == ' ' or byte == '\t' }
}

// An aside is a comment, a range or an empty node.
pub spec fn is_aside_spec(line: [u8]) -> Bool {
  is_one_line(line)
    and (line.get(0) == '#' or {
      id = line.cut('\t').0
      (is_pair_spec(id, '-') or is_pair_spec(id, '.'))
        and line.parts('\t').size == 10
        and every column in line.parts('\t') { column.size > 0 }
    })
}

spec fn is_pair_spec(id: [u8], sign: u8) -> Bool {
  (first, rest) = id.cut(sign)
  rest is some(second) and is_digits_spec(first) and is_digits_spec(second)
}

pub spec fn is_digits_spec(text: [u8]) -> Bool {
  text.size > 0 and every byte in text { '0' <= byte <= '9' }
}
