// Reads links from CoNLL-U, which has a line of ten columns for each word.

import ./asides { is_aside }
import ./byte_order_marks { begins_with_mark, check_start }
import ./conllu_spec {
  all_but_last, bytes_of, can_write, can_write_all, can_write_word_spec, columns_at, columns_of,
  ended, head_number, is_aside_spec, is_blank_spec, is_digits_spec, is_one_line, keeps_lines,
  lines_from, lines_in, lines_of, tidied, without_blanks,
}
import ./extras { Extras, KindColumn, Sentence, WordExtras }
import ./faults { ReadError, ReadReason }
import ./item { Item }
import ./links { Links, has_one_root, heads_decide_the_rest, is_ranked }
import ./writable { can_write_item, is_filled_spec, is_unbroken_spec }

part proofs/conllu_reader, proofs/cutting

pub fn read(text: Str, kind_column: KindColumn) -> List<Sentence> fails ReadError {
  claim every expected: List<Sentence> {
    if can_write_all(expected, kind_column) and text == ended(lines_of(expected)) {
      succeeds and result == expected
    }
  } by {
    if can_write_all(expected, kind_column) {
      written_lines_split(expected, kind_column)
      lines_begin_plainly(expected, kind_column)
    }
  }

  // Nothing is lost, and all that's read can be written.
  claim if succeeds {
    can_write_all(result, kind_column) and keeps_lines(result, lines_in(text))
  }

  check_start(text)
  read_lines(split_lines(text), kind_column)
}

fn split_lines(text: Str) -> List<Str> {
  claim bytes_of(result) == lines_in(text)
  claim every line in result { not line.has('\n') }

  text.split('\n').list().map(line => line.trim_suffix("\r"))
}

fn read_lines(lines: [Str], kind_column: KindColumn) -> List<Sentence> fails ReadError {
  proved require every line in lines { not line.has('\n') }
  claim never (fails ReadError { reason: :byte_order_mark, .. })
  claim every expected: List<Sentence> {
    if are_written(lines, expected, kind_column) { succeeds and result == expected }
  }

  claim if succeeds {
    can_write_all(result, kind_column) and keeps_lines(result, bytes_of(lines))
  }

  var sentences = List<Sentence>(), at: Size = 0
  while at < lines.size {
    invariant at <= lines.size, can_write_all(sentences, kind_column)
    invariant lines_of(sentences) == tidied(all_but_last(bytes_of(lines)).first_items(at))
    invariant at == 0 or is_blank_spec(lines[at - 1])
    invariant every expected: List<Sentence> {
      if are_written(lines, expected, kind_column) {
        sentences.is_prefix_of(expected) and is_between(at, expected, sentences.size)
      }
    }

    prove every expected: List<Sentence> {
      if are_written(lines, expected, kind_column) { goes_on(lines, at, expected, sentences.size) }
    } by {
      blank_lines_separate(lines, at, expected, sentences.size, kind_column)
    }

    if is_blank(lines[at]) {
      at += 1
      continue
    }

    spec start = at
    sentence = read_sentence(lines, edit at, kind_column)
    at += 1  // This skips its blank line.
    proof sentence_is_tidied(all_but_last(bytes_of(lines)), start, at - 1)
    prove lines_of(sentences + [sentence]) == lines_of(sentences) + lines_from(sentence, 0) + [[]]
    sentences.push(sentence)
  }

  sentences
}

// Moves to the blank line after the sentence. A fault of the whole sentence is on its first line.
fn read_sentence(lines: [Str], edit at: Size, kind_column: KindColumn) -> Sentence fails ReadError {
  proved require at <= lines.size, every line in lines { not line.has('\n') }
  claim at <= lines.size
  claim never (fails ReadError { reason: :byte_order_mark, .. })
  claim if succeeds {
    old at < at
      and can_write(result, kind_column)
      and lines_from(result, 0) == bytes_of(lines[old at..at])
      and (every k in old at..at { not is_blank_spec(lines[k]) })
      and at + 1 < lines.size
      and is_blank_spec(lines[at])
  }

  claim every expected: Sentence {
    if has_sentence(lines, old at, expected, kind_column)
        and old at + lines_from(expected, 0).size + 1 < lines.size {
      succeeds and result == expected and at == old at + lines_from(expected, 0).size
    }
  }

  line = at + 1
  Draft { items, heads, words, asides } = take read_draft(lines, edit at, kind_column)

  // Only a blank line shows that no words were lost. The last of the lines won't do, since it has
  // no line feed.
  if at + 1 >= lines.size { fail ReadError { line, reason: :cut_short } }
  if items.is_empty() { fail ReadError { line, reason: :no_words } }
  links = Links.new(items, heads) catch error {
    fail ReadError { line, reason: :not_a_tree(error) }
  }

  prove every other: Links {
    if links.items == other.items and links.heads == other.heads { links == other }
  } by {
    heads_decide_the_rest(links, other)
  }

  Sentence { links, extras: Extras { kind_column, words, lines_after: asides } }
}

// What a sentence's lines have said so far. The heads may not make a tree, and the asides are those
// after the last word.
data Draft {
  items: List<Item> = [],
  heads: List<Size?> = [],
  words: List<WordExtras> = [],
  asides: List<Text>,
}

// Reads up to the next blank line, or to the end. A fault in one line is on that line.
fn read_draft(lines: [Str], edit at: Size, kind_column: KindColumn) -> Draft fails ReadError {
  proved require at <= lines.size, every line in lines { not line.has('\n') }
  claim at <= lines.size
  claim never (fails ReadError { reason: :byte_order_mark, .. })
  claim if succeeds {
    result.is_read_from(lines, old at, at, kind_column)
      and (at == lines.size or is_blank_spec(lines[at]))
  }

  claim every expected: Sentence {
    if has_sentence(lines, old at, expected, kind_column) {
      succeeds and result.is_all_of(expected) and at == old at + lines_from(expected, 0).size
    }
  }

  var draft = Draft { asides: read_asides(lines, edit at) }
  while at < lines.size and not is_blank(lines[at]) {
    invariant draft.is_read_from(lines, old at, at, kind_column)
    invariant every expected: Sentence {
      if has_sentence(lines, old at, expected, kind_column) {
        draft.keeps_up_with(expected, lines, old at, at)
      }
    }

    spec from = at - draft.asides.size
    number = draft.items.size + 1
    (item, head, word) = read_word(lines[at], number, kind_column, take draft.asides) catch reason {
      fail ReadError { line: at + 1, reason }
    }

    prove bytes_of(lines[old at..at + 1])
      == bytes_of(lines[old at..from]) + bytes_of(word.lines_before) + [lines[at].bytes]
    draft.items.push(item)
    draft.heads.push(head)
    draft.words.push(word)
    at += 1
    draft.asides = read_asides(lines, edit at)
  }

  draft
}

fn read_asides(lines: [Str], edit at: Size) -> List<Text> {
  proved require at <= lines.size
  claim at == old at + result.size and are_asides(lines, old at, result)

  var found = List<Text>()
  while at < lines.size and is_aside(lines[at]) {
    found.push(lines[at])
    at += 1
  }

  found
}

fn read_word(
  line: Str,
  number: Int,
  kind_column: KindColumn,
  take lines_before: List<Text>,
) -> (Item, Size?, WordExtras) fails ReadReason {
  proved require not line.has('\n'), every before in lines_before { is_aside_spec(before) }
  claim if succeeds {
    can_write_item(result.0)
      and can_write_word_spec(result.2)
      and result.2.lines_before == old lines_before
  }

  claim if succeeds and head_number(result.1) < Size.largest() {
    line == columns_of(number, kind_column, result.0, result.1, result.2).join("\t")
  }

  claim every expected: Sentence {
    if can_write(expected, kind_column)
        and 0 < number <= expected.links.items.size
        and not line.has('\r')
        and old lines_before == expected.extras.words[number - 1].lines_before
        and line.bytes.parts('\t') == columns_at(expected, number - 1) {
      succeeds
        and result.0 == expected.links.items[number - 1]
        and result.1 == expected.links.heads[number - 1]
        and result.2 == expected.extras.words[number - 1]
    }
  }

  if begins_with_mark(line) { fail :stray_mark }
  if line.has('\r') { fail :stray_return }
  columns = line.split('\t').list()
  [id, text, lemma, upos, xpos, features, head, label, enhanced, misc] =
    columns else fail :column_count(columns.size)
  if columns.find_where(column => column.is_empty()) is some(at) { fail :empty_column(at + 1) }
  if id != "{number}" { fail :wrong_number(number) }

  (kind, other_tag) = if kind_column == :upos { (upos, xpos) } else { (xpos, upos) }
  word = WordExtras { lines_before, lemma, other_tag, features, label, enhanced, misc }
  (item, position) = (Item { kind, text }, read_head(head))
  prove if head_number(position) < Size.largest() {
    line.bytes.parts('\t') == columns_of(number, kind_column, item, position, word)
  }

  proof columns_are_unbroken(line.bytes)
  (item, position, word)
}

// Returns the head's position. One that's too large for a Size is still past the last word.
fn read_head(column: Str) -> Size? fails ReadReason {
  claim if succeeds and head_number(result) < Size.largest() {
    column == signed_decimal(head_number(result))
  } by {
    one_decimal(column.bytes)
  }

  claim every head: Size? {
    if head != Size.largest() and column == signed_decimal(head_number(head)) {
      succeeds and result == head
    }
  }

  number = column.bytes.parse_size_clamped() else fail :bad_head
  if column.size > 1 and column[0] == '0' { fail :bad_head }
  if number == 0 { none } else { number - 1 }
}

fn is_blank(line: Str) -> Bool {
  claim result == is_blank_spec(line)

  line.bytes.all(byte => byte == ' ' or byte == '\t')
}
