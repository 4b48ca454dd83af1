// Reads and writes links in CoNLL-U, which has a line of ten columns for each word.

import ./extras { Extras, KindColumn, Sentence, WordExtras }
import ./faults {
  ReadError, ReadReason, WriteError, WriteReason, begins_with_mark, can_write_item, check_items,
  check_start, has_break, is_unbroken, is_filled,
}
import ./item { Item }
import ./links { Links, has_one_root, heads_decide_the_rest, is_ranked }

part conllu_spec, proofs/conllu, proofs/cutting

pub fn read(text: Str, kind_column: KindColumn) -> List<Sentence> fails ReadError {
  claim every expected: List<Sentence> {
    if can_write_all(expected, kind_column) and text == ended(lines_of(expected)) {
      succeeds and result == expected
    }
  } by {
    if can_write_all(expected, kind_column) {
      written_lines_split(expected, kind_column)
      lines_begin_plainly(expected, kind_column)
    }
  }

  // Nothing is lost, and all that's read can be written.
  claim if succeeds {
    can_write_all(result, kind_column)
      and without_blanks(lines_of(result)) == without_blanks(lines_in(text))
  }

  // A sentence ends just where the text has a blank line, with a line feed of its own.
  claim if succeeds { lines_of(result) == tidied(all_but_last(lines_in(text))) }

  check_start(text)
  read_lines(split_lines(text), kind_column)
}

fn split_lines(text: Str) -> List<Str> {
  claim bytes_of(result) == lines_in(text)
  claim every line in result { not line.has('\n') }

  text.split('\n').list().map(line => line.trim_suffix("\r"))
}

fn read_lines(lines: [Str], kind_column: KindColumn) -> List<Sentence> fails ReadError {
  proved require every line in lines { not line.has('\n') }
  claim never (fails ReadError { reason: :byte_order_mark, .. })
  claim every expected: List<Sentence> {
    if are_written(lines, expected, kind_column) { succeeds and result == expected }
  }

  claim if succeeds {
    can_write_all(result, kind_column)
      and without_blanks(lines_of(result)) == without_blanks(bytes_of(lines))
      and lines_of(result) == tidied(all_but_last(bytes_of(lines)))
  }

  var sentences = List<Sentence>(), at: Size = 0
  while at < lines.size {
    invariant at <= lines.size, can_write_all(sentences, kind_column)
    invariant without_blanks(lines_of(sentences)) == without_blanks(bytes_of(lines[..at]))
    invariant lines_of(sentences) == tidied(all_but_last(bytes_of(lines)).first_items(at))
    invariant at == 0 or is_spaces(lines[at - 1])
    invariant every expected: List<Sentence> {
      if are_written(lines, expected, kind_column) {
        sentences.is_prefix_of(expected) and is_between(at, expected, sentences.size)
      }
    }

    prove every expected: List<Sentence> {
      if are_written(lines, expected, kind_column) { goes_on(lines, at, expected, sentences.size) }
    } by {
      blank_lines_separate(lines, at, expected, sentences.size, kind_column)
    }

    if is_blank(lines[at]) {
      at += 1
      continue
    }

    start = at
    sentence = read_sentence(lines, edit at, kind_column) catch reason {
      fault = if reason is :cut_short | :no_words | :not_a_tree(_) { start } else { at }
      fail ReadError { line: fault + 1, reason }
    }

    at += 1  // This skips its blank line.
    proof sentence_is_tidied(all_but_last(bytes_of(lines)), start, at - 1)
    prove bytes_of(lines[..at])
      == bytes_of(lines[..start]) + lines_from(sentence, 0) + [lines[at - 1].bytes]
    prove lines_of(sentences + [sentence]) == lines_of(sentences) + lines_from(sentence, 0) + [[]]
    sentences.push(sentence)
  }

  sentences
}

// Moves to the blank line after the sentence. If a line is at fault, it stops there.
fn read_sentence(lines: [Str], edit at: Size, kind_column: KindColumn) -> Sentence
    fails ReadReason {
  proved require at <= lines.size, every line in lines { not line.has('\n') }
  claim at <= lines.size
  claim never (fails ReadReason.byte_order_mark)
  claim if succeeds {
    old at < at
      and can_write(result, kind_column)
      and lines_from(result, 0) == bytes_of(lines[old at..at])
      and (every k in old at..at { not is_spaces(lines[k]) })
      and at + 1 < lines.size
      and is_spaces(lines[at])
  }

  claim every expected: Sentence {
    if can_write(expected, kind_column)
        and has_lines(lines, old at, lines_from(expected, 0) + [[]])
        and old at + lines_from(expected, 0).size + 1 < lines.size {
      succeeds and result == expected and at == old at + lines_from(expected, 0).size
    }
  }

  var items = List<Item>(), heads = List<Size?>(), words = List<WordExtras>()
  var extra_lines = read_extra_lines(lines, edit at)
  while at < lines.size and not is_blank(lines[at]) {
    invariant heads.size == items.size, words.size == items.size
    invariant old at <= at - extra_lines.size, are_asides(lines, at - extra_lines.size, extra_lines)
    invariant every k in old at..at { not is_spaces(lines[k]) }
    invariant every item in items { can_write_item(item) }
    invariant every word in words { can_write_word(word) }

    // Any sentence that begins with these words is written with the lines that have been read.
    invariant every whole: Sentence {
      if whole.extras.kind_column == kind_column and begins(whole, items, heads, words) {
        lines_from(whole, 0)
          == bytes_of(lines[old at..at - extra_lines.size]) + lines_from(whole, items.size)
      }
    }

    invariant every expected: Sentence {
      if can_write(expected, kind_column)
          and has_lines(lines, old at, lines_from(expected, 0) + [[]]) {
        begins(expected, items, heads, words)
          and has_lines(lines, at - extra_lines.size, lines_from(expected, items.size) + [[]])
          and at - extra_lines.size + lines_from(expected, items.size).size
            == old at + lines_from(expected, 0).size
      }
    }

    prove every expected: Sentence {
      comes_next(lines, at - extra_lines.size, extra_lines, expected, items.size)
    } by {
      asides_end_alike(lines, at - extra_lines.size, extra_lines, expected, items.size)
    }

    spec from = at - extra_lines.size
    (item, head, word) = read_word(lines[at], items.size + 1, kind_column, extra_lines)
    prove bytes_of(lines[old at..at + 1])
      == bytes_of(lines[old at..from]) + as_bytes(word.lines_before) + [lines[at].bytes]
    items.push(item)
    heads.push(head)
    words.push(word)
    at += 1
    extra_lines = read_extra_lines(lines, edit at)
  }

  prove every expected: Sentence {
    comes_next(lines, at - extra_lines.size, extra_lines, expected, items.size)
  } by {
    // As in the loop. Here it shows that a written sentence has no more words.
    asides_end_alike(lines, at - extra_lines.size, extra_lines, expected, items.size)
  }

  prove every expected: Sentence {
    if can_write(expected, kind_column)
        and has_lines(lines, old at, lines_from(expected, 0) + [[]]) {
      items == expected.links.items
        and heads == expected.links.heads
        and heads[expected.links.root] is none
        and has_one_root(heads)
        and is_ranked(heads, expected.links.depths)
    }
  }

  // Only a blank line shows that no words were lost. The last of the lines won't do, since it has
  // no line feed.
  if at + 1 >= lines.size { fail :cut_short }
  if items.is_empty() { fail :no_words }
  links = Links.new(items, heads) catch error { fail :not_a_tree(error) }
  prove every expected: Sentence {
    if links.items == expected.links.items and links.heads == expected.links.heads {
      links == expected.links
    }
  } by {
    heads_decide_the_rest(links, expected.links)
  }

  Sentence { links, extras: Extras { kind_column, words, lines_after: extra_lines } }
}

fn read_extra_lines(lines: [Str], edit at: Size) -> List<Text> {
  proved require at <= lines.size
  claim at == old at + result.size and are_asides(lines, old at, result)

  var found = List<Text>()
  while at < lines.size and is_extra_line(lines[at]) {
    found.push(lines[at])
    at += 1
  }

  found
}

fn read_word(
  line: Str,
  number: Int,
  kind_column: KindColumn,
  take lines_before: List<Text>,
) -> (Item, Size?, WordExtras) fails ReadReason {
  proved require not line.has('\n'), every before in lines_before { is_aside(before) }
  claim if succeeds {
    can_write_item(result.0)
      and can_write_word(result.2)
      and result.2.lines_before == old lines_before
  }

  claim if succeeds and head_number(result.1) < Size.largest() {
    line == columns_of(number, kind_column, result.0, result.1, result.2).join("\t")
  }

  claim every expected: Sentence {
    if can_write(expected, kind_column)
        and 0 < number <= expected.links.items.size
        and not line.has('\r')
        and old lines_before == expected.extras.words[number - 1].lines_before
        and line.bytes.parts('\t') == columns_at(expected, number - 1) {
      succeeds
        and result.0 == expected.links.items[number - 1]
        and result.1 == expected.links.heads[number - 1]
        and result.2 == expected.extras.words[number - 1]
    }
  }

  if begins_with_mark(line) { fail :stray_mark }
  if line.has('\r') { fail :stray_return }
  columns = line.split('\t').list()
  [id, text, lemma, upos, xpos, features, head, label, enhanced, misc] =
    columns else fail :column_count(columns.size)
  if columns.find_where(column => column.is_empty()) is some(at) { fail :empty_column(at + 1) }
  if id != "{number}" { fail :wrong_number(number) }

  (kind, other_tag) = if kind_column == :upos { (upos, xpos) } else { (xpos, upos) }
  word = WordExtras { lines_before, lemma, other_tag, features, label, enhanced, misc }
  (item, position) = (Item { kind, text }, read_head(head))
  prove if head_number(position) < Size.largest() {
    line.bytes.parts('\t') == columns_of(number, kind_column, item, position, word)
  }

  proof columns_are_unbroken(line.bytes)
  (item, position, word)
}

// Returns the head's position. One that's too large for a Size is still past the last word.
fn read_head(column: Str) -> Size? fails ReadReason {
  claim if succeeds and head_number(result) < Size.largest() {
    column == signed_decimal(head_number(result))
  } by {
    one_decimal(column.bytes)
  }

  claim every head: Size? {
    if head != Size.largest() and column == signed_decimal(head_number(head)) {
      succeeds and result == head
    }
  }

  number = column.bytes.parse_size_clamped() else fail :bad_head
  if column.size > 1 and column[0] == '0' { fail :bad_head }
  if number == 0 { none } else { number - 1 }
}

fn is_blank(line: Str) -> Bool {
  claim result == is_spaces(line)

  line.bytes.all(byte => byte == ' ' or byte == '\t')
}

// Whether this is one sound line that's a comment, a range or an empty node.
fn is_extra_line(line: Str) -> Bool {
  claim result == is_aside(line)

  if line.has('\n') or line.has('\r') { return false }
  if line.get(0) == '#' { return true }

  (id, _) = line.cut('\t')
  if not is_pair(id, '-') and not is_pair(id, '.') { return false }
  columns = line.split('\t').list()
  columns.size == 10 and columns.all(column => not column.is_empty())
}

// Whether this is two numbers with the sign between them.
fn is_pair(id: Str, sign: Ascii) -> Bool {
  (first, rest) = id.cut(sign)
  rest is some(second) and is_digits(first) and is_digits(second)
}

fn is_digits(text: Str) -> Bool {
  not text.is_empty() and text.bytes.all(byte => byte.is_digit())
}

pub fn write(sentences: [Sentence]) -> Text fails WriteError {
  claim succeeds
    == (sentences.is_empty() or can_write_all(sentences, sentences[0].extras.kind_column))
  claim if fails WriteError(error) {
    error.sentence < sentences.size
      and describes(error.reason, sentences[error.sentence], sentences[0].extras.kind_column)
  }

  claim if succeeds { result == ended(lines_of(sentences)) }

  var out = ""
  for at, sentence in sentences {
    // The sentences so far have been written in full.
    invariant out == ended(lines_of(sentences[..at]))
    invariant every earlier in sentences[..at] {
      can_write(earlier, sentences[0].extras.kind_column)
    }

    check(sentence, sentences[0].extras.kind_column) catch reason {
      fail WriteError { sentence: at, reason }
    }

    write_sentence(edit out, sentence)
  }

  out
}

fn check(sentence: Sentence, kind_column: KindColumn) fails WriteReason {
  claim succeeds == can_write(sentence, kind_column)
  claim if fails WriteReason(reason) { describes(reason, sentence, kind_column) }

  Sentence { links, extras } = sentence

  // A text is read with one kind column, so some kinds in a mixed one wouldn't read back.
  if extras.kind_column != kind_column { fail :other_kind_column }
  if extras.words.size != links.items.size { fail :wrong_extras_count }
  check_items(links.items)
  if extras.words.find_where(word => not is_sound(word)) is some(at) { fail :damaged_word(at) }
  if not extras.lines_after.all(line => is_extra_line(line)) { fail :damaged_lines_after }
}

fn is_sound(word: WordExtras) -> Bool {
  claim result == can_write_word(word)

  word.lines_before.all(line => is_extra_line(line))
    and is_column(word.lemma)
    and is_column(word.other_tag)
    and is_column(word.features)
    and is_column(word.label)
    and is_column(word.enhanced)
    and is_column(word.misc)
}

fn is_column(text: Str) -> Bool { not text.is_empty() and not has_break(text) }

fn write_sentence(edit out: Text, sentence: Sentence) {
  proved require sentence.extras.words.size == sentence.links.items.size
  claim out == old out + ended(lines_from(sentence, 0) + [[]])

  Sentence { links, extras } = sentence
  for at, word in extras.words {
    invariant out + ended(lines_from(sentence, at)) == old out + ended(lines_from(sentence, 0))

    write_lines(edit out, word.lines_before)
    out.add(word_line(at + 1, extras.kind_column, links.items[at], links.heads[at], word))
    out.push('\n')
  }

  write_lines(edit out, extras.lines_after)
  out.push('\n')
}

fn write_lines(edit out: Text, lines: [Text]) {
  claim out == old out + ended(as_bytes(lines))

  for line in lines {
    out.add(line)
    out.push('\n')
  }
}

fn word_line(
  number: Int,
  kind_column: KindColumn,
  item: Item,
  head: Size?,
  word: WordExtras,
) -> Text {
  claim result == columns_of(number, kind_column, item, head, word).join("\t")

  id = "{number}"
  head_id = "{if head is some(at) { at + 1 } else { 0 }}"
  columns: List<Str> = [
    id,
    item.text,
    word.lemma,
    if kind_column == :upos { item.kind } else { word.other_tag },
    if kind_column == :upos { word.other_tag } else { item.kind },
    word.features,
    head_id,
    word.label,
    word.enhanced,
    word.misc,
  ]

  columns.join("\t")
}
