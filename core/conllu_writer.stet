// Writes links in CoNLL-U, which has a line of ten columns for each word.

import ./asides { is_aside }
import ./conllu_spec {
  bytes_of, can_write, can_write_all, can_write_word_spec, columns_of, describes, ended, lines_from,
  lines_of,
}
import ./extras { KindColumn, Sentence, WordExtras }
import ./faults { WriteError, WriteReason }
import ./item { Item }
import ./writable { check_items, is_filled }

pub fn write(sentences: [Sentence]) -> Text fails WriteError {
  claim succeeds
    == (sentences.is_empty() or can_write_all(sentences, sentences[0].extras.kind_column))
  claim if fails WriteError(error) {
    error.sentence < sentences.size
      and describes(error.reason, sentences[error.sentence], sentences[0].extras.kind_column)
  }

  claim if succeeds { result == ended(lines_of(sentences)) }

  var out = ""
  for at, sentence in sentences {
    // The sentences so far have been written in full.
    invariant out == ended(lines_of(sentences[..at]))
    invariant every earlier in sentences[..at] {
      can_write(earlier, sentences[0].extras.kind_column)
    }

    check(sentence, sentences[0].extras.kind_column) catch reason {
      fail WriteError { sentence: at, reason }
    }

    write_sentence(edit out, sentence)
  }

  out
}

fn check(sentence: Sentence, kind_column: KindColumn) fails WriteReason {
  claim succeeds == can_write(sentence, kind_column)
  claim if fails WriteReason(reason) { describes(reason, sentence, kind_column) }

  Sentence { links, extras } = sentence

  // A text is read with one kind column, so some kinds in a mixed one wouldn't read back.
  if extras.kind_column != kind_column { fail :other_kind_column }
  if extras.words.size != links.items.size { fail :wrong_extras_count }
  check_items(links.items)
  if extras.words.find_where(word => not can_write_word(word)) is some(at) {
    fail :damaged_word(at)
  }

  if not extras.lines_after.all(line => is_aside(line)) { fail :damaged_lines_after }
}

fn can_write_word(word: WordExtras) -> Bool {
  claim result == can_write_word_spec(word)

  word.lines_before.all(line => is_aside(line))
    and is_filled(word.lemma)
    and is_filled(word.other_tag)
    and is_filled(word.features)
    and is_filled(word.label)
    and is_filled(word.enhanced)
    and is_filled(word.misc)
}

fn write_sentence(edit out: Text, sentence: Sentence) {
  proved require sentence.extras.words.size == sentence.links.items.size
  claim out == old out + ended(lines_from(sentence, 0) + [[]])

  Sentence { links, extras } = sentence
  for at, word in extras.words {
    invariant out + ended(lines_from(sentence, at)) == old out + ended(lines_from(sentence, 0))

    write_lines(edit out, word.lines_before)
    out.add(word_line(at + 1, extras.kind_column, links.items[at], links.heads[at], word))
    out.push('\n')
  }

  write_lines(edit out, extras.lines_after)
  out.push('\n')
}

fn write_lines(edit out: Text, lines: [Text]) {
  claim out == old out + ended(bytes_of(lines))

  for line in lines {
    out.add(line)
    out.push('\n')
  }
}

fn word_line(
  number: Int,
  kind_column: KindColumn,
  item: Item,
  head: Size?,
  word: WordExtras,
) -> Text {
  claim result == columns_of(number, kind_column, item, head, word).join("\t")

  id = "{number}"
  head_id = "{if head is some(at) { at + 1 } else { 0 }}"
  columns: List<Str> = [
    id,
    item.text,
    word.lemma,
    if kind_column == :upos { item.kind } else { word.other_tag },
    if kind_column == :upos { word.other_tag } else { item.kind },
    word.features,
    head_id,
    word.label,
    word.enhanced,
    word.misc,
  ]

  columns.join("\t")
}
