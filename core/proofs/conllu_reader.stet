// Why written lines read back.

part of conllu_reader

spec fn has_lines(lines: [Str], at: Int, expected: [[u8]]) -> Bool {
  0 <= at
    and at + expected.size <= lines.size
    and every k in 0..expected.size { lines[at + k] == expected[k] }
}

// Whether these are the sentence's first items, heads and words.
spec fn begins(sentence: Sentence, items: [Item], heads: [Size?], words: [WordExtras]) -> Bool {
  items.is_prefix_of(sentence.links.items)
    and heads.is_prefix_of(sentence.links.heads)
    and words.is_prefix_of(sentence.extras.words)
}

// Whether the sentence is written at this position, with its blank line.
spec fn has_sentence(lines: [Str], at: Int, sentence: Sentence, kind_column: KindColumn) -> Bool {
  can_write(sentence, kind_column) and has_lines(lines, at, lines_from(sentence, 0) + [[]])
}

// Whether the draft holds just what the lines from start to end say, and could be written again.
spec fn Draft.is_read_from(
  self,
  lines: [Str],
  start: Int,
  end: Int,
  kind_column: KindColumn,
) -> Bool {
  words_end = end - @asides.size
  0 <= start <= words_end
    and are_asides(lines, words_end, @asides)
    and (every k in start..end { not is_blank_spec(lines[k]) })
    and @heads.size == @items.size
    and @words.size == @items.size
    and (every item in @items { can_write_item(item) })
    and (every word in @words { can_write_word_spec(word) })
    // Any sentence that begins with these words is written with the lines that have been read.
    and every whole: Sentence {
      if whole.extras.kind_column == kind_column and begins(whole, @items, @heads, @words) {
        lines_from(whole, 0) == bytes_of(lines[start..words_end]) + lines_from(whole, @items.size)
      }
    }
}

// Whether the draft has the first words of a sentence that's written at start, and the rest of the
// sentence's lines come next.
spec fn Draft.keeps_up_with(self, sentence: Sentence, lines: [Str], start: Int, end: Int) -> Bool {
  words_end = end - @asides.size
  rest = lines_from(sentence, @items.size)
  begins(sentence, @items, @heads, @words)
    and has_lines(lines, words_end, rest + [[]])
    and words_end + rest.size == start + lines_from(sentence, 0).size
    and comes_next(lines, words_end, @asides, sentence, @items.size)
}

// Whether the draft has the whole sentence. Then its heads are sure to make a tree.
spec fn Draft.is_all_of(self, sentence: Sentence) -> Bool {
  Sentence { links, extras } = sentence
  @items == links.items
    and @heads == links.heads
    and @words == extras.words
    and @asides == extras.lines_after
    and @heads[links.root] is none
    and has_one_root(@heads)
    and is_ranked(@heads, links.depths)
}

// Whether these are all the asides from a position on.
spec fn are_asides(lines: [Str], from: Int, found: [Text]) -> Bool {
  end = from + found.size
  0 <= from
    and end <= lines.size
    and (every k, line in found { line == lines[from + k] and is_aside_spec(line) })
    and (end == lines.size or not is_aside_spec(lines[end]))
}

proof fn joined_columns_split(columns: [[u8]]) {
  require columns.size > 0, every column in columns { is_filled_spec(column) }
  decreases columns.size

  claim columns.join("\t").parts('\t') == columns
  claim is_one_line(columns.join("\t"))

  if columns.size > 1 { joined_columns_split(columns[..columns.size - 1]) }
}

proof fn columns_are_unbroken(line: [u8]) {
  require is_one_line(line)
  claim every column in line.parts('\t') { is_unbroken_spec(column) }
}

proof fn numbers_are_digits(number: Int) {
  require number >= 0
  claim is_digits_spec(signed_decimal(number))
}

// A word's line has its columns, and can't be taken for any other kind of line.
proof fn word_line_is_plain(sentence: Sentence, at: Int) {
  require can_write(sentence, sentence.extras.kind_column), 0 <= at < sentence.links.items.size

  spec line = columns_at(sentence, at).join("\t")
  spec columns = columns_at(sentence, at)
  claim line.parts('\t') == columns
  claim is_one_line(line) and not is_aside_spec(line) and not is_blank_spec(line)
  claim line[0] is '0'..='9'

  numbers_are_digits(at + 1)
  joined_columns_split(columns)
  prove line.cut('\t').0 == signed_decimal(at + 1)
  prove line[0] == signed_decimal(at + 1)[0]
}

// What follows the asides that are found where the sentence's word should be.
spec fn comes_next(lines: [Str], from: Int, found: [Text], sentence: Sentence, at: Int) -> Bool {
  next = from + found.size
  if can_write(sentence, sentence.extras.kind_column)
      and 0 <= at <= sentence.links.items.size
      and has_lines(lines, from, lines_from(sentence, at) + [[]])
      and are_asides(lines, from, found) {
    next < lines.size
      and if at == sentence.links.items.size {
        found == sentence.extras.lines_after
          and lines[next].size == 0
          and lines_from(sentence, at).size == found.size
      } else {
        found == sentence.extras.words[at].lines_before
          and not is_blank_spec(lines[next])
          and not lines[next].has('\r')
          and lines[next].bytes.parts('\t') == columns_at(sentence, at)
          and has_lines(lines, next + 1, lines_from(sentence, at + 1) + [[]])
          and lines_from(sentence, at).size == found.size + 1 + lines_from(sentence, at + 1).size
      }
  }
}

proof fn asides_end_alike(lines: [Str], from: Int, found: [Text], sentence: Sentence, at: Int) {
  about comes_next
  claim comes_next(lines, from, found, sentence, at)

  if can_write(sentence, sentence.extras.kind_column)
      and 0 <= at <= sentence.links.items.size
      and has_lines(lines, from, lines_from(sentence, at) + [[]])
      and are_asides(lines, from, found) {
    spec is_last = at == sentence.links.items.size
    spec asides = if is_last {
      sentence.extras.lines_after
    } else {
      sentence.extras.words[at].lines_before
    }

    if not is_last { word_line_is_plain(sentence, at) }
    prove every k in 0..asides.size {
      lines[from + k] == asides[k] and is_aside_spec(lines[from + k])
    }

    prove lines[from + asides.size]
      == if is_last { [] } else { columns_at(sentence, at).join("\t") }
    prove found.size == asides.size
  }
}

proof fn first_line_is_not_blank(sentence: Sentence) {
  require can_write(sentence, sentence.extras.kind_column)

  spec lines = lines_from(sentence, 0)
  claim lines.size > 0 and lines[0].size > 0 and lines[0][0] is '#' | '0'..='9'
  claim not is_blank_spec(lines[0])

  // It's the first word's own line, or an aside that comes before that.
  word_line_is_plain(sentence, 0)
  if sentence.extras.words[0].lines_before.first() is some(line) { aside_begins_plainly(line) }
}

proof fn aside_begins_plainly(line: [u8]) {
  require is_aside_spec(line)
  claim line.size > 0 and line[0] is '#' | '0'..='9'
}

// So what's written never begins with a byte order mark.
proof fn lines_begin_plainly(sentences: [Sentence], kind_column: KindColumn) {
  require can_write_all(sentences, kind_column)

  spec text = ended(lines_of(sentences))
  claim text.is_empty() or text[0] is '#' | '0'..='9'

  if sentences.size > 0 {
    spec line = lines_from(sentences[0], 0)[0]
    first_line_is_not_blank(sentences[0])
    prove lines_of(sentences) == lines_from(sentences[0], 0) + [[]] + lines_of(sentences[1..])
    prove text == line + ['\n'] + ended(lines_of(sentences)[1..])
  }
}

spec fn are_written(lines: [Str], sentences: [Sentence], kind_column: KindColumn) -> Bool {
  can_write_all(sentences, kind_column)
    and lines.size == lines_of(sentences).size + 1
    and has_lines(lines, 0, lines_of(sentences) + [[]])
}

// Whether the position is just after this many sentences, or is past the empty line that's last.
spec fn is_between(at: Int, sentences: [Sentence], count: Int) -> Bool {
  0 <= count <= sentences.size and {
    next = lines_of(sentences[..count]).size
    next <= lines_of(sentences).size
      and (at == next or (count == sentences.size and at == next + 1))
  }
}

// After a sentence's blank line, the next sentence begins, or else the text ends.
spec fn goes_on(lines: [Str], at: Int, sentences: [Sentence], count: Int) -> Bool {
  if 0 <= at < lines.size and is_between(at, sentences, count) {
    if is_blank_spec(lines[at]) {
      is_between(at + 1, sentences, count)
    } else {
      count < sentences.size
        and has_lines(lines, at, lines_from(sentences[count], 0) + [[]])
        and at + lines_from(sentences[count], 0).size + 1 < lines.size
        and is_between(at + lines_from(sentences[count], 0).size + 1, sentences, count + 1)
    }
  }
}

proof fn blank_lines_separate(
  lines: [Str],
  at: Int,
  sentences: [Sentence],
  count: Int,
  kind_column: KindColumn,
) {
  require are_written(lines, sentences, kind_column)
  claim goes_on(lines, at, sentences, count)

  if 0 <= count < sentences.size {
    lines_around(sentences, count)
    first_line_is_not_blank(sentences[count])
  }
}

proof fn lines_around(sentences: [Sentence], at: Int) {
  require 0 <= at < sentences.size
  claim lines_of(sentences[..at + 1])
    == lines_of(sentences[..at]) + lines_from(sentences[at], 0) + [[]]
  claim lines_of(sentences) == lines_of(sentences[..at + 1]) + lines_of(sentences[at + 1..])
}

proof fn sentence_has_no_breaks(sentence: Sentence, at: Int) {
  require can_write(sentence, sentence.extras.kind_column), 0 <= at <= sentence.links.items.size
  decreases sentence.links.items.size - at
  claim every line in lines_from(sentence, at) { is_one_line(line) }

  if at < sentence.links.items.size { sentence_has_no_breaks(sentence, at + 1) }
}

proof fn sentences_have_no_breaks(sentences: [Sentence], kind_column: KindColumn) {
  require can_write_all(sentences, kind_column)
  decreases sentences.size
  claim every line in lines_of(sentences) { is_one_line(line) }

  if sentences.last() is some(last) {
    sentences_have_no_breaks(sentences[..sentences.size - 1], kind_column)
    sentence_has_no_breaks(last, 0)
  }
}

proof fn ended_lines_split(lines: [[u8]]) {
  require every line in lines { is_one_line(line) }
  decreases lines.size
  claim ended(lines).parts('\n') == lines + [[]]

  if lines.size > 0 {
    ended_lines_split(lines[1..])
    prove ended(lines) == lines[0] + ['\n'] + ended(lines[1..])
  }
}

pub proof fn written_lines_split(sentences: [Sentence], kind_column: KindColumn) {
  require can_write_all(sentences, kind_column)
  claim lines_in(ended(lines_of(sentences))) == lines_of(sentences) + [[]]

  sentences_have_no_breaks(sentences, kind_column)
  ended_lines_split(lines_of(sentences))
}

proof fn tidying_only_changes_blanks(lines: [[u8]]) {
  decreases lines.size
  claim without_blanks(tidied(lines)) == without_blanks(lines)

  if lines.size > 0 { tidying_only_changes_blanks(lines[..lines.size - 1]) }
}

pub proof fn only_blanks_are_lost(sentences: [Sentence], lines: [[u8]]) {
  require keeps_lines(sentences, lines)
  claim without_blanks(lines_of(sentences)) == without_blanks(lines)

  tidying_only_changes_blanks(all_but_last(lines))
}
