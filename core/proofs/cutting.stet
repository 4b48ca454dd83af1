// Why a text that's cut can only be read as the first sentences of the whole.

part of conllu_reader

proof fn filled_lines_are_kept(lines: [[u8]], start: Int, end: Int) {
  require 0 <= start <= end <= lines.size, every k in start..end { not is_blank_spec(lines[k]) }
  decreases end
  claim tidied(lines[..end]) == tidied(lines[..start]) + lines[start..end]

  if start < end { filled_lines_are_kept(lines, start, end - 1) }
}

proof fn sentence_is_tidied(lines: [[u8]], start: Int, end: Int) {
  require 0 <= start < end < lines.size, is_blank_spec(lines[end])
  require every k in start..end { not is_blank_spec(lines[k]) }
  claim tidied(lines[..end + 1]) == tidied(lines[..start]) + lines[start..end] + [[]]

  filled_lines_are_kept(lines, start, end)
}

proof fn tidying_keeps_first_lines(first: [[u8]], lines: [[u8]]) {
  require first.is_prefix_of(lines)
  decreases lines.size
  claim tidied(first).is_prefix_of(tidied(lines))

  if first.size < lines.size { tidying_keeps_first_lines(first, lines[..lines.size - 1]) }
}

// A cut can only change the line that it leaves without a line feed.
pub proof fn cutting_keeps_first_lines(text: [u8], cut: [u8]) {
  require cut.is_prefix_of(text)

  spec first = all_but_last(lines_in(cut))
  spec lines = all_but_last(lines_in(text))
  claim tidied(first).is_prefix_of(tidied(lines))

  if cut.find_last('\n') is some(at) {
    parts_join(cut[..at], '\n', cut[at + 1..])
    parts_join(cut[..at], '\n', text[at + 1..])
  }

  tidying_keeps_first_lines(first, lines)
}

// The asides that are before a word, or after the last one.
spec fn asides_at(sentence: Sentence, at: Int) -> [Text] {
  if sentence.extras.words.get(at) is some(word) {
    word.lines_before
  } else {
    sentence.extras.lines_after
  }
}

// If the lines begin with the rest of a sentence, they have its asides, and then its next word's
// line or its blank one.
proof fn first_lines_are(lines: [[u8]], sentence: Sentence, at: Int) {
  require can_write(sentence, sentence.extras.kind_column), 0 <= at <= sentence.links.items.size
  require (lines_from(sentence, at) + [[]]).is_prefix_of(lines)

  spec count = asides_at(sentence, at).size
  claim count < lines.size and not is_aside_spec(lines[count])
  claim every k in 0..count {
    lines[k] == asides_at(sentence, at)[k] and is_aside_spec(lines[k])
  }

  claim is_blank_spec(lines[count]) == (at == sentence.links.items.size)
  claim if at < sentence.links.items.size {
    lines[count].parts('\t') == columns_at(sentence, at)
      and (lines_from(sentence, at + 1) + [[]]).is_prefix_of(lines[count + 1..])
  }

  if at < sentence.links.items.size {
    word_line_is_plain(sentence, at)
    prove lines[count] == columns_at(sentence, at).join("\t")
  }
}

proof fn lines_decide_words(lines: [[u8]], a: Sentence, b: Sentence, at: Int) {
  require can_write(a, a.extras.kind_column), can_write(b, a.extras.kind_column)
  require 0 <= at <= min(a.links.items.size, b.links.items.size)
  require (lines_from(a, at) + [[]]).is_prefix_of(lines)
  require (lines_from(b, at) + [[]]).is_prefix_of(lines)
  require begins(b, a.links.items[..at], a.links.heads[..at], a.extras.words[..at])
  decreases lines.size
  claim a == b

  first_lines_are(lines, a, at)
  first_lines_are(lines, b, at)
  prove asides_at(a, at).size == asides_at(b, at).size
  prove asides_at(a, at) == asides_at(b, at)
  if at < a.links.items.size {
    prove columns_at(a, at) == columns_at(b, at)
    prove a.links.items[at] == b.links.items[at] and a.extras.words[at] == b.extras.words[at]
    prove a.links.heads[at] == b.links.heads[at]
    lines_decide_words(lines[asides_at(a, at).size + 1..], a, b, at + 1)
  } else {
    heads_decide_the_rest(a.links, b.links)
  }
}

// No two sentences have the same lines, and none's lines are the start of another's.
pub proof fn lines_decide_sentences(first: [Sentence], whole: [Sentence], kind_column: KindColumn) {
  require can_write_all(first, kind_column), can_write_all(whole, kind_column)
  require lines_of(first).is_prefix_of(lines_of(whole))
  decreases first.size
  claim first.is_prefix_of(whole)

  if first.size > 0 {
    prove lines_of(first) == lines_from(first[0], 0) + [[]] + lines_of(first[1..])
    prove lines_of(whole) == lines_from(whole[0], 0) + [[]] + lines_of(whole[1..])
    lines_decide_words(lines_of(whole), first[0], whole[0], 0)
    lines_decide_sentences(first[1..], whole[1..], kind_column)
  }
}
