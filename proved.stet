// The laws about two calls. This file is only here for its proofs, and users can't import it.

import ./core/conllu_reader
import ./core/conllu_spec { lines_in, lines_of, without_blanks }
import ./core/grouping { have_same_ranges }
import ./core/lifting
import ./core/writable { is_unbroken_spec }
import ./phrases { KindColumn, Links, Rules, Sentence, Tree }

// Groups that are turned into links, and back with the record, are exactly what they were.
pub proof fn groups_come_back(tree: Tree, rules: Rules) {
  claim if phrases.to_links(tree, rules) returns (links, record) {
    phrases.restore_tree(links, record) == tree
  }
}

// Links that are lifted, and lowered with the record, are exactly what they were.
pub proof fn lifts_are_undone(links: Links) {
  claim if phrases.lift(links) returns (lifted, lifts) { phrases.lower(lifted, lifts) == links }
}

// Links that are turned into groups, and back with the record, are exactly what they were.
pub proof fn links_come_back(links: Links, group_kinds: Map<Text, Text>) {
  claim if phrases.to_tree(links, group_kinds) returns (tree, record) {
    phrases.restore_links(tree, record) == links
  }
}

// The groups still come back if the items' texts and kinds were changed in between.
pub proof fn groups_outlast_edits(tree: Tree, rules: Rules, edited: Links) {
  claim if phrases.to_links(tree, rules) returns (links, record) and edited.heads == links.heads {
    phrases.restore_tree(edited, record).groups == tree.groups
  }
}

// So do links that were lifted. expected is the original links, between the changed items.
pub proof fn lifts_outlast_edits(links: Links, edited: Links, expected: Links) {
  require expected.heads == links.heads, expected.items == edited.items

  claim if phrases.lift(links) returns (lifted, lifts) and edited.heads == lifted.heads {
    phrases.lower(edited, lifts) == expected
  }

  if phrases.lift(links) returns (lifted, _) {
    lifting.lifting_ignores_items(links, expected, lifted.heads)
  }
}

// So do links that were grouped, even if the groups' kinds were changed too.
pub proof fn links_outlast_edits(
  links: Links,
  group_kinds: Map<Text, Text>,
  edited: Tree,
  expected: Links,
) {
  require expected.heads == links.heads, expected.items == edited.items

  claim if phrases.to_tree(links, group_kinds) returns (tree, record)
      and have_same_ranges(edited.groups, tree.groups) {
    phrases.restore_links(edited, record) == expected
  }

  if phrases.to_tree(links, group_kinds) returns (tree, record)
      and have_same_ranges(edited.groups, tree.groups)
      and phrases.lift(links) returns (lifted, _) {
    lifting.lifting_ignores_items(links, expected, lifted.heads)
    grouping.grouping_ignores_kinds(lifted, tree.groups, edited.groups, record.leaders)
  }
}

// Whatever is written in brackets reads back as the same trees.
pub proof fn brackets_read_back(trees: List<Tree>) {
  claim if phrases.write_brackets(trees) returns text { phrases.read_brackets(text) == trees }
}

// Whatever is written in CoNLL-U reads back, with its kind column, as the same links and extras.
pub proof fn conllu_reads_back(sentences: List<Sentence>, kind_column: KindColumn) {
  require if sentences.first() is some(first) { first.extras.kind_column == kind_column }

  claim if phrases.write_conllu(sentences) returns text {
    phrases.read_conllu(text, kind_column) == sentences
  }
}

// CoNLL-U that's read can be written again, and has the same lines, apart from blank ones.
pub proof fn conllu_comes_back(text: Text, kind_column: KindColumn) {
  claim if phrases.read_conllu(text, kind_column) returns sentences {
    without_blanks(lines_in(phrases.write_conllu(sentences))) == without_blanks(lines_in(text))
  }

  if phrases.read_conllu(text, kind_column) returns sentences {
    conllu_reader.written_lines_split(sentences, kind_column)
    conllu_reader.only_blanks_are_lost(sentences, lines_in(text))
  }
}

// If sound CoNLL-U is cut anywhere, and what's left is read, that gives the first sentences of the
// whole text, and they have every line before the cut.
pub proof fn cut_conllu_has_whole_sentences(text: Text, cut: Text, kind_column: KindColumn) {
  require cut.bytes.is_prefix_of(text)

  claim if phrases.read_conllu(text, kind_column) returns whole
      and phrases.read_conllu(cut, kind_column) returns sentences {
    sentences.is_prefix_of(whole)
      and without_blanks(lines_of(sentences)) == without_blanks(lines_in(cut))
  }

  if phrases.read_conllu(text, kind_column) returns whole
      and phrases.read_conllu(cut, kind_column) returns sentences {
    conllu_reader.cutting_keeps_first_lines(text, cut)
    conllu_reader.lines_decide_sentences(sentences, whole, kind_column)
    conllu_reader.only_blanks_are_lost(sentences, lines_in(cut))
  }
}

// A sentence's links come back from groups and brackets with their record, so its lines do too.
// Brackets can hold whatever CoNLL-U can, unless group_kinds adds a tab or a line break.
pub proof fn links_come_back_from_brackets(
  text: Text,
  kind_column: KindColumn,
  at: Size,
  group_kinds: Map<Text, Text>,
) {
  require every _, kind in group_kinds { is_unbroken_spec(kind) }

  claim if phrases.read_conllu(text, kind_column) returns sentences
      and at < sentences.size
      and phrases.to_tree(sentences[at].links, group_kinds) returns (tree, record) {
    phrases.restore_links(phrases.read_brackets(phrases.write_brackets([tree]))[0], record)
      == sentences[at].links
  }
}
