// What a sentence in CoNLL-U holds besides its links.

import json { Json }
import ./links { Links }

// The column that has an item's kind. upos is column 4, and xpos is column 5.
pub type KindColumn = upos | xpos

// lines_before has the asides between the previous word and this one. An aside is a comment, a
// range or an empty node. other_tag is whichever of columns 4 and 5 isn't the kind.
pub data WordExtras is Json {
  lines_before: List<Text>,
  lemma: Text,
  other_tag: Text,
  features: Text,
  label: Text,
  enhanced: Text,
  misc: Text,
}

// words has an entry for each item, and lines_after has the asides that follow the last word.
pub data Extras is Json {
  kind_column: KindColumn,
  words: List<WordExtras>,
  lines_after: List<Text>,
}

pub data Sentence { links: Links, extras: Extras }

// Makes a sentence that has no asides, and _ in each column that the links don't fill.
pub fn Sentence.bare(take links: Links, kind_column: KindColumn = :upos) -> Sentence {
  claim terminates
  claim result.links == old links and result.extras.kind_column == kind_column

  word = WordExtras {
    lines_before: [],
    lemma: "_",
    other_tag: "_",
    features: "_",
    label: "_",
    enhanced: "_",
    misc: "_",
  }

  extras = Extras { kind_column, words: List.filled(links.items.size, word), lines_after: [] }
  Sentence { links, extras }
}
