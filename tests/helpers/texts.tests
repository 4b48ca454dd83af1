// Texts for the tests of reading and writing.

// Every text that's made of this many parts.
pub fn all_texts(parts: [Str], count: Int) -> List<Text> {
  if count == 0 { return [""] }
  all_texts(parts, count - 1).flat_map(text => parts.map(last => text + last))
}

// In the tests' CoNLL-U, | stands for a tab.
pub fn tabbed(text: Str) -> Text { text.replace("|", "\t") }

// Its last link crosses another.
pub const dog_bites: Text = tabbed("""
  # sent_id = 1
  1|a|a|DET|DT|_|2|det|_|_
  2|dog|dog|NOUN|NN|Number=Sing|3|nsubj|_|_
  3|barked|bark|VERB|VBD|_|0|root|_|_
  4|that|that|PRON|WDT|_|5|nsubj|_|_
  5|bites|bite|VERB|VBZ|_|2|acl:relcl|_|SpaceAfter=No


  """)

// It has a range and an empty node.
pub const to_the_sea: Text = tabbed("""
  1|voy|ir|VERB|_|_|0|root|_|_
  2-3|al|_|_|_|_|_|_|_|_
  2|a|a|ADP|_|_|4|case|_|_
  3|el|el|DET|_|_|4|det|_|_
  4|mar|mar|NOUN|_|_|1|obl|_|_
  4.1|voy|ir|VERB|_|_|_|_|1:conj|_


  """)

pub const one_word: Text = tabbed("1|a|_|N|_|_|0|_|_|_\n\n")

// Its first two words would make a tree without the third.
pub const go_home: Text = tabbed("""
  # text = Go home.
  1|Go|go|VERB|VB|_|0|root|_|_
  2|home|home|ADV|RB|_|1|advmod|_|SpaceAfter=No
  3|.|.|PUNCT|.|_|1|punct|_|_


  """)

// A treebank's tree that has round brackets as tags and as texts, and its links in CoNLL-U.
pub const acme = "(NP (NNP Acme) (PRN (-LRB- -LRB-) (NNP Ohio) (-RRB- -RRB-)))\n"

pub const acme_conllu: Text = tabbed("""
  1|Acme|_|_|NNP|_|0|_|_|_
  2|(|_|_|-LRB-|_|3|_|_|_
  3|Ohio|_|_|NNP|_|1|_|_|_
  4|)|_|_|-RRB-|_|3|_|_|_


  """)
