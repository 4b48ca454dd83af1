// CoNLL-U that stops before its end.

import phrases { ReadError }
import ./helpers/faults { fault_in }
import ./helpers/texts { go_home, one_word, tabbed, to_the_sea }

fn up_to(part: Str) -> Text { go_home.cut_text(part).0 + part }

test "whole sentences are read, with either line end and with spare blanks" {
  text = one_word + go_home
  sentences = phrases.read_conllu(text)
  expect sentences.map(sentence => sentence.links.items.size) == [1, 3]
  expect phrases.read_conllu(each(text.replace("\n", "\r\n"), text + "\n ")) == sentences
  expect phrases.read_conllu(each("", "\n \n ")).is_empty()
}

test "a sentence that's cut short is refused where it begins" {
  cut = each(up_to("Space"), up_to("No\n"), go_home.trim_end() + each("", "\n", "\n ", "\r\n\r"))
  expect fault_in(:conllu, one_word + cut) == (3, :cut_short)
}

test "a fault in one of its lines comes first" {
  expect phrases.read_conllu(one_word + up_to("ADV")) fails ReadError {
    line: 5,
    reason: :column_count(4),
  }
}

test "being cut short comes before having no words, or heads that don't make one tree" {
  cut = each(
    "# te",
    "1|the|_|DET|_|_|2|_|_|_\n",
    "1|voy|ir|VERB|_|_|0|root|_|_\n2-3|al|_|_|_|_|_|_|_|_\n",
  )
  expect fault_in(:conllu, one_word + tabbed(cut)) == (3, :cut_short)
}

test "with two more line feeds, a cut text is read as it stands, or has its other fault" {
  cut = each(up_to("Space"), up_to("No") + each("\n", "\r"))
  expect phrases.read_conllu(cut + "\n\n")[0].links.items.map(item => item.text) == ["Go", "home"]
  expect phrases.read_conllu(one_word + "# te\n\n") fails ReadError { line: 3, reason: :no_words }
}

test "a text that's cut at any byte is refused, unless the cut is between sentences" {
  line_end = each("\n", "\r\n")
  spare = each("", "\n", " \t\n")
  var text = "", sentences = List<phrases.Sentence>()
  for plain in [one_word, go_home, to_the_sea.trim_end() + "\n# last\n\n", one_word] {
    sentence = plain.replace("\n", line_end)
    for size in 1..sentence.size {
      expect phrases.read_conllu(text + sentence[..size]) fails ReadError { .. }
    }

    text += sentence
    sentences += phrases.read_conllu(plain)
    gap = spare.replace("\n", line_end)
    for size in 0..=gap.size { expect phrases.read_conllu(text + gap[..size]) == sentences }
    text += gap
  }
}
