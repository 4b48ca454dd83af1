import phrases { ReadError, ReadReason, WordExtras }
import ./helpers/faults { fault_in }
import ./helpers/texts { dog_bites, go_home, one_word, tabbed, to_the_sea }

test "a sentence's links and extras are read, and nothing is lifted" {
  sentences = phrases.read_conllu(dog_bites)
  expect sentences.size == 1
  (links, extras) = (sentences[0].links, sentences[0].extras)
  expect links.heads == [1, 2, none, 4, 1]
  expect links.items.map(item => "{item.kind} {item.text}")
    == ["DET a", "NOUN dog", "VERB barked", "PRON that", "VERB bites"]
  expect extras.words[0].lines_before == ["# sent_id = 1"] and extras.lines_after.is_empty()
  expect extras.words[4].label == "acl:relcl"
}

test "each column goes to its field, and the kind is in the one that's chosen" {
  line = tabbed(`1|# a\ |c|d|e|f|0|h|i|j`) + "\n\n"
  word = WordExtras {
    lines_before: [],
    lemma: "c",
    other_tag: "e",
    features: "f",
    label: "h",
    enhanced: "i",
    misc: "j",
  }

  by_upos = phrases.read_conllu(line)[0]
  expect by_upos.links.items[0].kind == "d" and by_upos.links.items[0].text == `# a\ `
  expect by_upos.extras.kind_column == :upos and by_upos.extras.words == [word]

  by_xpos = phrases.read_conllu(line, :xpos)[0]
  expect by_xpos.links.items[0].kind == "e" and by_xpos.extras.kind_column == :xpos
  expect by_xpos.extras.words == [WordExtras { ..word, other_tag: "d" }]
}

test "ranges and empty nodes aren't items" {
  sentence = phrases.read_conllu(to_the_sea)[0]
  expect sentence.links.heads == [none, 3, 3, 0]
  expect sentence.extras.words[1].lines_before == [tabbed("2-3|al|_|_|_|_|_|_|_|_")]
  expect sentence.extras.lines_after == [tabbed("4.1|voy|ir|VERB|_|_|_|_|1:conj|_")]
}

test "line ends and spare blank lines make no difference" {
  sentences = phrases.read_conllu(dog_bites) + phrases.read_conllu(to_the_sea)
  text = each("", "\n \n") + dog_bites + each("", "\t\n\n") + to_the_sea.trim_end()
  ending = each("\n\n", "\n \t\n", "\n\n\r", "\n\n\n")
  line_end = each("\n", "\r\n")
  expect phrases.read_conllu((text + ending).replace("\n", line_end)) == sentences

  unended = (text + each("", "\r", "\n")).replace("\n", line_end)
  expect phrases.read_conllu(unended) fails ReadError { reason: :cut_short, .. }
}

test "a text of blank lines has no sentences" {
  expect phrases.read_conllu(each("", "\n\n", "\r\n \t\n")).is_empty()
}

// The fault in dog_bites, once a part of it is replaced.
fn fault_with(part: Str, by: Str) -> (Int, ReadReason)? {
  fault_in(:conllu, dog_bites.replace_first(tabbed(part), tabbed(by)))
}

test fault_with {
  "dog|dog", "dog"                         => (3, :column_count(9))
  "dog|dog", "dog|dog|dog"                 => (3, :column_count(11))
  "dog|dog", "|dog"                        => (3, :empty_column(2))
  "SpaceAfter=No", ""                      => (6, :empty_column(10))
  "2|dog", "3|dog"                         => (3, :wrong_number(2))
  "2|dog", "02|dog"                        => (3, :wrong_number(2))
  "2|dog", "2-|dog"                        => (3, :wrong_number(2))
  "2|dog", "2.1.1|dog"                     => (3, :wrong_number(2))
  "Sing|3", "Sing|_"                       => (3, :bad_head)
  "Sing|3", "Sing|03"                      => (3, :bad_head)
  "Sing|3", "Sing|+3"                      => (3, :bad_head)
  "Sing|3", "Sing|-1"                      => (3, :bad_head)
  "Sing|3", "Sing|0"                       => (1, :not_a_tree(:two_roots(1, 2)))
  "Sing|3", "Sing|5"                       => (1, :not_a_tree(:cycle(1)))
  "Sing|3", "Sing|2"                       => (1, :not_a_tree(:cycle(1)))
  "Sing|3", "Sing|9"                       => (1, :not_a_tree(:unknown_head(1)))
  "Sing|3", "Sing|99999999999999999999999" => (1, :not_a_tree(:unknown_head(1)))
  "0|root", "1|root"                       => (1, :not_a_tree(:no_root))
  "dog|dog", "d\rog|dog"                   => (3, :stray_return)
  "= 1\n", "= 1\r\r\n"                     => (1, :stray_return)
  "= 1\n", "= 1\n\n"                       => (1, :no_words)
  "= 1\n", "= 1\n1-2|ab\n"                 => (2, :column_count(2))
  "= 1\n", "= 1\n0.1|a||_|_|_|_|_|_|_\n"   => (2, :empty_column(3))
  "2|dog", "#|a comment\n2|dog"            => none
}

test "a line that has several faults is refused for the first of them" {
  expect fault_in(:conllu, tabbed("3|a\r||N|_|_|x|_|_\n\n")) == (1, :stray_return)
  expect fault_in(:conllu, tabbed("3|a||N|_|_|x|_|_\n\n")) == (1, :column_count(9))
  expect fault_in(:conllu, tabbed("3|a||N|_|_|x|_|_|_\n\n")) == (1, :empty_column(3))
  expect fault_in(:conllu, tabbed("3|a|_|N|_|_|x|_|_|_\n\n")) == (1, :wrong_number(1))
  expect fault_in(:conllu, tabbed("1|a|_|N|_|_|x|_|_|_\n\n")) == (1, :bad_head)
}

test "lines are counted through earlier sentences, and the first fault is the one that's named" {
  before = "\n" + to_the_sea + "\r\n"
  two_roots = dog_bites.replace("Sing\t3", "Sing\t0").trim_suffix("\n")
  expect fault_in(:conllu, before + two_roots + "\nbad") == (10, :not_a_tree(:two_roots(1, 2)))
  expect fault_in(:conllu, before + two_roots + "bad\nworse") == (16, :column_count(1))
  expect fault_in(:conllu, before + two_roots) == (10, :cut_short)
  expect fault_in(:conllu, before + "# one\n# two\n\n") == (10, :no_words)
  expect fault_in(:conllu, to_the_sea.trim_suffix("\n") + to_the_sea) == (7, :wrong_number(5))
}

// go_home, cut short just after this part of it.
fn up_to(part: Str) -> Text { go_home.cut_text(part).0 + part }

test "whole sentences are read, with either line end and with spare blanks" {
  text = one_word + go_home
  sentences = phrases.read_conllu(text)
  expect sentences.map(sentence => sentence.links.items.size) == [1, 3]
  expect phrases.read_conllu(each(text.replace("\n", "\r\n"), text + "\n ")) == sentences
  expect phrases.read_conllu(each("", "\n \n ")).is_empty()
}

test "a sentence that's cut short is refused where it begins" {
  cut = each(up_to("Space"), up_to("No\n"), go_home.trim_end() + each("", "\n", "\n ", "\r\n\r"))
  expect fault_in(:conllu, one_word + cut) == (3, :cut_short)
}

test "a fault in one of its lines comes before a sentence's being cut short" {
  expect phrases.read_conllu(one_word + up_to("ADV")) fails ReadError {
    line: 5,
    reason: :column_count(4),
  }
}

test "being cut short comes before having no words, or heads that don't make one tree" {
  cut = each(
    "# te",
    "1|the|_|DET|_|_|2|_|_|_\n",
    "1|voy|ir|VERB|_|_|0|root|_|_\n2-3|al|_|_|_|_|_|_|_|_\n",
  )
  expect fault_in(:conllu, one_word + tabbed(cut)) == (3, :cut_short)
}

test "with two more line feeds, a cut text is read as it stands, or has its other fault" {
  cut = each(up_to("Space"), up_to("No") + each("\n", "\r"))
  expect phrases.read_conllu(cut + "\n\n")[0].links.items.map(item => item.text) == ["Go", "home"]
  expect phrases.read_conllu(one_word + "# te\n\n") fails ReadError { line: 3, reason: :no_words }
}

test "a text that's cut at any byte is refused, unless the cut is between sentences" {
  line_end = each("\n", "\r\n")
  spare = each("", "\n", " \t\n")
  var text = "", sentences = List<phrases.Sentence>()
  for plain in [one_word, go_home, to_the_sea.trim_end() + "\n# last\n\n", one_word] {
    sentence = plain.replace("\n", line_end)
    for size in 1..sentence.size {
      expect phrases.read_conllu(text + sentence[..size]) fails ReadError { .. }
    }

    text += sentence
    sentences += phrases.read_conllu(plain)
    gap = spare.replace("\n", line_end)
    for size in 0..=gap.size { expect phrases.read_conllu(text + gap[..size]) == sentences }
    text += gap
  }
}
