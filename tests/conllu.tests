import phrases { ReadError, ReadReason, WordExtras }
import ./texts { dog_bites, tabbed, to_the_sea }

test "a sentence's links and extras are read, and nothing is lifted" {
  sentences = phrases.read_conllu(dog_bites)
  expect sentences.size == 1
  (links, extras) = (sentences[0].links, sentences[0].extras)
  expect links.heads == [1, 2, none, 4, 1]
  expect links.items.map(item => "{item.kind} {item.text}")
    == ["DET a", "NOUN dog", "VERB barked", "PRON that", "VERB bites"]
  expect extras.words[0].lines_before == ["# sent_id = 1"] and extras.lines_after.is_empty()
  expect extras.words[4].label == "acl:relcl"
}

test "each column goes to its field, and the kind is in the one that's chosen" {
  line = tabbed(`1|# a\ |c|d|e|f|0|h|i|j`)
  word = WordExtras {
    lines_before: [],
    lemma: "c",
    other_tag: "e",
    features: "f",
    label: "h",
    enhanced: "i",
    misc: "j",
  }

  by_upos = phrases.read_conllu(line)[0]
  expect by_upos.links.items[0].kind == "d" and by_upos.links.items[0].text == `# a\ `
  expect by_upos.extras.kind_column == :upos and by_upos.extras.words == [word]

  by_xpos = phrases.read_conllu(line, :xpos)[0]
  expect by_xpos.links.items[0].kind == "e" and by_xpos.extras.kind_column == :xpos
  expect by_xpos.extras.words == [WordExtras { ..word, other_tag: "d" }]
}

test "ranges and empty nodes aren't items" {
  sentence = phrases.read_conllu(to_the_sea + "\n")[0]
  expect sentence.links.heads == [none, 3, 3, 0]
  expect sentence.extras.words[1].lines_before == [tabbed("2-3|al|_|_|_|_|_|_|_|_")]
  expect sentence.extras.lines_after == [tabbed("4.1|voy|ir|VERB|_|_|_|_|1:conj|_")]
}

test "line ends and spare blank lines make no difference" {
  sentences = phrases.read_conllu(dog_bites) + phrases.read_conllu(to_the_sea)
  text = each("", "\n \n") + dog_bites + each("\n", "\n\t\n\n") + to_the_sea.trim_end()
  ending = each("", "\r", "\n", "\n\n\n")
  expect phrases.read_conllu((text + ending).replace("\n", each("\n", "\r\n"))) == sentences
}

test "a text of blank lines has no sentences" {
  expect phrases.read_conllu(each("", "\n\n", "\r\n \t\n")).is_empty()
}

fn fault(text: Str) -> (Int, ReadReason)? {
  _ = phrases.read_conllu(text) catch e { return (e.line, e.reason) }
  none
}

// The fault in dog_bites, once a part of it is replaced.
fn fault_with(part: Str, by: Str) -> (Int, ReadReason)? {
  fault(dog_bites.replace_first(tabbed(part), tabbed(by)))
}

test fault_with {
  "dog|dog", "dog"                         => (3, :column_count(9))
  "dog|dog", "dog|dog|dog"                 => (3, :column_count(11))
  "dog|dog", "|dog"                        => (3, :empty_column(2))
  "SpaceAfter=No", ""                      => (6, :empty_column(10))
  "2|dog", "3|dog"                         => (3, :wrong_number(2))
  "2|dog", "02|dog"                        => (3, :wrong_number(2))
  "2|dog", "2-|dog"                        => (3, :wrong_number(2))
  "2|dog", "2.1.1|dog"                     => (3, :wrong_number(2))
  "Sing|3", "Sing|_"                       => (3, :bad_head)
  "Sing|3", "Sing|03"                      => (3, :bad_head)
  "Sing|3", "Sing|+3"                      => (3, :bad_head)
  "Sing|3", "Sing|-1"                      => (3, :bad_head)
  "Sing|3", "Sing|0"                       => (1, :not_a_tree(:two_roots(1, 2)))
  "Sing|3", "Sing|5"                       => (1, :not_a_tree(:cycle(1)))
  "Sing|3", "Sing|2"                       => (1, :not_a_tree(:cycle(1)))
  "Sing|3", "Sing|9"                       => (1, :not_a_tree(:unknown_head(1)))
  "Sing|3", "Sing|99999999999999999999999" => (1, :not_a_tree(:unknown_head(1)))
  "0|root", "1|root"                       => (1, :not_a_tree(:no_root))
  "dog|dog", "d\rog|dog"                   => (3, :stray_return)
  "= 1\n", "= 1\r\r\n"                     => (1, :stray_return)
  "= 1\n", "= 1\n\n"                       => (1, :no_words)
  "= 1\n", "= 1\n1-2|ab\n"                 => (2, :column_count(2))
  "= 1\n", "= 1\n0.1|a||_|_|_|_|_|_|_\n"   => (2, :empty_column(3))
  "# sent", "\u{feff}# sent"               => (1, :column_count(1))
  "2|dog", "#|a comment\n2|dog"            => none
}

test "lines are counted through earlier sentences, and the first fault is the one that's named" {
  before = "\n" + to_the_sea + "\r\n\n"
  two_roots = dog_bites.replace("Sing\t3", "Sing\t0")
  expect fault(before + two_roots + "\nbad") == (10, :not_a_tree(:two_roots(1, 2)))
  expect fault(before + two_roots + "bad\nworse") == (16, :column_count(1))
  expect fault(before + "# one\n# two") == (10, :no_words)
  expect fault(to_the_sea + to_the_sea) == (7, :wrong_number(5))
}
