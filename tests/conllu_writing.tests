import phrases { Item, Links, Sentence, WordExtras, WriteReason }
import ./helpers/links { all_trees, links_of }
import ./helpers/texts { dog_bites, tabbed, to_the_sea }

test "a sentence is written back exactly, whatever its line ends were" {
  text = each(dog_bites, to_the_sea)
  read = phrases.read_conllu(text.replace("\n", each("\n", "\r\n")), each(:upos, :xpos))
  expect phrases.write_conllu(read) == text
  expect phrases.write_conllu([]) == ""
}

test "asides keep their places and their order" {
  text =
    tabbed("0.1|a|_|_|_|_|_|_|_|_\n#\n1|a|b|c|d|e|0|f|g|h\n# x|y \n1.1|a|_|_|_|_|_|_|_|_\n#\n\n")
  expect phrases.write_conllu(phrases.read_conllu(text + text)) == text + text
}

test "extras go around the heads, texts and kinds that the links have now" {
  extras =
    phrases.read_conllu(tabbed("1|a|b|c|d|e|0|f|g|h\n2|A|B|C|D|E|1|F|G|H\n\n"), :xpos)[0].extras
  links = Links.new([Item { kind: "K", text: "x y" }, Item { kind: "L", text: `(\)` }], [1, none])
  expect phrases.write_conllu([Sentence { links, extras }])
    == tabbed("1|x y|b|c|K|e|2|f|g|h\n2|(\\)|B|C|L|E|0|F|G|H\n\n")
}

test "a range's numbers aren't checked, and extras fit any links that have as many items" {
  text =
    tabbed("9-7|x|_|_|_|_|_|_|_|_\n1|dogs|dog|N|_|_|2|nsubj|_|_\n2|bark|bark|V|_|_|0|root|_|_\n\n")
  sentences = phrases.read_conllu(text)
  expect phrases.write_conllu(sentences) == text

  links = Links.new([Item { kind: "V", text: "Go" }, Item { kind: "ADV", text: "home" }], [none, 0])
  expect phrases.write_conllu([Sentence { links, extras: sentences[0].extras }]) == tabbed(
    "9-7|x|_|_|_|_|_|_|_|_\n1|Go|dog|V|_|_|0|nsubj|_|_\n2|home|bark|ADV|_|_|1|root|_|_\n\n"
  )
}

test "without extras, the other columns are underscores" {
  links = links_of([none])
  expect phrases.write_conllu([Sentence.bare(links)]) == tabbed("1|word 0|_|k0|_|_|0|_|_|_\n\n")
  expect phrases.write_conllu([Sentence.bare(links, :xpos)])
    == tabbed("1|word 0|_|_|k0|_|0|_|_|_\n\n")
}

test "every small tree of links reads back" {
  kind_column = each(phrases.KindColumn.all)
  sentences = all_trees(each(1..6)).map(heads => Sentence.bare(links_of(heads), kind_column))
  expect phrases.read_conllu(phrases.write_conllu(sentences), kind_column) == sentences
}

fn write_fault(sentences: [Sentence]) -> (Size, WriteReason)? {
  _ = phrases.write_conllu(sentences) catch e { return (e.sentence, e.reason) }
  none
}

test "sentences whose kinds are in different columns are refused, since no read gives them all" {
  (by_upos, by_xpos) = (Sentence.bare(links_of([none])), Sentence.bare(links_of([none]), :xpos))
  expect write_fault([by_upos, by_upos, by_xpos]) == (2, :other_kind_column)
  expect write_fault([by_xpos, by_upos]) == (1, :other_kind_column)
}

test "extras for another number of items are refused" {
  (five, four) = (phrases.read_conllu(dog_bites)[0], phrases.read_conllu(to_the_sea)[0])
  mixed = each(Sentence { ..five, extras: four.extras }, Sentence { ..four, extras: five.extras })
  expect write_fault([five, mixed]) == (1, :wrong_extras_count)
}

test "an item that CoNLL-U can't hold is refused, with its sentence and its place" {
  bad = each("", "a\tb", "\n", "a\r")
  item = each(Item { kind: "N", text: bad }, Item { kind: bad, text: "a" })
  links = Links.new([Item { kind: "N", text: ":)" }, item], [none, 0])
  reason: WriteReason = if bad.is_empty() { :empty_item(1) } else { :break_in_item(1) }
  expect write_fault([Sentence.bare(links_of([none])), Sentence.bare(links)]) == (1, reason)
}

test "a damaged column is refused" {
  var sentence = phrases.read_conllu(dog_bites)[0]
  bad = each("", "a\tb", "a\n# b", "a\r")
  word = sentence.extras.words[3]
  sentence.extras.words[3] = each(
    WordExtras { ..word, lemma: bad },
    WordExtras { ..word, other_tag: bad },
    WordExtras { ..word, features: bad },
    WordExtras { ..word, label: bad },
    WordExtras { ..word, enhanced: bad },
    WordExtras { ..word, misc: bad },
  )
  expect write_fault([sentence]) == (0, :damaged_word(3))
}

test "a damaged line is refused" {
  bad = tabbed(
    each(
      "",
      " ",
      "text",
      "# a\n# b",
      "# a\r",
      "1-2|a",
      "1.1|a||_|_|_|_|_|_|_",
      "6|a|_|N|_|_|1|_|_|_",
    )
  )
  var before = phrases.read_conllu(dog_bites)[0], after = phrases.read_conllu(dog_bites)[0]
  before.extras.words[0].lines_before.push(bad)
  after.extras.lines_after.push(bad)
  expect write_fault([before]) == (0, :damaged_word(0))
  expect write_fault([after]) == (0, :damaged_lines_after)
}

test "a sentence that has several faults is refused for the first of them" {
  sound = Sentence.bare(links_of([none]))
  var sentence = Sentence.bare(links_of([none, 0]), :xpos)
  sentence.links = Links.new([Item { kind: "N", text: "" }], [none])
  sentence.extras.words[0].lemma = ""
  sentence.extras.lines_after = ["x"]
  expect write_fault([sound, sentence]) == (1, :other_kind_column)

  sentence.extras.kind_column = :upos
  expect write_fault([sound, sentence]) == (1, :wrong_extras_count)

  sentence.extras.words.truncate(1)
  expect write_fault([sound, sentence]) == (1, :empty_item(0))

  sentence.links = sound.links
  expect write_fault([sound, sentence]) == (1, :damaged_word(0))

  sentence.extras.words[0].lemma = "_"
  expect write_fault([sound, sentence]) == (1, :damaged_lines_after)

  sentence.extras.lines_after = []
  expect write_fault([sound, sentence]) is none
}

test "a text with any one change is refused, or comes back line for line" {
  text = "# a\n" + to_the_sea + tabbed("1|a|b|c|d|e|0|f|g|h\n\n")
  added = each("", "\t", "\n", "\r", " ", "#", "0", "1", "-", ".", "+", "\u{feff}")
  for at in 0..text.size {
    for removed in 0..=1 {
      changed = text[..at] + added + text[at + removed..]
      sentences = phrases.read_conllu(changed) catch _ { continue }
      expect filled_lines(phrases.write_conllu(sentences)) == filled_lines(changed)
    }
  }
}

fn filled_lines(text: Str) -> List<Text> {
  (text + "\n").replace("\r\n", "\n")
    .split('\n')
    .filter(line => line.trim() != "")
    .map(line => copy line)
}
