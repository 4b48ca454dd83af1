import json
import phrases { Extras, Links, LinksRecord, Rules, Sentence }
import ./helpers/links { grown, links_of }
import ./helpers/texts { acme, acme_conllu, dog_bites, tabbed }

test "a treebank's trees are written as CoNLL-U" {
  text = "( (S (NP (DT the)\n  (NN dog)) (VP (VBD barked)) (. .)) )\n\n(UH yes)"
  var rules = Rules {}
  rules.by_kind["S"] = [:first_of(["VP"])]
  rules.by_kind["NP"] = [:last]
  sentences =
    phrases.read_brackets(text).map(tree => Sentence.bare(phrases.to_links(tree, rules).0, :xpos))
  expect phrases.write_conllu(sentences) == tabbed("""
    1|the|_|_|DT|_|2|_|_|_
    2|dog|_|_|NN|_|3|_|_|_
    3|barked|_|_|VBD|_|0|_|_|_
    4|.|_|_|.|_|3|_|_|_

    1|yes|_|_|UH|_|0|_|_|_


    """)
}

// Takes brackets to CoNLL-U with the kinds in column 5, reads that by the given column, and goes
// back to brackets with the record.
fn through_conllu(brackets: Str, read_by: phrases.KindColumn) -> (Text, Text) {
  var rules = Rules {}
  rules.by_kind["S"] = [:first_of(["VP"])]
  rules.by_kind["NP"] = [:last]
  (links, record) = phrases.to_links(phrases.read_brackets(brackets)[0], rules)
  conllu = phrases.write_conllu([Sentence.bare(links, :xpos)])
  tree = phrases.restore_tree(phrases.read_conllu(conllu, read_by)[0].links, record)
  (conllu, phrases.write_brackets([tree]))
}

const dog_barked = "( (S (NP (DT the) (NN dog)) (VP (VBD barked))))\n"

test "a treebank's tree comes back from CoNLL-U with its record" {
  (conllu, back) = through_conllu(dog_barked, :xpos)
  expect back == dog_barked
  expect conllu == tabbed("""
    1|the|_|_|DT|_|2|_|_|_
    2|dog|_|_|NN|_|3|_|_|_
    3|barked|_|_|VBD|_|0|_|_|_


    """)
}

test "reading the wrong kind column isn't refused, and every item's kind is then _" {
  expect through_conllu(dog_barked, :upos).1 == "( (S (NP (_ the) (_ dog)) (VP (_ barked))))\n"
}

// Takes a sentence to brackets and back, with its record and its extras saved as JSON in between.
fn through_brackets(sentence: Sentence) -> (Text, Sentence) {
  (tree, record) = phrases.to_tree(sentence.links, Map.of_pairs([("NOUN", "NP"), ("VERB", "S")]))
  text = phrases.write_brackets([tree])
  loaded = json.decode_strict<LinksRecord>(json.encode(record))
  links = phrases.restore_links(phrases.read_brackets(text)[0], loaded)
  (text, Sentence { links, extras: json.decode_strict<Extras>(json.encode(sentence.extras)) })
}

test "CoNLL-U comes back from brackets, with its saved record and extras" {
  (text, back) = through_brackets(phrases.read_conllu(dog_bites)[0])
  expect text == "(S (NP (DET a) (NOUN dog)) (VERB barked) (S (PRON that) (VERB bites)))\n"
  expect phrases.write_conllu([back]) == dog_bites
}

test "writing the lifted links changes only the lifted word's head" {
  sentence = phrases.read_conllu(dog_bites)[0]
  lifted = Sentence { ..sentence, links: phrases.lift(sentence.links).0 }
  expect phrases.write_conllu([lifted]) == dog_bites.replace("2\tacl", "3\tacl")
}

test "a treebank's -LRB- and -RRB- reach CoNLL-U as round brackets" {
  var rules = Rules {}
  rules.by_kind["NP"] = [:first]
  rules.by_kind["PRN"] = [:first_of(["NNP"])]
  (links, _) = phrases.to_links(phrases.read_brackets(acme)[0], rules)
  expect phrases.write_conllu([Sentence.bare(links, :xpos)]) == acme_conllu
}

test "round brackets come back from CoNLL-U in the treebank's spelling, but aren't printed in it" {
  links = phrases.read_conllu(acme_conllu, :xpos)[0].links
  (tree, _) = phrases.to_tree(links, Map.of_pairs([("NNP", "NP")]))
  expect phrases.write_brackets([tree])
    == "(NP (NNP Acme) (NP (-LRB- -LRB-) (NNP Ohio) (-RRB- -RRB-)))\n"
  expect "{tree}" == "(NP (NNP Acme) (NP (-LRB- () (NNP Ohio) (-RRB- ))))"
}

test "CoNLL-U whose words are -LRB- and -RRB- still comes back from brackets" {
  text = acme_conllu.replace("(", "-LRB-").replace(")", "-RRB-")
  sentence = phrases.read_conllu(text, :xpos)[0]
  (tree, record) = phrases.to_tree(sentence.links)
  links = phrases.restore_links(phrases.read_brackets(phrases.write_brackets([tree]))[0], record)
  expect phrases.write_conllu([Sentence { ..sentence, links }]) == text
}

test "generated links come back through both forms" (
  steps: List<(u8, u8)>,
  kind: Text,
  text: Text,
) {
  plain = links_of(grown(steps))
  var items = copy plain.items
  items[0] = phrases.Item { kind, text }
  sentence = Sentence.bare(Links.new(items, plain.heads))
  if [kind, text].any(word => word == "" or word.chars.any(char => char is '\t' | '\n' | '\r')) {
    expect phrases.write_conllu([sentence]) fails phrases.WriteError { sentence: 0, .. }
    expect through_brackets(sentence) fails phrases.WriteError { sentence: 0, .. }
    return
  }

  read = phrases.read_conllu(phrases.write_conllu([sentence]))
  expect read == [sentence]
  expect through_brackets(read[0]).1 == sentence
}
