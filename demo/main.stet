// A program that uses the package. It links the words of a sentence, groups the notes of a tune,
// and takes a treebank's text to CoNLL-U and back.

import phrases { Item, Links, Rules, Sentence, Tree }

fn print_links(links: Links) {
  for at, item in links.items {
    match links.heads[at] {
      some(head) => Console.print("  {item.text} depends on {links.items[head].text}")
      none => Console.print("  {item.text} is the root")
    }
  }
}

fn link_a_sentence() {
  subject = Tree.group("NP", [Tree.item("D", "the"), Tree.item("N", "dog")])
  predicate = Tree.group("VP", [Tree.item("V", "chased"), Tree.item("N", "cats")])
  tree = Tree.group("S", [subject, predicate])

  var rules = Rules {}
  rules.by_kind["S"] = [:first_of(["VP"])]
  rules.by_kind["VP"] = [:first_of(["V"])]
  rules.by_kind["NP"] = [:last_of(["N"]), :last]

  Console.print("{tree}")
  (links, record) = phrases.to_links(tree, rules)
  print_links(links)
  Console.print("Restored exactly: {phrases.restore_tree(links, record) == tree}")
}

// The tune has two voices that take turns, so the link from F to E crosses the one from B to C.
fn group_a_tune() {
  notes = [("tension", "F"), ("tension", "B"), ("rest", "E"), ("rest", "C")]
  links = Links.new(notes.map(((kind, text)) => Item { kind, text }), [2, 3, 3, none])

  Console.print("A tune:")
  print_links(links)
  (tree, record) = phrases.to_tree(links, Map.of_pairs([("rest", "cadence")]))
  Console.print("{tree}")
  for lift in record.lifts {
    (note, from, to) = (links.items[lift.item], links.items[lift.from], links.items[lift.to])
    Console.print("  {note.text} was lifted from {from.text} to {to.text}")
  }

  Console.print("Restored exactly: {phrases.restore_links(tree, record) == links}")
}

fn convert_a_treebank() {
  var rules = Rules {}
  rules.by_kind["S"] = [:first_of(["VP"])]
  rules.by_kind["NP"] = [:last]

  trees = phrases.read_brackets("( (S (NP (DT the) (NN dog)) (VP (VBD barked))) )\n(UH yes)")
  sentences = trees.map(tree => Sentence.bare(phrases.to_links(tree, rules).0, :xpos))
  conllu = phrases.write_conllu(sentences)
  Console.print(conllu)

  group_kinds: Map<Text, Text> = Map.of_pairs([("NN", "NP"), ("VBD", "S")])
  grouped = phrases.read_conllu(conllu, :xpos)
    .map(sentence => phrases.to_tree(sentence.links, group_kinds).0)
  Console.print(phrases.write_brackets(grouped))
}

fn main() {
  link_a_sentence()
  group_a_tune()
  convert_a_treebank()
}
