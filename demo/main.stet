// A program that uses the package. It links the words of a sentence, and groups the notes of a
// tune.

import phrases { Item, Links, Rules, Tree }

fn print_links(links: Links) {
  for at, item in links.items {
    match links.heads[at] {
      some(head) => Console.print("  {item.text} depends on {links.items[head].text}")
      none => Console.print("  {item.text} is the root")
    }
  }
}

fn link_a_sentence() {
  subject = Tree.group("NP", [Tree.item("D", "the"), Tree.item("N", "dog")])
  predicate = Tree.group("VP", [Tree.item("V", "chased"), Tree.item("N", "cats")])
  tree = Tree.group("S", [subject, predicate])

  var rules = Rules {}
  rules.by_kind["S"] = [:first_of(["VP"])]
  rules.by_kind["VP"] = [:first_of(["V"])]
  rules.by_kind["NP"] = [:last_of(["N"]), :last]

  Console.print("{tree}")
  (links, record) = phrases.to_links(tree, rules)
  print_links(links)
  Console.print("Restored exactly: {phrases.restore_tree(links, record) == tree}")
}

// The tune has two voices that take turns, so the link from F to E crosses the one from B to C.
fn group_a_tune() {
  notes = [("tension", "F"), ("tension", "B"), ("rest", "E"), ("rest", "C")]
  links = Links.new(notes.map(((kind, text)) => Item { kind, text }), [2, 3, 3, none])

  Console.print("A tune:")
  print_links(links)
  (tree, record) = phrases.to_tree(links, Map.of_pairs([("rest", "cadence")]))
  Console.print("{tree}")
  for lift in record.lifts {
    (note, from, to) = (links.items[lift.item], links.items[lift.from], links.items[lift.to])
    Console.print("  {note.text} was lifted from {from.text} to {to.text}")
  }

  Console.print("Restored exactly: {phrases.restore_links(tree, record) == links}")
}

fn main() {
  link_a_sentence()
  group_a_tune()
}
