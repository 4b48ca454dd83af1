// Takes long sequences both ways and back, and through both kinds of text, in the shapes that would
// overflow the stack or take quadratic time if the code were careless. An argument changes the
// number of items.

import phrases { Group, Item, Links, Rules, Sentence, Tree }
import unix

type LinkShape = leftward | rightward | star | zigzag | scattered

fn head_of(shape: LinkShape, at: Int, size: Int) -> Int? {
  match shape {
    :leftward => if at == 0 { none } else { at - 1 }
    :rightward => if at == size - 1 { none } else { at + 1 }
    :star => if at == size / 2 { none } else { size / 2 }
    // One chain that starts in the middle and swings outward, so most links are lifted a long way.
    :zigzag => {
      middle = size / 2
      if at == middle { none } else if at < middle { 2 * middle - at - 1 } else { 2 * middle - at }
    }
    :scattered => if at == 0 { none } else { at * 2_654_435_761 % 4_294_967_291 % at }
  }
}

fn notes(size: Int) -> List<Item> { List.filled(size, Item { kind: "note", text: "C" }) }

fn links_come_back(shape: LinkShape, size: Int) -> Bool {
  heads = List<Size?>.filled_by(size, at => head_of(shape, at, size).map(head => Size(head)))
  links = Links.new(notes(size), heads)

  (tree, links_record) = phrases.to_tree(links)
  (relinked, tree_record) = phrases.to_links(tree, Rules { fallback: [:last] })
  phrases.restore_links(tree, links_record) == links
    and phrases.restore_tree(relinked, tree_record) == tree
    and phrases.read_conllu(phrases.write_conllu([Sentence.bare(links)]))[0].links == links
}

// Trees that to_tree never gives, since one item leads many of their groups.
type TreeShape = tower | tower_on_row | row_of_towers | left_comb | right_comb

// A tree, rules that link every other item straight to the root, and how the tree should print.
data Sample { tree: Tree, rules: Rules, root: Size, text: Text }

fn group(start: Int, end: Int) -> Group { Group { kind: "G", start, end } }

fn sample(shape: TreeShape, size: Int) -> Sample {
  note = "(note C)"
  (from_left, from_right) = (Rules { fallback: [:first] }, Rules { fallback: [:last] })
  match shape {
    // One item, in a long run of groups of one child.
    :tower => Sample {
      tree: Tree.new(notes(1), List.filled(size, group(0, 1))),
      rules: Rules {},
      root: 0,
      text: "(G ".repeat(size) + note + ")".repeat(size),
    }
    // Each group in the run holds every item.
    :tower_on_row => Sample {
      tree: Tree.new(notes(size), List.filled(size, group(0, size))),
      rules: from_right,
      root: size - 1,
      text: "(G ".repeat(size) + note + " {note}".repeat(size - 1) + ")".repeat(size),
    }
    // One group whose children are towers, each as tall as there are children.
    :row_of_towers => {
      side = size.isqrt()
      towers = List.filled_by(side * side, at => group(at / side, at / side + 1))
      tower = "(G ".repeat(side) + note + ")".repeat(side)
      Sample {
        tree: Tree.new(notes(side), towers + [group(0, side)]),
        rules: from_left,
        root: 0,
        text: "(G" + " {tower}".repeat(side) + ")",
      }
    }
    // In a comb, each of the root's groups adds one item.
    :left_comb => Sample {
      tree: Tree.new(notes(size), List.filled_by(size, at => group(0, at + 1))),
      rules: from_left,
      root: 0,
      text: "(G ".repeat(size) + note + ")" + " {note})".repeat(size - 1),
    }
    :right_comb => Sample {
      tree: Tree.new(notes(size), List.filled_by(size, at => group(size - 1 - at, size))),
      rules: from_right,
      root: size - 1,
      text: "(G {note} ".repeat(size - 1) + "(G {note}" + ")".repeat(size),
    }
  }
}

fn groups_come_back(shape: TreeShape, size: Int) -> Bool {
  Sample { tree, rules, root, text } = sample(shape, size)
  (links, record) = phrases.to_links(tree, rules)
  links.root == root
    and links.depths.all(depth => depth <= 1)
    and phrases.restore_tree(links, record) == tree
    and "{tree}" == text
    and phrases.read_brackets(text) == [tree]
    and phrases.write_brackets([tree]) == text + "\n"
}

// Tree.group is slow on a deep tree, but mustn't be on a wide one.
fn row_is_built(size: Int) -> Bool {
  row = Tree.group("G", List.filled(size, Tree.group("G", [Tree.item("note", "C")])))
  "{row}" == "(G" + " (G (note C))".repeat(size) + ")"
}

// Texts that are long in other ways than by one sentence's items.
type TextShape = many_sentences | long_text | many_spellings | long_comments | late_fault

fn texts_come_back(shape: TextShape, size: Int) -> Bool {
  word = "1\ta\ta\tN\tN\t_\t0\troot\t_\t_\n"
  (brackets, conllu) = match shape {
    // By default, these are 40,000 sentences of 25 words.
    :many_sentences => {
      rest = List.filled_by(24, at => "{at + 2}\tdogs\tdog\tNOUN\tNNS\t_\t{at + 1}\tdep\t_\t_\n")
      (
        ("(S" + " (NP (NNS dogs))".repeat(25) + ")\n").repeat(size / 5),
        ("# text = dogs\n" + word + rest.join("") + "\n").repeat(size / 5),
      )
    }
    :long_text => ("(N {`\\\ é\/`.repeat(size)})\n", word.replace("a", "é ".repeat(size)) + "\n")
    :many_spellings => ("(N {`-LRB-x-RRB--\\LRB--LRB_\-RRB-`.repeat(size)})\n", "")
    :long_comments => ("", "#\n".repeat(size) + word + "#\n".repeat(size) + "\n")
    :late_fault => {
      _ = phrases.read_brackets("(N a)\n".repeat(size) + "(G\n".repeat(size)) catch unclosed {
        _ = phrases.read_conllu("{word}\n".repeat(size) + "#\n\n") catch no_words {
          return unclosed.line == size + 1 and no_words.line == 2 * size + 1
        }
      }

      return false
    }
  }

  phrases.write_brackets(phrases.read_brackets(brackets)) == brackets
    and phrases.write_conllu(phrases.read_conllu(conllu)) == conllu
}

// Unlike the time on a clock, this stands still while the machine runs something else.
fn cpu_time() -> Duration {
  Duration.from_ms(unix.Process.read_clock(:thread) / 1_000_000)
}

// One long sequence should take about as long as a hundred that are a hundredth of its size. If the
// work is quadratic, it takes up to a hundred times as long. The extra second is for the cache
// misses and page faults that only a long one has.
fn passes<E>(name: Str, size: Int, check: fn(Int) -> Bool fails E) -> Bool {
  var is_right = true
  start = cpu_time()
  for _ in 0..100 { is_right = check(size.ceil_div(100)) and is_right }
  middle = cpu_time()
  is_right = check(size) and is_right
  took = cpu_time() - middle

  is_quick = took < (middle - start) * 10 + 1s
  verdict = if not is_right { "wrong" } else if not is_quick { "too slow" } else { "ok" }
  Console.print("{name}: {verdict}, {took.ms()} ms, and {(middle - start).ms()} ms in pieces")
  is_right and is_quick
}

fn main() -> u8 {
  size = if Env.args() is [given] { given.to_int() else panic("not a number") } else { 200_000 }
  for shape in LinkShape.all {
    if not passes(shape.name, size, n => links_come_back(shape, n)) { return 1 }
  }

  for shape in TreeShape.all {
    if not passes(shape.name, size, n => groups_come_back(shape, n)) { return 1 }
  }

  for shape in TextShape.all {
    if not passes(shape.name, size, n => texts_come_back(shape, n)) { return 1 }
  }

  if passes("row", size, n => row_is_built(n)) { 0 } else { 1 }
}
