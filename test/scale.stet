// Takes long sequences both ways and back, in the shapes that would overflow the stack or take
// quadratic time if the code were careless. An argument changes the number of items.

import phrases { Item, Links, Rules, Tree }

type Shape = leftward | rightward | star | zigzag | scattered

fn head_of(shape: Shape, at: Int, size: Int) -> Int? {
  match shape {
    :leftward => if at == 0 { none } else { at - 1 }
    :rightward => if at == size - 1 { none } else { at + 1 }
    :star => if at == size / 2 { none } else { size / 2 }
    // One chain that starts in the middle and swings outward, so most links are lifted a long way.
    :zigzag => {
      middle = size / 2
      if at == middle { none } else if at < middle { 2 * middle - at - 1 } else { 2 * middle - at }
    }
    :scattered => if at == 0 { none } else { at * 2_654_435_761 % 4_294_967_291 % at }
  }
}

fn round_trips(shape: Shape, size: Int) -> Bool {
  items = List.filled(size, Item { kind: "note", text: "C" })
  heads = List<Size?>.filled_by(size, at => head_of(shape, at, size).map(head => Size(head)))
  links = Links.new(items, heads)

  start = Clock.monotonic()
  (tree, links_record) = phrases.to_tree(links)
  (relinked, tree_record) = phrases.to_links(tree, Rules { fallback: [:last] })
  is_exact = phrases.restore_links(tree, links_record) == links
    and phrases.restore_tree(relinked, tree_record) == tree

  took = Clock.monotonic() - start
  Console.print("{shape.name}: {size} items, {links_record.lifts.size} lifts, {took.ms()} ms")
  is_exact
}

fn main() -> u8 {
  size = if Env.args() is [given] { given.to_int() else panic("not a number") } else { 200_000 }
  for shape in Shape.all {
    if not round_trips(shape, size) { return 1 }
  }

  0
}
