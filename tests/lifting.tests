import phrases { Lift, WrongRecord }
import ./helpers/links { all_trees, grown, has_crossing, is_under, links_of, slowly_lifted }

// "A hearing is scheduled on the issue today", where "on the issue" belongs to "hearing" and
// "today" to "scheduled".
const hearing: List<Size?> = [1, 2, none, 2, 1, 6, 4, 3]

test "both of two crossing links are lifted if each skips an outsider" {
  (lifted, lifts) = phrases.lift(links_of(hearing))
  expect lifted.heads == [1, 2, none, 2, 2, 6, 4, 2]
  expect lifts == [Lift { item: 4, from: 1, to: 2 }, Lift { item: 7, from: 3, to: 2 }]
}

test "a link can be lifted past several heads, and stops short of the root" {
  (_, lifts) = phrases.lift(links_of([3, 4, 1, 2, none]))
  expect lifts == [Lift { item: 0, from: 3, to: 1 }]
}

fn check(heads: [Size?]) {
  links = links_of(heads)
  (lifted, lifts) = phrases.lift(links)
  expect lifted.items == links.items and lifted.root == links.root
  expect lifted.heads == slowly_lifted(heads)
  expect not has_crossing(lifted.heads)
  expect lifts.is_empty() == not has_crossing(heads)
  expect lifts.map(change => change.item).is_sorted()
  expect lifts.all(change => is_under(heads, change.from, change.to))
  expect phrases.lower(lifted, lifts) == links
}

test "every small tree is lifted as the model says, and comes back" {
  for heads in all_trees(each(1..7)) { check(heads) }
}

test "a generated tree is lifted as the model says, and comes back" (steps: List<(u8, u8)>) {
  check(grown(steps))
}

test "lifts that weren't made on these links are refused" {
  (lifted, lifts) = phrases.lift(links_of(hearing))
  wrong: List<Lift> = match each(0..7) {
    0 => [Lift { item: 8, from: 1, to: 2 }]  // There's no such item.
    1 => [Lift { item: 4, from: 8, to: 2 }]  // There's no such head.
    2 => [Lift { item: 4, from: 1, to: 3 }]  // That isn't where the link is now.
    3 => [Lift { item: 4, from: 6, to: 2 }]  // It would make a cycle.
    4 => [Lift { item: 2, from: 1, to: 1 }]  // It would leave no root.
    5 => [Lift { item: 4, from: 3, to: 2 }]  // That link needed no lifting.
    else => lifts + lifts
  }

  expect phrases.lower(lifted, wrong) fails WrongRecord {}
}

test "the right lifts are refused in another order, or with one of them twice" {
  (lifted, lifts) = phrases.lift(links_of(hearing))
  [first, second] = lifts else panic("hearing has two lifts")
  expect phrases.lower(lifted, [second, first]) fails WrongRecord {}
  expect phrases.lower(lifted, [first, first, second]) fails WrongRecord {}
  expect phrases.lower(lifted, [first, second, second]) fails WrongRecord {}
}
