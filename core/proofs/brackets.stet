// What reading and writing know between the pieces of a tree.

part of brackets

// The closed groups nest, within this many items, and each open group can still close around them.
spec fn can_close(open: [OpenGroup], item_count: Int, closed: [Group]) -> Bool {
  are_nested(closed)
    and (every group in closed { group.start < group.end <= item_count })
    and (every b in 0..open.size {
      open[b].start <= item_count and every a in 0..b { open[a].start <= open[b].start }
    })
    and (open.size == 0 or open[0].start == 0)
    and every outer in open {
      every group in closed { group.end <= outer.start or outer.start <= group.start }
    }
}
