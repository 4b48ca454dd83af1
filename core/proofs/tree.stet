// What check_nesting knows between groups.

part of tree

// Each of the first count groups that isn't in the list starts no earlier than the next one that
// is.
spec fn hides_the_rest(groups: [Group], outermost: [Size], count: Int, last_start: Size?) -> Bool {
  0 <= count <= groups.size
    and (every a in outermost { a < count })
    and (every k in 0..outermost.size {
      every a in 0..=outermost[k] {
        (k > 0 and a <= outermost[k - 1]) or groups[a].start >= groups[outermost[k]].start
      }
    })
    and every a in 0..count {
      (outermost.size > 0 and a <= outermost[outermost.size - 1])
        or (last_start is some(start) and groups[a].start >= start)
    }
}
