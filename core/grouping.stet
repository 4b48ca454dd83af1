// Makes groups for links that never had any. Each item that has dependents leads one flat group.

import ./building { is_source }
import ./linking { Spine, are_heads, are_spines, group_joined, led_by }
import ./links { Links, ancestors_are_in_line, descent_is_transitive, is_under_root }
import ./rules { are_leaders }
import ./tree { Group, Tree, is_tree }

part proofs/grouping

pub spec fn has_dependents(links: Links, item: Int) -> Bool {
  any at in 0..links.heads.size { links.heads[at] is some(head) and head == item }
}

// Each item that has dependents leads one group, which holds just that item and its descendants.
pub spec fn are_families(links: Links, groups: [Group], leaders: [Size]) -> Bool {
  leaders.size == groups.size
    and are_distinct(leaders)
    and (every item in 0..links.heads.size {
      has_dependents(links, item) == is_listed(leaders, item)
    })
    and every at in 0..groups.size {
      leaders[at] < links.heads.size and every item in 0..links.heads.size {
        groups[at].covers(item) == links.is_under(item, leaders[at])
      }
    }
}

spec fn is_listed(items: [Size], item: Int) -> Bool {
  any at in 0..items.size { items[at] == item }
}

spec fn are_distinct(items: [Size]) -> Bool {
  every b in 0..items.size {
    every a in 0..b { items[a] != items[b] }
  }
}

// Returns the groups, and the leader of each.
pub fn group(links: Links, group_kinds: Map<Text, Text>) -> (Tree, List<Size>) {
  proved require links.is_projective()

  claim never panics
  claim terminates
  claim result.0.items == links.items and are_families(links, result.0.groups, result.1)
  claim are_leaders(result.0.groups, result.1) and are_heads(result.0.groups, result.1, links.heads)

  spines = flat_spines(links, group_kinds)
  spec led = closing_order(links, links.heads.size)
  spec source = families_of(links, spines, led)
  proof families_are_a_source(links, spines, source, led)
  building.build(links, spines) catch _ { never }
}

fn flat_spines(links: Links, group_kinds: Map<Text, Text>) -> List<Spine> {
  claim are_flat(links, result)

  var spines = List.filled(links.heads.size, Spine {})
  for at in 0..links.heads.size {
    head = links.heads[at] else continue
    if spines[head].kinds.is_empty() {
      kind = links.items[head].kind
      spines[head].kinds.push(group_kinds.get(kind) else kind)
    }
  }

  spines
}
