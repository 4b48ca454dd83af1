// The laws about two calls. This file is only here for its proofs, and users can't import it.

import ./phrases { Links, Rules, Tree }

// Groups that are turned into links, and back with the record, are exactly what they were.
pub proof fn groups_come_back(tree: Tree, rules: Rules) {
  claim if phrases.to_links(tree, rules) returns (links, record) {
    phrases.restore_tree(links, record) == tree
  }
}

// Links that are lifted, and lowered with the record, are exactly what they were.
pub proof fn lifts_are_undone(links: Links) {
  claim if phrases.lift(links) returns (lifted, lifts) { phrases.lower(lifted, lifts) == links }
}

// Links that are turned into groups, and back with the record, are exactly what they were.
pub proof fn links_come_back(links: Links, group_kinds: Map<Text, Text>) {
  claim if phrases.to_tree(links, group_kinds) returns (tree, record) {
    phrases.restore_links(tree, record) == links
  }
}
