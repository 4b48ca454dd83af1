#!/bin/sh
# Adds the package to a new program that says `must not panic` and makes every public call with any
# arguments, and proves that program. A user's prover doesn't take this package's own proofs on
# trust, so they can pass while this fails.
set -e

package=$PWD
folder=$(mktemp -d)
trap 'rm -rf "$folder"' EXIT

stet new "$folder/user" tool empty
cd "$folder/user"
stet add "$package" local/phrases

cat > src/main.stet <<'END'
must not panic

import local/phrases { Group, Item, Links, LinksRecord, Rules, Sentence, Tree, TreeRecord }

pub fn make(items: List<Item>, groups: List<Group>, heads: List<Size?>, trees: [Tree]) {
  _ = Tree.new(items, groups) catch _ {}
  _ = Tree.group("G", trees) catch _ {}
  _ = Tree.item("N", "dog")
  _ = Links.new(items, heads) catch _ {}
}

pub fn inspect(tree: Tree, links: Links, rules: Rules, kinds: [Text], group: Size) {
  Console.print("{tree} {tree.kind(tree.root())} {links.dependents()}")
  _ = rules.choose("G", kinds)
  _ = rules.leaders(tree) catch _ {}
  if group < tree.groups.size {
    _ = tree.children(group)
    _ = rules.leading_child(tree, group)
  }
}

pub fn convert(tree: Tree, links: Links, rules: Rules, group_kinds: Map<Text, Text>) {
  _ = phrases.to_links(tree, rules) catch _ {}
  _ = phrases.to_tree(links, group_kinds)
  _ = phrases.lift(links)
}

pub fn undo(tree: Tree, links: Links, tree_record: TreeRecord, links_record: LinksRecord) {
  _ = phrases.restore_tree(links, tree_record) catch _ {}
  _ = phrases.restore_links(tree, links_record) catch _ {}
  _ = phrases.lower(links, links_record.lifts) catch _ {}
}

pub fn read_text(text: Str, kind_column: phrases.KindColumn) {
  _ = phrases.read_brackets(text) catch e { Console.print("{e}") }
  _ = phrases.read_conllu(text, kind_column) catch _ {}
}

pub fn write_text(trees: [Tree], sentences: [Sentence], links: Links) {
  _ = phrases.write_brackets(trees) catch e { Console.print("{e}") }
  _ = phrases.write_conllu(sentences) catch _ {}
  _ = Sentence.bare(links)
}

fn main() {}
END

stet prove
