// Converts between nested groups over a sequence and trees of direct links between its items.
//
// to_links and to_tree each return a record of what the other form can't hold, and restore_tree and
// restore_links use it to give back the original exactly. Trees can be read and written in
// brackets, and links in CoNLL-U. README.md has examples.

pub module

// This covers all of core/ too. A caller can still break a `require`, by a position out of range.
must not panic

import json { Json }
import ./core/brackets
import ./core/building
import ./core/conllu_reader
import ./core/conllu_spec { can_write_all, ended, lines_of }
import ./core/conllu_writer
import ./core/extras
import ./core/faults
import ./core/grouping
import ./core/item
import ./core/lifting
import ./core/linking
import ./core/links
import ./core/rules { leader_of }
import ./core/tree

pub type Item = item.Item

pub type Tree = tree.Tree
pub type Group = tree.Group
pub type Node = tree.Node
pub type TreeError = tree.TreeError

pub type Links = links.Links
pub type LinksError = links.LinksError

pub type Rules = rules.Rules
pub type Pick = rules.Pick
pub type NoLeader = rules.NoLeader

pub type Lift = lifting.Lift
pub type Spine = linking.Spine

pub type Sentence = extras.Sentence
pub type Extras = extras.Extras
pub type WordExtras = extras.WordExtras
pub type KindColumn = extras.KindColumn

pub type WrongRecord = faults.WrongRecord
pub type ReadError = faults.ReadError
pub type ReadReason = faults.ReadReason
pub type WriteError = faults.WriteError
pub type WriteReason = faults.WriteReason

// The record that restore_tree needs. It has a spine for each item.
pub data TreeRecord is Json { spines: List<Spine> }

// Turns groups into links. The rules pick the child that leads each group, and every other child's
// leader is linked to that one's.
pub fn to_links(tree: Tree, rules: Rules) -> (Links, TreeRecord) fails NoLeader {
  claim never panics
  claim terminates
  claim succeeds == (rules.leaders(tree) succeeds)
  claim if fails NoLeader { group, kind } {
    group < tree.groups.size
      and rules.leading_child(tree, group) is none
      and kind == tree.groups[group].kind
  }

  claim if succeeds { result.0.items == tree.items }

  // Every other child's leader is linked to the group's leader.
  claim if succeeds and rules.leaders(tree) returns leaders {
    every group in 0..tree.groups.size {
      every child: Node {
        if tree.is_child(group, child) and leader_of(child, leaders) != leaders[group] {
          result.0.heads[leader_of(child, leaders)] == leaders[group]
        }
      }
    }
  }

  // No item is cut off from the leader of a group that it's in, and no links cross.
  claim if succeeds and rules.leaders(tree) returns leaders {
    linking.are_under_leaders(tree.groups, leaders, result.0) and result.0.is_projective()
  }

  leaders = rules.leaders(tree)
  (links, spines) = linking.link(tree, leaders) catch _ { never }
  proof linking.groups_hold_together(tree, leaders, links)
  (links, TreeRecord { spines })
}

// Undoes to_links. It fails unless there's a tree that has these links and this record.
pub fn restore_tree(links: Links, record: TreeRecord) -> Tree fails WrongRecord {
  claim never panics
  claim terminates
  claim if succeeds { result.items == links.items }

  // Whatever the record, the tree that's returned has these links.
  claim if succeeds {
    any leaders: List<Size> {
      building.is_source(result.groups, leaders, links.heads, record.spines)
    }
  }

  building.build(links, record.spines).0
}

// The record that restore_links needs. It has the leader of each group, and the links that were
// lifted.
pub data LinksRecord is Json { leaders: List<Size>, lifts: List<Lift> }

// Turns links into groups. After lifting, each item that has dependents leads a group of itself and
// its descendants. group_kinds gives that group's kind by the item's, and where it doesn't, the
// group has the item's kind.
pub fn to_tree(links: Links, group_kinds: Map<Text, Text> = Map()) -> (Tree, LinksRecord) {
  claim never panics
  claim terminates
  claim result.0.items == links.items
  claim if lift(links) returns (changed, changes) {
    grouping.are_families(changed, result.0.groups, result.1.leaders) and result.1.lifts == changes
  }

  claim grouping.are_named(links.items, group_kinds, result.0.groups, result.1.leaders)

  (lifted, lifts) = lifting.lift(links)
  (built, leaders) = grouping.group(lifted, group_kinds)
  (built, LinksRecord { leaders, lifts })
}

// Undoes to_tree. It fails unless to_tree gives this record and these groups for the result, apart
// from the groups' kinds.
pub fn restore_links(tree: Tree, record: LinksRecord) -> Links fails WrongRecord {
  claim never panics
  claim terminates
  claim if succeeds { result.items == tree.items }

  // No record is accepted that to_tree doesn't give for the links that are returned.
  claim every group_kinds: Map<Text, Text> {
    if succeeds and to_tree(result, group_kinds) returns (regrouped, its_record) {
      its_record == record and grouping.have_same_ranges(regrouped.groups, tree.groups)
    }
  }

  lifted = grouping.ungroup(tree, record.leaders)
  lifting.lower(lifted, record.lifts)
}

// Lifts each link that skips over an outsider, which is an item that doesn't descend from the
// link's head. It goes to the nearest ancestor from which it skips none, and then no links cross.
pub fn lift(links: Links) -> (Links, List<Lift>) {
  claim never panics
  claim terminates
  claim result.0.items == links.items and result.0.root == links.root
  claim lifting.are_lifted(links, result.0.heads)
  claim lifting.are_changes(links.heads, result.0.heads, result.1)

  // No link that skips over an outsider is left.
  claim result.0.is_projective()

  // A link is only lifted if it has to be, and only to an item above its head.
  claim every change in result.1 {
    not links.reaches(change.from, change.item) and links.is_under(change.from, change.to)
  }

  lifting.lift(links)
}

// Undoes lift. It fails unless lifting the result gives these links and these lifts.
pub fn lower(links: Links, lifts: [Lift]) -> Links fails WrongRecord {
  claim never panics
  claim terminates
  claim if succeeds {
    result.items == links.items and lifting.are_lifted(result, links.heads)
  }

  claim if succeeds { lifting.are_changes(result.heads, links.heads, lifts) }
  claim if succeeds and lift(result) returns (lifted, changes) {
    lifted == links and changes == lifts
  }

  lifting.lower(links, lifts)
}

// Reads any number of trees in brackets, such as "(NP (D the) (N dog))".
pub fn read_brackets(text: Str) -> List<Tree> fails ReadError {
  claim never panics
  claim terminates
  claim (fails ReadError { reason: :byte_order_mark, .. }) == text.starts_with("\u{feff}")
  claim if fails ReadError { line, reason: :byte_order_mark } { line == 1 }

  brackets.read(text)
}

// Writes each tree on a line of its own. It fails if an item has an empty kind or text, or if any
// kind or text has a tab or a line break.
pub fn write_brackets(trees: [Tree]) -> Text fails WriteError {
  claim never panics
  claim terminates
  claim succeeds == every each in trees { brackets.can_write(each) }
  claim if fails WriteError { sentence, reason } {
    sentence < trees.size and brackets.describes(reason, trees[sentence])
  }

  brackets.write(trees)
}

// Reads any number of sentences in CoNLL-U. An item's kind is in column 4, or with :xpos in
// column 5.
pub fn read_conllu(text: Str, kind_column: KindColumn = :upos) -> List<Sentence> fails ReadError {
  claim never panics
  claim terminates
  claim (fails ReadError { reason: :byte_order_mark, .. }) == text.starts_with("\u{feff}")
  claim if fails ReadError { line, reason: :byte_order_mark } { line == 1 }

  conllu_reader.read(text, kind_column)
}

// Writes each sentence's links with its extras around them. For links that have no extras, use
// Sentence.bare. It fails on the same items as write_brackets, on extras that are damaged or are
// for another number of items, and if the sentences don't all have the same kind column.
pub fn write_conllu(sentences: [Sentence]) -> Text fails WriteError {
  claim never panics
  claim terminates
  claim succeeds
    == (sentences.is_empty() or can_write_all(sentences, sentences[0].extras.kind_column))
  claim if succeeds { result == ended(lines_of(sentences)) }
  claim if fails WriteError { sentence, reason } {
    sentence < sentences.size
      and conllu_spec.describes(reason, sentences[sentence], sentences[0].extras.kind_column)
  }

  conllu_writer.write(sentences)
}
