// Converts between nested groups over a sequence and trees of direct links between its items.

pub module

import ./core/item
import ./core/links
import ./core/rules
import ./core/tree

pub type Item = item.Item

pub type Tree = tree.Tree
pub type Group = tree.Group
pub type Node = tree.Node
pub type TreeError = tree.TreeError

pub type Links = links.Links
pub type LinksError = links.LinksError

pub type Rules = rules.Rules
pub type Pick = rules.Pick
pub type NoLeader = rules.NoLeader
