// Converts between nested groups over a sequence and trees of direct links between its items.

pub module
