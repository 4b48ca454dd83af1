import phrases {
  LinksError, NoLeader, ReadError, ReadReason, TreeError, WriteError, WriteReason, WrongRecord,
}

fn tree_message(error: TreeError) -> Text { "{error}" }

test tree_message {
  :no_items        => "a tree needs at least one item"
  :bad_range(2)    => "group 2 is empty, or goes past the last item"
  :out_of_order(2) => "group 2 is listed after a group that closes later"
  :overlap(1, 2)   => "groups 1 and 2 overlap, but neither holds the other"
  :no_root         => "no group holds all of the items"
}

fn links_message(error: LinksError) -> Text { "{error}" }

test links_message {
  :wrong_count     => "the list of heads isn't as long as the list of items"
  :no_root         => "there's no root, which is an item without a head"
  :two_roots(1, 2) => "neither item 1 nor item 2 has a head"
  :unknown_head(2) => "the head of item 2 isn't one of the items"
  :cycle(2)        => "following heads from item 2 leads back to it"
}

test "a conversion says why it failed" {
  no_leader = NoLeader { group: 2, kind: "VP" }
  wrong_record = WrongRecord {}
  expect "{no_leader}" == "no head rule picks a child of group 2, whose kind is VP"
  expect "{wrong_record}" == "the record doesn't fit what it was given with"
}

fn read_message(reason: ReadReason) -> Text { "{ReadError { line: 7, reason }}" }

test read_message {
  :byte_order_mark => "line 7: the text begins with a byte order mark, so save it without one"
  :stray_mark      => "line 7: there's a byte order mark here, perhaps where files were joined"
  :unclosed_tree   => "line 7: the tree that begins here is never closed"
  :stray_bracket   => "line 7: this bracket closes nothing"
  :stray_text      => "line 7: a text needs brackets and a kind of its own"
  :empty_brackets  => "line 7: these brackets hold neither a text nor a child"
  :overfull_item   => "line 7: an item holds only a kind and a text"
  :stray_return    => "line 7: there's a carriage return inside the line"
  :column_count(9) => "line 7: there should be 10 columns between tabs, not 9"
  :empty_column(2) => "line 7: column 2 is empty"
  :wrong_number(2) => "line 7: column 1 should be 2"
  :bad_head        => "line 7: column 7 should be a word's number, or 0"
  :no_words        => "line 7: the sentence that begins here has no words"
}

test "a sentence that may be cut short says what's missing" {
  expect read_message(:cut_short)
    == "line 7: the sentence that begins here may be cut short, "
      + "since a blank line is missing after it"
}

test "a sentence that isn't a tree says why" {
  expect read_message(:not_a_tree(:cycle(2)))
    == "line 7: the heads don't make one tree: "
      + "following heads from item 2 leads back to it (item 0 is word 1)"
}

fn write_message(reason: WriteReason) -> Text { "{WriteError { sentence: 7, reason }}" }

test write_message {
  :empty_item(2)       => "sentence 7: item 2 has an empty kind or text"
  :break_in_item(2)    => "sentence 7: item 2 has a tab or a line break in its kind or text"
  :break_in_group(2)   => "sentence 7: group 2 has a tab or a line break in its kind"
  :other_kind_column   => "sentence 7: its kinds aren't in the same column as the first sentence's"
  :wrong_extras_count  => "sentence 7: the extras are for another number of items"
  :damaged_word(2)     => "sentence 7: the extras of item 2 wouldn't read back"
  :damaged_lines_after => "sentence 7: the extras' lines after the last item wouldn't read back"
}
