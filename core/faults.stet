// The errors that several modules raise: a record doesn't fit, a text can't be read, or a sentence
// can't be written.

import ./links { LinksError }

// A record doesn't fit the tree or the links that it was given with.
pub data WrongRecord {}

WrongRecord is Shown {
  fn text(self) -> Text { "the record doesn't fit what it was given with" }
}

// The first fault in a text. Lines count from 1.
pub data ReadError { line: Int, reason: ReadReason }

pub type ReadReason =
  // In either form. The first is a mark at the start of the text, and the second is a later one.
  | byte_order_mark
  | stray_mark
  // In brackets.
  | unclosed_tree
  | stray_bracket
  | stray_text
  | empty_brackets
  | overfull_item
  // In CoNLL-U. The numbers are how many columns there are, which one is empty, and the number that
  // the word should have.
  | stray_return
  | column_count(Int)
  | empty_column(Int)
  | wrong_number(Int)
  | bad_head
  | cut_short
  | no_words
  | not_a_tree(LinksError)

ReadError is Shown {
  fn text(self) -> Text { "line {@line}: {@reason}" }
}

ReadReason is Shown {
  fn text(self) -> Text {
    match self {
      :byte_order_mark => "the text begins with a byte order mark, so save it without one"
      :stray_mark => "there's a byte order mark here, perhaps where files were joined"
      :unclosed_tree => "the tree that begins here is never closed"
      :stray_bracket => "this bracket closes nothing"
      :stray_text => "a text needs brackets and a kind of its own"
      :empty_brackets => "these brackets hold neither a text nor a child"
      :overfull_item => "an item holds only a kind and a text"
      :stray_return => "there's a carriage return inside the line"
      :column_count(count) => "there should be 10 columns between tabs, not {count}"
      :empty_column(column) => "column {column} is empty"
      :wrong_number(expected) => "column 1 should be {expected}"
      :bad_head => "column 7 should be a word's number, or 0"
      :cut_short =>
        "the sentence that begins here may be cut short, since a blank line is missing after it"
      :no_words => "the sentence that begins here has no words"
      :not_a_tree(error) => "the heads don't make one tree: {error} (item 0 is word 1)"
    }
  }
}

// sentence is a position in the list that was to be written.
pub data WriteError { sentence: Size, reason: WriteReason }

// A number is a position in the sentence's items, or in its groups.
pub type WriteReason =
  | empty_item(Size)
  | break_in_item(Size)
  | break_in_group(Size)
  | other_kind_column
  | wrong_extras_count
  | damaged_word(Size)
  | damaged_lines_after

WriteError is Shown {
  fn text(self) -> Text { "sentence {@sentence}: {@reason}" }
}

WriteReason is Shown {
  fn text(self) -> Text {
    match self {
      :empty_item(item) => "item {item} has an empty kind or text"
      :break_in_item(item) => "item {item} has a tab or a line break in its kind or text"
      :break_in_group(group) => "group {group} has a tab or a line break in its kind"
      :other_kind_column => "its kinds aren't in the same column as the first sentence's"
      :wrong_extras_count => "the extras are for another number of items"
      :damaged_word(item) => "the extras of item {item} wouldn't read back"
      :damaged_lines_after => "the extras' lines after the last item wouldn't read back"
    }
  }
}
