// Why a text can't be read.

// The first fault in a text. Lines count from 1.
pub data ReadError { line: Int, reason: ReadReason }

pub type ReadReason = unclosed_tree | stray_bracket | stray_text | empty_brackets | overfull_item

ReadError is Shown {
  fn text(self) -> Text { "line {@line}: {@reason}" }
}

ReadReason is Shown {
  fn text(self) -> Text {
    match self {
      :unclosed_tree => "the tree that begins here is never closed"
      :stray_bracket => "this bracket closes nothing"
      :stray_text => "a text needs brackets and a kind of its own"
      :empty_brackets => "these brackets hold neither a text nor a child"
      :overfull_item => "an item holds only a kind and a text"
    }
  }
}
