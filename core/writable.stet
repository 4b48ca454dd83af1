// Which kinds, texts and items can be written, in brackets or in CoNLL-U.

import ./faults { WriteReason }
import ./item { Item }

// Whether the text is free of tabs and line breaks, which neither form can escape.
pub spec fn is_unbroken_spec(text: [u8]) -> Bool {
  every byte in text { byte != '\t' and byte != '\n' and byte != '\r' }
}

pub spec fn is_filled_spec(text: [u8]) -> Bool { text.size > 0 and is_unbroken_spec(text) }

pub spec fn can_write_item(item: Item) -> Bool {
  is_filled_spec(item.kind) and is_filled_spec(item.text)
}

// Whether the reason names an item, and what it says of that item is true.
pub spec fn describes_item(reason: WriteReason, items: [Item]) -> Bool {
  match reason {
    :empty_item(at) => at < items.size and (items[at].kind.size == 0 or items[at].text.size == 0)
    :break_in_item(at) => at < items.size
      and not (is_unbroken_spec(items[at].kind) and is_unbroken_spec(items[at].text))
    else => false
  }
}

pub fn is_unbroken(text: Str) -> Bool {
  claim result == is_unbroken_spec(text)

  not (text.has('\t') or text.has('\n') or text.has('\r'))
}

pub fn is_filled(text: Str) -> Bool {
  claim result == is_filled_spec(text)

  not text.is_empty() and is_unbroken(text)
}

pub fn check_items(items: [Item]) fails WriteReason {
  claim succeeds == every item in items { can_write_item(item) }
  claim if fails WriteReason(reason) { describes_item(reason, items) }

  for at, item in items {
    if item.kind.is_empty() or item.text.is_empty() { fail :empty_item(at) }
    if not (is_unbroken(item.kind) and is_unbroken(item.text)) { fail :break_in_item(at) }
  }
}
