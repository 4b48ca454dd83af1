// Texts for the tests of reading and writing.

// Every text that's made of this many parts.
pub fn all_texts(parts: [Str], count: Int) -> List<Text> {
  if count == 0 { return [""] }
  all_texts(parts, count - 1).flat_map(text => parts.map(last => text + last))
}
