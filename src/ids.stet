const id_chars = ascii_set_where(c => c is 'a'..='z' | 'A'..='Z' | '0'..='9' | '-' | '_' | '.')

// Names a viewer, a title, an episode, a device or a session. The store makes file names from ids,
// which is why they're short and plain.
pub type Id = Text
  where is_id(it), "must be 1 to 200 letters, digits, '-', '_' or '.', and not start with '.'"

fn is_id(text: Str) -> Bool {
  1 <= text.size <= 200 and text[0] != '.' and text.bytes.all(byte => id_chars.has(byte))
}

test "an id can't name another folder or a hidden file" {
  expect is_id("okafor.Ann_2-b") and is_id("a".repeat(200))
  expect not is_id(each("", ".", "..", ".lock", "a/b", "a b", "é", "a".repeat(201)))
}
