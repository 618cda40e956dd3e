// What a keyword may be.

// A keyword has no ASCII spaces or control characters, so it's one word in a text, and safe to
// print. A list may have no other kind of space in one either, but a saved table may.
pub type Keyword = Text where not it.is_empty() and it.chars.all(character => is_visible(character))

fn is_visible(character: Char) -> Bool { character != ' ' and not character.is_unsafe_to_print() }

// Classifying uses these two bytes to mark where a word ends.
pub proof fn has_no_marker(keyword: Keyword) {
  claim every byte in keyword.bytes { byte != 0 and byte != '\n' }

  if keyword.bytes.find_where(byte => byte == 0 or byte == '\n') is some(at) {
    utf8_chars_cut(keyword, at)
    prove utf8_chars(keyword.bytes[at..])[0] == keyword[at]
    prove utf8_chars(keyword)[utf8_chars(keyword.bytes[..at]).size] == keyword[at]
  }
}
