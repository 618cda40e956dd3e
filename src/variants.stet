// The usual upper and lower case spellings of a keyword. Only the ASCII letters have a case.

import ./keywords { Keyword }

// Returns the keyword as it's listed, in small letters, in capitals, and with one capital. Some of
// those may be the same.
pub fn spellings(keyword: Keyword) -> List<Keyword> {
  small = keyword.lower_ascii()
  [keyword, Keyword(small), Keyword(keyword.upper_ascii()), Keyword(capitalize(small))]
}

// Returns every spelling once, in sorted order, as if the list had had them all.
pub fn expand(listed: [Keyword]) -> List<Keyword> {
  var all = listed.flat_map(spellings)
  all.sort()
  all.dedup()
  all
}

// The first letter needn't be the first character.
fn capitalize(text: Str) -> Text {
  first = text.bytes.find_where(byte => byte.is_letter()) else return text
  text[..=first].upper_ascii() + text[first + 1..]
}
