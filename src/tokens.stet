// What a keyword's token may be.

import ./keywords { Keyword }

// A token is kept as it was written, since a number can only be written in one way.
pub type Token = Text where is_name(it) or is_number(it)

pub type Tokens = Map<Keyword, Token>

const max_number = 2_147_483_647

pub fn is_name(text: Str) -> Bool {
  text.get(0) is some('a'..='z' | 'A'..='Z' | '_')
    and text.bytes.all(byte => byte is 'a'..='z' | 'A'..='Z' | '0'..='9' | '_')
}

fn is_number(text: Str) -> Bool {
  text.parse_digits(10) is some(number)
    and number <= max_number
    and (text == "0" or not text.starts_with("0"))
}
