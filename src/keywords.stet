// Keywords, and the list that a user writes them in: one on each line.

import unicode

// A keyword has no ASCII spaces or control characters, so it's one word in a text, and safe to
// print. A list may have no other kind of space in one either, but a saved table may.
pub type Keyword = Text where not it.is_empty() and it.chars.all(character => is_visible(character))

fn is_visible(character: Char) -> Bool { character != ' ' and not character.is_unsafe_to_print() }

// Classifying uses these two bytes to mark where a word ends.
pub proof fn has_no_marker(keyword: Keyword) {
  claim every byte in keyword.bytes { byte != 0 and byte != '\n' }

  if keyword.bytes.find_where(byte => byte == 0 or byte == '\n') is some(at) {
    utf8_chars_cut(keyword, at)
    prove utf8_chars(keyword.bytes[at..])[0] == keyword[at]
    prove utf8_chars(keyword)[utf8_chars(keyword.bytes[..at]).size] == keyword[at]
  }
}

pub type ListError = not_utf8(Int) | not_one_word(Int) | empty

pub ListError is Shown {
  fn text(self) -> LogLine {
    match self {
      :not_utf8(line) => "line {line} isn't UTF-8"
      :not_one_word(line) => "line {line} has a space or a control character inside its keyword"
      :empty => "there are no keywords"
    }
  }
}

// Returns the keywords in sorted order, so that the order of the lines can't change the table.
// Blank lines and repeats are skipped.
pub fn parse_list(source: [u8]) -> List<Keyword> {
  // No kind of space ends up in a keyword, where nobody would see it.
  claim if succeeds {
    every keyword in result { not keyword.chars.any(character => character.is_space()) }
  }

  claim if succeeds {
    every keyword in result {
      not keyword.chars.any(character => character is '\u{200B}' | '\u{2060}' | '\u{FEFF}')
    }
  }

  claim if succeeds {
    every keyword in result {
      any line in source.parts('\n') { trimmed(line) == keyword.bytes }
    }
  }

  claim if succeeds {
    every line in source.parts('\n') {
      trimmed(line).is_empty() or any keyword in result { keyword.bytes == trimmed(line) }
    }
  }

  claim if succeeds {
    every i in 1..result.size { result[i - 1] < result[i] }
  }

  // A list is only refused for the reason that's given, and the line that's named is at fault.
  claim if fails ListError.not_utf8(number) {
    source.parts('\n').get(number - 1) is some(line) and line.utf8() is none
  }

  claim if fails ListError.not_one_word(number) {
    source.parts('\n').get(number - 1) is some(line)
      and line.utf8() is some(text)
      and trim(text).chars.any(character => is_space(character) or character.is_unsafe_to_print())
  }

  claim if fails ListError.empty {
    every line in source.parts('\n') { trimmed(line).is_empty() }
  }

  var keywords = List<Keyword>(), line_number = 0
  for line in source.split('\n') {
    line_number += 1
    word = trim(line.utf8() else fail ListError.not_utf8(line_number))
    prove word.bytes == trimmed(line)
    if word.is_empty() { continue }
    if has_space(word) { fail ListError.not_one_word(line_number) }
    keywords.push(Keyword.of(word) else fail ListError.not_one_word(line_number))
  }

  if keywords.is_empty() { fail ListError.empty }
  keywords.sort()
  keywords.dedup()
  keywords
}

fn trim(text: Str) -> Str { unicode.trim_where(text, is_space) }

fn has_space(word: Str) -> Bool { word.chars.any(is_space) }

// Unicode's white space leaves out the spaces that have no width. The last is the byte-order mark.
pub fn is_space(character: Char) -> Bool {
  // parse_list's claims trim by this too, so they wouldn't see it take a letter for a space.
  claim if result { is_blank_char(Int(character)) }

  character.is_space() or character is '\u{200B}' | '\u{2060}' | '\u{FEFF}'
}

spec fn trimmed(line: [u8]) -> [u8] {
  if line.utf8() is some(text) { trim(text).bytes } else { line }
}

test "a list is sorted, without its blank lines, padding and repeats" {
  expect parse_list("while\r\n\n  if\t\nwhile\n#define") == ["#define", "if", "while"]
  expect parse_list("\u{FEFF}für\nIf\nif\n") == ["If", "für", "if"]
}

test "a bad list is refused" {
  expect parse_list("if\n\nend if\n") fails :not_one_word(3)
  expect parse_list([u8('a'), 0, 'b']) fails :not_one_word(1)
  expect parse_list([u8('a'), 0x7F]) fails :not_one_word(1)
  expect parse_list(each("a\u{9B}2J", "a\u{202E}b")) fails :not_one_word(1)
  expect parse_list([u8('a'), '\n', 0xFF]) fails :not_utf8(2)
  expect parse_list(" \n\n") fails :empty
}

test "a space that isn't ASCII is padding too, and is refused inside a keyword" {
  expect parse_list("if\u{A0}\n\u{3000}do\n\u{A0}\n") == ["do", "if"]
  expect parse_list("if\nend\u{A0}if\n") fails :not_one_word(2)
}

// These have no width either, but some words of Persian and some emoji are spelled with them.
const joiners = "\u{200C}\u{200D}"

test "a joiner is part of a keyword" { expect parse_list("a{joiners}b") == ["a{joiners}b"] }

test "every kind of space is ignored around a keyword, and refused inside one" {
  for code in 0..=0xFFFF {
    space = Char.of(u32(code)) else continue
    if not "{space}".is_blank() or space == '\n' or joiners.contains("{space}") { continue }
    expect parse_list("{space}if{space}{space}\n{space}\nif\nà{space}") == ["if", "à"]
    expect parse_list("if\nend{space}if") fails :not_one_word(2)
  }
}

test "a byte-order mark or a zero-width space isn't part of a keyword" {
  expect parse_list("\u{FEFF}if\n" + "\u{FEFF}do\n") == ["do", "if"]
  expect parse_list("if\u{200B}\n\u{200B}\ndo\n") == ["do", "if"]
  expect parse_list("\u{FEFF}if" + "\u{FEFF}do") fails :not_one_word(1)
}

test "joining two lists, in either order, gives the keywords of both" (
  first: Keyword,
  second: Keyword,
) {
  one = "{each("", "\u{FEFF}")}{first}\n"
  other = "{each("", "\u{FEFF}")}{second}\r\n"
  both = (parse_list(one) + parse_list(other)) catch _ { return }
  expect parse_list(each(one + other, other + one)) == Set.of(both).keys().sorted()
}
