// Tokens, and the list that a user writes them in: a keyword and its token on each line.

import system
import unicode
import ./keywords { Keyword }
import ./variants

// A token is kept as it was written, since a number can only be written in one way.
pub type Token = Text where is_name(it) or is_number(it)

pub type Tokens = Map<Keyword, Token>

const max_number = 2_147_483_647

pub fn is_name(text: Str) -> Bool {
  text.get(0) is some('a'..='z' | 'A'..='Z' | '_')
    and text.bytes.all(byte => byte is 'a'..='z' | 'A'..='Z' | '0'..='9' | '_')
}

fn is_number(text: Str) -> Bool {
  text.parse_digits(10) is some(number)
    and number <= max_number
    and (text == "0" or not text.starts_with("0"))
}

pub table Fault | message: LogLine {
  not_utf8      | "isn't UTF-8"
  bad_keyword   | "has a control character inside its keyword"
  no_token      | "has no token after its keyword"
  bad_token     | "has a token that isn't a name, or a number from 0 to 2147483647 with no leading zeros"
  third_field   | "has more than a keyword and a token"
}

pub type ListError =
  | bad_line(line: Int, fault: Fault)
  | two_tokens(keyword: Keyword, first_line: Int, line: Int)
  | empty

pub ListError is Shown {
  fn text(self) -> LogLine {
    match self {
      :bad_line(line, fault) => "line {line} {fault.message}"
      :two_tokens(keyword, first_line, line) =>
        "line {first_line} and line {line} give {system.unquoted_line(keyword)} different tokens"
      :empty => "there are no keywords"
    }
  }
}

// Blank lines and repeats are skipped. With case variants, a line gives its token to each of its
// keyword's spellings, so keywords that differ only in case have to agree.
pub fn parse_list(source: [u8], case_variants: Bool = false) -> Tokens {
  spec lines = source.parts('\n')

  // Each keyword has the token that's beside it in the list, and there are no other keywords.
  claim if succeeds {
    every line in lines {
      is_blank(line) or any keyword, token in result { gives(line, keyword, token) }
    }
  }

  claim if succeeds {
    every line in lines {
      every word: Keyword {
        every token: Token {
          if gives_spelling(line, word, token, case_variants) { result.get(word) == token }
        }
      }
    }
  }

  claim if succeeds {
    result.size > 0 and every keyword, token in result {
      any line in lines { gives_spelling(line, keyword, token, case_variants) }
    }
  }

  // A list is only refused for the reason that's given, and the lines that are named are at fault.
  claim if fails ListError.bad_line(number, fault) {
    lines.get(number - 1) is some(line) and has_fault(line, fault)
  }

  claim if fails ListError.two_tokens(keyword, first_number, number) {
    lines.get(first_number - 1) is some(first)
      and lines.get(number - 1) is some(line)
      and any one: Token {
        any other: Token {
          one != other
            and gives_spelling(first, keyword, one, case_variants)
            and gives_spelling(line, keyword, other, case_variants)
        }
      }
  }

  claim if fails ListError.empty {
    every line in lines { is_blank(line) }
  }

  var tokens = Tokens(), first_lines = Map<Keyword, Int>(), line_number = 0
  for line in source.split('\n') {
    invariant 0 <= line_number <= lines.size and _rest.remaining() == lines[line_number..]
    invariant every keyword, token in tokens {
      first_lines.get(keyword) is some(number)
        and lines.get(number - 1) is some(first)
        and gives_spelling(first, keyword, token, case_variants)
    }

    invariant every done in lines[..line_number] { is_taken_in(done, tokens, case_variants) }

    line_number += 1
    prove lines[line_number - 1] == line
    entry = parse_line(line) catch fault { fail ListError.bad_line(line_number, fault) }
    (listed, token) = entry else continue
    if case_variants {
      spellings = variants.spellings(listed)
      spec before = tokens
      for at, spelling in spellings {
        invariant every keyword, given in before { tokens.get(keyword) == given }
        invariant every done in spellings[..at] { tokens.get(done) == token }
        invariant every keyword, given in tokens {
          first_lines.get(keyword) is some(number)
            and lines.get(number - 1) is some(first)
            and gives_spelling(first, keyword, given, case_variants)
        }

        add(edit tokens, edit first_lines, spelling, token, line_number)
      }
    } else {
      add(edit tokens, edit first_lines, listed, token, line_number)
    }
  }

  if tokens.is_empty() { fail ListError.empty }
  tokens
}

fn add(
  edit tokens: Tokens,
  edit first_lines: Map<Keyword, Int>,
  keyword: Keyword,
  token: Token,
  line_number: Int,
) {
  if tokens.get(keyword) is some(earlier) {
    if earlier != token {
      fail ListError.two_tokens(keyword, first_lines[keyword], line_number)
    }
  } else {
    first_lines[keyword] = line_number
    tokens[keyword] = token
  }
}

// Returns none if the line is blank.
fn parse_line(line: [u8]) -> (Keyword, Token)? fails Fault {
  claim if succeeds {
    if result is some((keyword, token)) { gives(line, keyword, token) } else { is_blank(line) }
  }

  claim if fails Fault(fault) { has_fault(line, fault) }

  match fields(line.utf8() else fail :not_utf8) {
    [] => none
    [_] => fail :no_token
    [keyword, token] =>
      (Keyword.of(keyword) else fail :bad_keyword, Token.of(token) else fail :bad_token)
    else => fail :third_field
  }
}

fn fields(line: Str) -> List<Str> {
  unicode.split_where(line, keywords.is_space).filter(field => not field.is_empty())
}

spec fn is_blank(line: [u8]) -> Bool { line.utf8() is some(text) and fields(text).is_empty() }

spec fn gives(line: [u8], keyword: Keyword, token: Token) -> Bool {
  line.utf8() is some(text)
    and fields(text) is [first, second]
    and first == keyword
    and second == token
}

spec fn gives_spelling(line: [u8], word: Keyword, token: Token, case_variants: Bool) -> Bool {
  line.utf8() is some(text)
    and fields(text) is [first, second]
    and (first == word or (case_variants and variants.is_spelling(word, first)))
    and second == token
}

spec fn is_taken_in(line: [u8], tokens: Tokens, case_variants: Bool) -> Bool {
  (is_blank(line) or any keyword, token in tokens { gives(line, keyword, token) })
    and every word: Keyword {
      every token: Token {
        if gives_spelling(line, word, token, case_variants) { tokens.get(word) == token }
      }
    }
}

spec fn has_fault(line: [u8], fault: Fault) -> Bool {
  text = line.utf8() else return fault is :not_utf8
  match fault {
    :not_utf8 => false
    :bad_keyword => fields(text) is [word, ..] and Keyword.of(word) is none
    :no_token => fields(text).size == 1
    :bad_token => fields(text) is [_, token] and not is_name(token) and not is_number(token)
    :third_field => fields(text).size > 2
  }
}
