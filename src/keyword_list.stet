// Turns the list that a user writes, and its options, into keywords and tokens.

import system
import unicode
import ./keywords { Keyword }
import ./tokens { Token, Tokens }
import ./variants

part proofs/keyword_list

pub data Options {
  tokens: Bool = false,         // Each line has a token after its keyword.
  case_variants: Bool = false,  // Each line stands for all of its keyword's spellings.
}

// The keywords are sorted, so that neither their tokens nor the order of the lines can change the
// search.
pub data KeywordList { keywords: List<Keyword>, tokens: Tokens? }

pub table Fault | message: LogLine {
  not_utf8      | "isn't UTF-8"
  not_one_word  | "has a space or a control character inside its keyword"
  bad_keyword   | "has a control character inside its keyword"
  no_token      | "has no token after its keyword"
  bad_token     | "has a token that isn't a name, or a number from 0 to 2147483647 with no leading zeros"
  third_field   | "has more than a keyword and a token"
}

pub type ListError =
  | bad_line(line: Int, fault: Fault)
  | two_tokens(keyword: Keyword, first_line: Int, line: Int)
  | empty

pub ListError is Shown {
  fn text(self) -> LogLine {
    match self {
      :bad_line(line, fault) => "line {line} {fault.message}"
      :two_tokens(keyword, first_line, line) =>
        "line {first_line} and line {line} give {system.unquoted_line(keyword)} different tokens"
      :empty => "there are no keywords"
    }
  }
}

// Blank lines and repeats are skipped. With case variants, a line gives its token to each of its
// keyword's spellings, so keywords that differ only in case have to agree.
pub fn parse(source: [u8], options: Options = Options {}) -> KeywordList {
  spec lines = source.parts('\n')

  // Each line is blank or has a keyword, and the keywords are just those that the lines give.
  claim if succeeds {
    every line in lines { is_well_formed(line, options) }
  }

  claim if succeeds {
    result.keywords.size > 0 and every word: Keyword {
      result.keywords.has(word) == any line in lines { gives(line, word, options) }
    }
  }

  claim if succeeds {
    every i in 1..result.keywords.size { result.keywords[i - 1] < result.keywords[i] }
  }

  // No kind of space ends up in a keyword, where nobody would see it.
  claim if succeeds and not options.tokens and not options.case_variants {
    every keyword in result.keywords { has_no_space(keyword) }
  }

  // Each keyword has the token that's beside it in the list, and no other word has one.
  claim if succeeds { (result.tokens is not none) == options.tokens }
  claim if succeeds and result.tokens is some(given) {
    (every word: Keyword { given.has(word) == result.keywords.has(word) })
      and every line in lines { has_tokens_of(line, given, options) }
  }

  // A list is only refused for the reason that's given, and the lines that are named are at fault.
  claim if fails ListError.bad_line(number, fault) {
    lines.get(number - 1) is some(line) and has_fault(line, fault, options)
  }

  claim if fails ListError.two_tokens(keyword, first_number, number) {
    lines.get(first_number - 1) is some(first)
      and lines.get(number - 1) is some(line)
      and disagree(first, line, keyword, options)
  }

  claim if fails ListError.empty {
    every line in lines { is_blank(line, options) }
  }

  var found = Found {}, line_number = 0
  for line in source.split('\n') {
    invariant 0 <= line_number <= lines.size and _rest.remaining() == lines[line_number..]
    invariant every done in lines[..line_number] { is_well_formed(done, options) }
    invariant found.is_for(lines[..line_number], options)

    line_number += 1
    prove lines[line_number - 1] == line
    entry = parse_line(line, options) catch fault { fail ListError.bad_line(line_number, fault) }
    spec before = found
    (keyword, token) = take entry else continue
    spec own = keyword
    found.add(keyword, token, line_number, options)
    proof one_more_line(before, found, lines, line_number, own, token, options)
  }

  if found.listed.is_empty() and found.tokens.is_empty() { fail ListError.empty }
  found.finish(options)
}

// What the lines so far have given. A line with a token is spelled out at once, so that the first
// one to disagree is the one that's named. The others wait until they're sorted and their repeats
// are gone, which is quicker.
type Found {
  listed: List<Keyword> = [],  // if there are no tokens
  tokens: Tokens = Tokens(),
  first_lines: Map<Keyword, Int> = Map(),  // where each token came from
}

fn Found.add(edit self, take keyword: Keyword, token: Token?, line_number: Int, options: Options) {
  claim if succeeds {
    @has_added(old self, old keyword, token, line_number, options)
  }

  claim if fails ListError(error) {
    (old self).refuses(error, old keyword, token, line_number, options)
  }

  own = token else return @listed.push(keyword)
  if not options.case_variants { return @give_token(keyword, own, line_number) }
  spellings = variants.spellings(keyword)
  for at, spelling in spellings {
    invariant @has_given(old self, own, line_number, word => spellings[..at].has(word))

    @give_token(spelling, own, line_number)
  }
}

fn Found.give_token(edit self, keyword: Keyword, token: Token, line_number: Int) {
  if @tokens.get(keyword) is some(earlier) {
    if earlier != token {
      fail ListError.two_tokens(keyword, @first_lines[keyword], line_number)
    }
  } else {
    @first_lines[keyword] = line_number
    @tokens[keyword] = token
  }
}

fn Found.finish(take self, options: Options) -> KeywordList {
  claim every i in 1..result.keywords.size { result.keywords[i - 1] < result.keywords[i] }
  claim if options.tokens {
    result.tokens is some(given)
      and given == old @tokens
      and every word: Keyword { result.keywords.has(word) == given.has(word) }
  } else {
    result.tokens is none and every word: Keyword {
      result.keywords.has(word) == any keyword in old @listed { stands_for(keyword, word, options) }
    }
  }

  if options.tokens {
    return KeywordList { keywords: @tokens.keys().sorted(), tokens: @tokens }
  }

  @listed.sort()
  @listed.dedup()
  spelled = if options.case_variants { variants.expand(@listed) } else { take @listed }
  KeywordList { keywords: spelled, tokens: none }
}

// Returns none if the line is blank.
fn parse_line(line: [u8], options: Options) -> (Keyword, Token?)? fails Fault {
  claim if succeeds {
    if result is some((keyword, token)) {
      has_entry(line, keyword, token, options)
    } else {
      is_blank(line, options)
    }
  }

  claim if fails Fault(fault) { has_fault(line, fault, options) }

  text = line.utf8() else fail :not_utf8
  if not options.tokens {
    word = trim(text)
    if word.is_empty() { return none }
    if word.chars.any(is_space) { fail :not_one_word }
    return (Keyword.of(word) else fail :not_one_word, none)
  }

  match fields(text) {
    [] => none
    [_] => fail :no_token
    [keyword, token] =>
      (Keyword.of(keyword) else fail :bad_keyword, Token.of(token) else fail :bad_token)
    else => fail :third_field
  }
}

fn trim(line: Str) -> Str { unicode.trim_where(line, is_space) }

fn fields(line: Str) -> List<Str> {
  unicode.split_where(line, is_space).filter(field => not field.is_empty())
}

// Unicode's white space leaves out the spaces that have no width. The last is the byte-order mark.
fn is_space(character: Char) -> Bool {
  // The claims trim by this too, so they wouldn't see it take a letter for a space.
  claim if result { is_blank_char(Int(character)) }

  character.is_space() or character is '\u{200B}' | '\u{2060}' | '\u{FEFF}'
}

spec fn is_blank(line: [u8], options: Options) -> Bool {
  line.utf8() is some(text)
    and if options.tokens { fields(text).is_empty() } else { trim(text).is_empty() }
}

// The line has just this keyword, and this token if the list has tokens.
spec fn has_entry(line: [u8], keyword: Keyword, token: Token?, options: Options) -> Bool {
  line.utf8() is some(text)
    and if options.tokens {
      fields(text) is [first, second] and first == keyword and token is some(own) and own == second
    } else {
      trim(text) == keyword and has_no_space(keyword) and token is none
    }
}

spec fn is_well_formed(line: [u8], options: Options) -> Bool {
  is_blank(line, options) or any keyword: Keyword {
    any token: Token? { has_entry(line, keyword, token, options) }
  }
}

// The line makes this word a keyword.
spec fn gives(line: [u8], word: Keyword, options: Options) -> Bool {
  line.utf8() is some(text)
    and if options.tokens {
      fields(text) is [first, _] and stands_for(first, word, options)
    } else {
      stands_for(trim(text), word, options)
    }
}

spec fn stands_for(listed: Str, word: Keyword, options: Options) -> Bool {
  listed == word or (options.case_variants and variants.is_spelling(word, listed))
}

spec fn gives_token(line: [u8], word: Keyword, token: Token, options: Options) -> Bool {
  line.utf8() is some(text)
    and fields(text) is [first, second]
    and stands_for(first, word, options)
    and second == token
}

spec fn has_tokens_of(line: [u8], given: Tokens, options: Options) -> Bool {
  every word: Keyword {
    every token: Token {
      if gives_token(line, word, token, options) { given.get(word) == token }
    }
  }
}

spec fn disagree(first: [u8], second: [u8], word: Keyword, options: Options) -> Bool {
  any one: Token {
    any other: Token {
      one != other
        and gives_token(first, word, one, options)
        and gives_token(second, word, other, options)
    }
  }
}

// This doesn't use `is_space`, so that it would notice a space that's missing there.
spec fn has_no_space(word: Str) -> Bool {
  not word.chars.any(character => character.is_space())
    and not word.chars.any(character => character is '\u{200B}' | '\u{2060}' | '\u{FEFF}')
}

spec fn has_fault(line: [u8], fault: Fault, options: Options) -> Bool {
  text = line.utf8() else return fault is :not_utf8
  if not options.tokens {
    return fault is :not_one_word
      and trim(text).chars.any(character => is_space(character) or character.is_unsafe_to_print())
  }

  match fault {
    :not_utf8 | :not_one_word => false
    :bad_keyword => fields(text) is [word, ..] and Keyword.of(word) is none
    :no_token => fields(text).size == 1
    :bad_token => fields(text) is [_, token] and Token.of(token) is none
    :third_field => fields(text).size > 2
  }
}
