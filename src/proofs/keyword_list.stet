// What the proofs in keyword_list.stet need.

part of keyword_list

// It has all that these lines give, and nothing else.
spec fn Found.is_for(self, lines: [[u8]], options: Options) -> Bool {
  if options.tokens {
    @listed.is_empty()
      and (every line in lines { has_tokens_of(line, @tokens, options) })
      and every keyword, token in @tokens {
        @first_lines.get(keyword) is some(number)
          and lines.get(number - 1) is some(first)
          and gives_token(first, keyword, token, options)
      }
  } else {
    @tokens.is_empty() and every word: Keyword {
      @listed.has(word) == any line in lines { has_entry(line, word, none, options) }
    }
  }
}

spec fn Found.has_added(
  self,
  before: Found,
  keyword: Keyword,
  token: Token?,
  line_number: Int,
  options: Options,
) -> Bool {
  if token is some(own) {
    @has_given(before, own, line_number, word => stands_for(keyword, word, options))
  } else {
    @listed == before.listed + [keyword] and @tokens == before.tokens
  }
}

// Each of the line's words has its token, and nothing else has changed.
spec fn Found.has_given(
  self,
  before: Found,
  token: Token,
  line_number: Int,
  is_own: fn(Keyword) -> Bool,
) -> Bool {
  @listed == before.listed and every word: Keyword {
    (if is_own(word) { @tokens.get(word) == token })
      and if is_own(word) and not before.tokens.has(word) {
        @first_lines.get(word) == line_number
      } else {
        @tokens.get(word) == before.tokens.get(word)
          and @first_lines.get(word) == before.first_lines.get(word)
      }
  }
}

spec fn Found.refuses(
  self,
  error: ListError,
  keyword: Keyword,
  token: Token?,
  line_number: Int,
  options: Options,
) -> Bool {
  error is :two_tokens(word, first_number, number)
    and number == line_number
    and stands_for(keyword, word, options)
    and @first_lines.get(word) == first_number
    and @tokens.get(word) is some(earlier)
    and token is some(own)
    and earlier != own
}

proof fn one_more_line(
  before: Found,
  after: Found,
  lines: [[u8]],
  count: Int,
  keyword: Keyword,
  token: Token?,
  options: Options,
) {
  require 1 <= count <= lines.size and has_entry(lines[count - 1], keyword, token, options)
  require before.is_for(lines[..count - 1], options)
  require after.has_added(before, keyword, token, count, options)
  claim after.is_for(lines[..count], options)
}
