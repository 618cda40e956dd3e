// Looks up a text's words, and makes a line for each.

import ./keywords { Keyword }
import ./lines { Lines }
import ./lookup { Lookup, Match }
import ./rows { Rows, row_size }
import ./sieve { Sieve }
import ./table { Table }
import ./tokens { Token }
import ./window { Flags, Places, Window }
import ./words { Alphabet, Cutter, Piece }

part proofs/classify

pub type Classifier {
  reserved: ProofOnly<Table>,
  pub readonly alphabet: Alphabet,
  sieve: Sieve,
  pub readonly lookup: Lookup,
  tokens: List<Token>?,  // by each keyword's number
}
  claim @lookup.is_for(@reserved)
  claim @alphabet.is_for(@lookup.keywords())
  claim every keyword in @lookup.keywords() { @sieve.admits(keyword) }
  claim are_tokens_of(@tokens, @reserved, @lookup.keywords())

spec fn are_tokens_of(found: List<Token>?, reserved: Table, listed: [Keyword]) -> Bool {
  by_number = found else return reserved.tokens is none
  by_number.size == listed.size
    and every number, keyword in listed { reserved.token_of(keyword) == by_number[number] }
}

pub fn Classifier.new(reserved: Table) -> Classifier {
  claim identical(result.reserved, reserved)

  prepared = Lookup.new(reserved)
  alphabet = Alphabet.new(prepared.keywords())
  Classifier {
    reserved: proof_only(reserved),
    alphabet,
    sieve: Sieve.new(prepared.keywords()),
    tokens: tokens_of(reserved, prepared.keywords()),
    lookup: prepared,
  }
}

fn tokens_of(reserved: Table, listed: [Keyword]) -> List<Token>? {
  claim are_tokens_of(result, reserved, listed)

  given = try reserved.tokens
  listed.map(keyword => given[keyword])
}

pub fn Classifier.longest_keyword(self) -> Size { @lookup.longest }

pub fn Classifier.cutter(self) -> Cutter {
  claim result.is_for(@alphabet, @longest_keyword())

  Cutter.new(@alphabet, @lookup.longest)
}

// The memory that classifying works in. It's large, so use it for many pieces.
pub type Workspace {
  pub readonly window: Window,
  pub readonly candidates: Places,  // the window's words that may be keywords
  scratch: lookup.Scratch,
}

pub fn Workspace.new() -> Workspace {
  Workspace { window: Window.new(), candidates: Places.new(), scratch: lookup.Scratch.new() }
}

// The workspace has the piece's window that starts `at`. Its candidates are words of that window,
// each listed once, and every keyword is among them.
pub spec fn Classifier.has_prepared(self, piece: Piece, at: Int, space: Workspace) -> Bool {
  (text, size) = (piece.text, window.size_at(piece, at))
  candidates = space.candidates.all()
  space.window.holds(@alphabet, text, at, size)
    and space.candidates.is_ascending()
    and (every start in candidates { start < size and @alphabet.starts_word(text, at + start) })
    and (every place in 0..size {
      if @starts_keyword(text, at + place) {
        any start in candidates { start == place }
      }
    })
    and (every index, start in candidates {
      @lookup.has_added_up(space.window, start, space.scratch, index)
    })
}

spec fn Classifier.is_keyword(self, word: [u8]) -> Bool {
  any keyword in @lookup.keywords() { keyword.bytes == word }
}

spec fn Classifier.starts_keyword(self, text: [u8], at: Int) -> Bool {
  @alphabet.starts_word(text, at) and @is_keyword(@alphabet.word_at(text, at))
}

// Loads the piece's window that starts `at`, and gets its candidates ready to be looked up.
pub fn Classifier.prepare(self, piece: Piece, at: Size, edit space: Workspace) {
  proved require piece.start <= at < piece.end
  claim @has_prepared(piece, at, space)
  claim never panics
  claim never allocates

  space.window.load(@alphabet, piece, at)
  prove every place in 0..window.size_at(piece, at) {
    every keyword in @lookup.keywords() {
      if keyword.bytes == @alphabet.word_at(piece.text, at + place) {
        space.window.shows(place, keyword)
      }
    }
  }

  @sieve.sift(space.window, edit space.candidates)
  @lookup.add_up(space.window, space.candidates, edit space.scratch)
}

// Looks up one of the prepared window's candidates.
pub inline fn Classifier.find(
  self,
  piece: Piece,
  at: Size,
  space: Workspace,
  index: Size,
) -> Match {
  proved require @has_prepared(piece, at, space) and index < space.candidates.all().size
  spec word = @alphabet.word_at(piece.text, at + space.candidates.all()[index])
  claim @is_match_for(word, result)

  // It accepts each of the table's keywords, and no other word.
  claim result.is_found
    == any held in @reserved.slots { held is some(keyword) and keyword.bytes == word }

  // It makes one comparison, and has no other way to read a keyword.
  claim Rows.is_same_word.calls.size + Rows.is_same_long_word.calls.size <= 1
  claim never uses Rows.keywords
  claim never panics
  claim never allocates

  start = space.candidates.all()[index]
  proof shows_keywords(self, piece, at, space.window, start)
  @lookup.find_short(space.window, start, space.scratch, index)
    else @find_long(piece.text, at + start)
}

spec fn Classifier.is_match_for(self, word: [u8], found: Match) -> Bool {
  found.number <= @lookup.keywords().size
    and found.is_found == @is_keyword(word)
    and every number, keyword in @lookup.keywords() {
      (found.is_found and found.number == number) == (keyword.bytes == word)
    }
}

fn Classifier.find_long(self, text: [u8], start: Size) -> Match {
  proved require start <= text.size
  claim @is_match_for(@alphabet.word_at(text, start), result)
  claim never panics

  rest = text[start..].first_items(@lookup.longest + 1)
  word = rest[..rest.find_where(byte => not @alphabet.has(byte)) else rest.size]

  // If the word was cut short, it's still longer than any keyword.
  prove word.size == min(@alphabet.word_at(text, start).size, @lookup.longest + 1)
  @lookup.find(word)
}

// What follows a word in its line.
spec fn Classifier.ending(self, word: [u8]) -> [u8] {
  if @lookup.keywords().find_where(keyword => keyword.bytes == word) is some(number)
      and @reserved.token_of(@lookup.keywords()[number]) is some(token) {
    ['\t'] + token.bytes + ['\n']
  } else {
    ['\n']
  }
}

// What a byte of a text adds to the lines. So a word's line is its label, the word and its ending.
spec fn Classifier.line_part(self, text: [u8], at: Int) -> [u8] {
  if @alphabet.starts_word(text, at) {
    label = if @is_keyword(@alphabet.word_at(text, at)) { "keyword\t" } else { "other\t" }
    label.bytes + [text[at]]
  } else if @alphabet.is_in_word(text, at) {
    [text[at]]
  } else if @alphabet.is_in_word(text, at - 1) {
    @ending(@alphabet.word_at(text, @alphabet.start_of(text, at)))
  } else {
    []
  }
}

spec fn Classifier.lines_for(self, text: [u8], from: Int, to: Int) -> [u8] {
  decreases to - from

  if to <= from { [] } else { @lines_for(text, from, to - 1) + @line_part(text, to - 1) }
}

pub proof fn a_word_makes_one_line(classifier: Classifier, text: [u8], at: Size) {
  spec word = classifier.alphabet.word_at(text, at)
  spec label = if classifier.is_keyword(word) { "keyword\t" } else { "other\t" }

  require classifier.alphabet.starts_word(text, at)

  claim classifier.lines_for(text, at, at + word.size + 1)
    == label.bytes + word + classifier.ending(word)

  // A keyword's line ends with the token that the table gives it, and no other line has one.
  claim every keyword: Keyword {
    if keyword.bytes == word and classifier.reserved.token_of(keyword) is some(token) {
      classifier.ending(word) == ['\t'] + token.bytes + ['\n']
    }
  }

  claim if classifier.reserved.tokens is none or not classifier.is_keyword(word) {
    classifier.ending(word) == ['\n']
  }

  prove every size in 1..word.size + 1 {
    classifier.lines_for(text, at, at + size) == label.bytes + word[..size]
  }
}

// Adds the piece's share of the lines, and returns how far it got. Tokens can make those any size,
// so with tokens it stops after a line once the output has `full_size` bytes. A line that the piece
// ends in is finished by the next.
pub fn Classifier.label(
  self,
  piece: Piece,
  full_size: Size,
  edit space: Workspace,
  edit output: Lines,
) -> Size {
  claim result == piece.end or piece.start < result < piece.end
  claim output.bytes() == old output.bytes() + @lines_for(piece.text, piece.start, result)

  if @tokens is some(by_number) {
    return @label_with_tokens(piece, by_number, full_size, edit output)
  }

  var at = piece.start
  while at < piece.end {
    var is_keyword: Flags = [0; window.max_size + 1]
    @prepare(piece, at, edit space)
    @flag_keywords(piece, at, space, edit is_keyword)
    proof window_is_well_formed(self, piece, at, space.window, is_keyword)
    output.add(space.window, is_keyword)
    proof parts_are_lines(
      self,
      piece,
      at,
      space.window,
      is_keyword,
      space.window.block_count * window.block_size,
    )
    at += min(piece.end - at, window.max_size)
  }

  piece.end
}

// A token can be of any length, so these lines are made a word at a time, and not from patterns.
fn Classifier.label_with_tokens(
  self,
  piece: Piece,
  by_number: [Token],
  full_size: Size,
  edit output: Lines,
) -> Size {
  proved require @tokens is some(own) and own == by_number
  claim result == piece.end or piece.start < result < piece.end
  claim output.bytes() == old output.bytes() + @lines_for(piece.text, piece.start, result)

  // It goes no more than one line beyond that size.
  spec line_size = "keyword\t\t\n".size + piece.end - piece.start
  claim every longest: Size {
    if every token in by_number { token.size <= longest } {
      output.bytes().size <= max(old output.bytes().size, full_size) + line_size + longest
    }
  }

  text = piece.text
  var at = piece.start, start = @alphabet.word_start(text, at)
  while at < piece.end {
    invariant piece.start <= at <= piece.end + 1
    invariant at > piece.end or start == @alphabet.start_of(text, at)
    invariant output.bytes()
      == old output.bytes() + @lines_for(text, piece.start, min(at, piece.end))
    invariant output.bytes().size <= max(old output.bytes().size, full_size)

    var end = at
    while end < text.size and @alphabet.has(text[end]) {
      invariant at <= end <= text.size and every i in start..end { @alphabet.is_in_word(text, i) }

      end += 1
    }

    if start < end {
      found = @lookup.find(text[start..end])
      prove @alphabet.word_at(text, start) == text[start..end]
      prove found.is_found == @is_keyword(text[start..end])
      proof lines_in_word(self, text, piece.start, start, at, min(end, piece.end))
      if start == at {
        output.extend(if found.is_found { "keyword\t" } else { "other\t" })
      }

      output.extend(text[at..min(end, piece.end)])
      if end >= piece.end { return piece.end }
      prove @alphabet.start_of(text, end) == start
      prove @ending(text[start..end])
        == if found.is_found { ['\t'] + by_number[found.number].bytes + ['\n'] } else { ['\n'] }
      if found.is_found {
        output.extend("\t")
        output.extend(by_number[found.number])
      }

      output.extend("\n")
      if output.bytes().size >= full_size { return end + 1 }
    }

    at = end + 1
    start = at
  }

  piece.end
}

spec fn Classifier.has_flagged(self, piece: Piece, at: Int, is_keyword: Flags) -> Bool {
  every place, flag in is_keyword {
    (flag != 0) == (place < window.size_at(piece, at) and @starts_keyword(piece.text, at + place))
  }
}

simd fn Classifier.flag_keywords(
  self,
  piece: Piece,
  at: Size,
  space: Workspace,
  edit is_keyword: Flags,
) {
  proved require @has_prepared(piece, at, space) and every flag in is_keyword { flag == 0 }
  claim @has_flagged(piece, at, is_keyword)

  for index, start in space.candidates.all() {
    invariant every place, flag in is_keyword {
      (flag != 0)
        == (@starts_keyword(piece.text, at + place)
          and any i in 0..index { space.candidates.all()[i] == place })
    }

    is_keyword[start] = u8(Int(@find(piece, at, space, index).is_found))
  }
}

spec fn Classifier.has_enough_before(self, piece: Piece) -> Bool {
  @reserved.tokens is none or piece.has_enough_before(@alphabet, @longest_keyword())
}

// Wherever a text is cut, a piece has the lines of that part of the whole text.
pub proof fn cutting_changes_no_line(
  classifier: Classifier,
  piece: Piece,
  whole: [u8],
  offset: Size,
) {
  spec longest = classifier.longest_keyword()
  spec from = offset + piece.start
  spec to = offset + piece.end

  require piece.is_cut_from(whole, offset, longest + 1)
  require piece.text.last() == '\n' or piece.has_enough(classifier.alphabet, longest)
  require offset == 0 or classifier.has_enough_before(piece)

  claim classifier.lines_for(piece.text, piece.start, piece.end)
    == classifier.lines_for(whole, from, to)

  agrees_up_to(piece.end, classifier, piece, whole, offset)
}
