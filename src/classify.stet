// Looks up the words of a text, a window at a time.

import ./keywords { Keyword }
import ./lookup { Lookup, Match }
import ./rows { Rows, row_size }
import ./sieve { Sieve }
import ./table { Table }
import ./tokens { Token }
import ./window { Places, Window }
import ./words { Alphabet, Cutter, Piece }

part proofs/classify

pub type Classifier {
  pub readonly reserved: ProofOnly<Table>,
  pub readonly alphabet: Alphabet,
  sieve: Sieve,
  pub readonly lookup: Lookup,
  pub readonly tokens: List<Token>?,  // by each keyword's number
}
  claim @lookup.is_for(@reserved)
  claim @alphabet.is_for(@lookup.keywords())
  claim every keyword in @lookup.keywords() { @sieve.admits(keyword) }
  claim are_tokens_of(@tokens, @reserved, @lookup.keywords())

pub fn Classifier.new(reserved: Table) -> Classifier {
  claim identical(result.reserved, reserved)

  prepared = Lookup.new(reserved)
  alphabet = Alphabet.new(prepared.keywords())
  Classifier {
    reserved: proof_only(reserved),
    alphabet,
    sieve: Sieve.new(prepared.keywords()),
    tokens: tokens_of(reserved, prepared.keywords()),
    lookup: prepared,
  }
}

fn tokens_of(reserved: Table, listed: [Keyword]) -> List<Token>? {
  claim are_tokens_of(result, reserved, listed)

  given = try reserved.tokens
  listed.map(keyword => given[keyword])
}

pub fn Classifier.longest_keyword(self) -> Size { @lookup.longest }

pub fn Classifier.cutter(self) -> Cutter {
  claim result.is_for(@alphabet, @longest_keyword())

  Cutter.new(@alphabet, @lookup.longest)
}

// The memory that classifying works in. It's large, so use it for many pieces.
pub type Workspace {
  pub readonly window: Window,
  pub readonly candidates: Places,  // the window's words that may be keywords
  scratch: lookup.Scratch,
}

pub fn Workspace.new() -> Workspace {
  Workspace { window: Window.new(), candidates: Places.new(), scratch: lookup.Scratch.new() }
}

// Loads the piece's window that starts `at`, and gets its candidates ready to be looked up.
pub fn Classifier.prepare(self, piece: Piece, at: Size, edit space: Workspace) {
  proved require piece.start <= at < piece.end
  claim @has_prepared(piece, at, space)
  claim never panics
  claim never allocates

  space.window.load(@alphabet, piece, at)
  prove every place in 0..window.size_at(piece, at) {
    every keyword in @lookup.keywords() {
      if keyword.bytes == @alphabet.word_at(piece.text, at + place) {
        space.window.shows(place, keyword)
      }
    }
  }

  @sieve.sift(space.window, edit space.candidates)
  @lookup.add_up(space.window, space.candidates, edit space.scratch)
}

// Looks up one of the prepared window's candidates.
pub inline fn Classifier.find(
  self,
  piece: Piece,
  at: Size,
  space: Workspace,
  index: Size,
) -> Match {
  proved require @has_prepared(piece, at, space) and index < space.candidates.all().size
  spec word = @alphabet.word_at(piece.text, at + space.candidates.all()[index])
  claim @is_match_for(word, result)

  // It accepts each of the table's keywords, and no other word.
  claim result.is_found
    == any held in @reserved.slots { held is some(keyword) and keyword.bytes == word }

  // It makes one comparison, and has no other way to read a keyword.
  claim Rows.is_same_short_word.calls.size + Rows.is_same_word.calls.size <= 1
  claim never uses Rows.keywords
  claim never panics
  claim never allocates

  start = space.candidates.all()[index]
  proof shows_keywords(self, piece, at, space.window, start)
  @lookup.find_short(space.window, start, space.scratch, index)
    else @find_long(piece.text, at + start)
}

fn Classifier.find_long(self, text: [u8], start: Size) -> Match {
  proved require start <= text.size
  claim @is_match_for(@alphabet.word_at(text, start), result)
  claim never panics

  rest = text[start..].first_items(@lookup.longest + 1)
  word = rest[..rest.find_where(byte => not @alphabet.has(byte)) else rest.size]

  // If the word was cut short, it's still longer than any keyword.
  prove word.size == min(@alphabet.word_at(text, start).size, @lookup.longest + 1)
  @lookup.find(word)
}

spec fn are_tokens_of(found: List<Token>?, reserved: Table, listed: [Keyword]) -> Bool {
  by_number = found else return reserved.tokens is none
  by_number.size == listed.size
    and every number, keyword in listed { reserved.token_of(keyword) == by_number[number] }
}

// The workspace has the piece's window that starts `at`. Its candidates are words of that window,
// each listed once, and every keyword is among them.
pub spec fn Classifier.has_prepared(self, piece: Piece, at: Int, space: Workspace) -> Bool {
  (text, size) = (piece.text, window.size_at(piece, at))
  candidates = space.candidates.all()
  space.window.holds(@alphabet, text, at, size)
    and space.candidates.is_ascending()
    and (every start in candidates { start < size and @alphabet.starts_word(text, at + start) })
    and (every place in 0..size {
      if @starts_keyword(text, at + place) {
        any start in candidates { start == place }
      }
    })
    and (every index, start in candidates {
      @lookup.has_added_up(space.window, start, space.scratch, index)
    })
}

pub spec fn Classifier.is_keyword(self, word: [u8]) -> Bool {
  any keyword in @lookup.keywords() { keyword.bytes == word }
}

pub spec fn Classifier.starts_keyword(self, text: [u8], at: Int) -> Bool {
  @alphabet.starts_word(text, at) and @is_keyword(@alphabet.word_at(text, at))
}

pub spec fn Classifier.is_match_for(self, word: [u8], found: Match) -> Bool {
  found.number <= @lookup.keywords().size
    and found.is_found == @is_keyword(word)
    and every number, keyword in @lookup.keywords() {
      (found.is_found and found.number == number) == (keyword.bytes == word)
    }
}
