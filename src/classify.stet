// The two reports on a text's words: a line for each word, or a count for each keyword.

import ./lines { Lines }
import ./lookup { Lookup, Match }
import ./sieve { Sieve }
import ./table { Table }
import ./window { Flags, Places, Window }
import ./words { Alphabet, Cutter, Piece }

pub type Classifier { reserved: Table, alphabet: Alphabet, sieve: Sieve, lookup: Lookup }

pub fn Classifier.new(take reserved: Table) -> Classifier {
  prepared = Lookup.new(reserved)
  alphabet = Alphabet.new(prepared.keywords)
  Classifier { reserved, alphabet, sieve: Sieve.new(prepared.keywords), lookup: prepared }
}

pub fn Classifier.longest_keyword(self) -> Size { @lookup.longest }

pub fn Classifier.cutter(self) -> Cutter { Cutter.new(@alphabet, @lookup.longest) }

// The memory that classifying works in. It's large, so use it for many pieces.
pub type Workspace { window: Window, candidates: Places, scratch: lookup.Scratch }

pub fn Workspace.new() -> Workspace {
  Workspace { window: Window.new(), candidates: Places.new(), scratch: lookup.Scratch.new() }
}

spec fn Classifier.has_added_up(self, space: Workspace) -> Bool {
  every index, start in space.candidates.all() {
    @lookup.has_added_up(space.window, start, space.scratch, index)
  }
}

// Loads the piece's window that starts `at`, and gets its candidates ready to be looked up.
fn Classifier.prepare(self, piece: Piece, at: Size, edit space: Workspace) {
  space.window.load(@alphabet, piece, at)
  @sieve.sift(space.window, edit space.candidates)
  @lookup.add_up(space.window, space.candidates, edit space.scratch)
}

// Looks up one of the prepared window's candidates.
inline fn Classifier.find(self, text: [u8], at: Size, space: Workspace, index: Size) -> Match {
  proved require @has_added_up(space)

  start = space.candidates.all()[index]
  @lookup.find_short(space.window, start, space.scratch, index) else @find_long(text, at + start)
}

fn Classifier.find_long(self, text: [u8], start: Size) -> Match {
  rest = text[start..].first_items(@lookup.longest + 1)
  word = rest[..rest.find_where(byte => not @alphabet.has(byte)) else rest.size]
  slot = @reserved.find(word) else return Match { number: @lookup.keywords.size, is_found: false }
  Match { number: @lookup.number_in(slot), is_found: true }
}

// Adds the piece's share of the lines. A line that the piece ends in is finished by the next.
pub fn Classifier.label(self, piece: Piece, edit space: Workspace, edit output: Lines) {
  for at in piece.start..piece.end by window.max_size {
    var is_keyword: Flags = [0; window.max_size + 1]
    @prepare(piece, at, edit space)
    @flag_keywords(piece.text, at, space, edit is_keyword)
    output.add(space.window, is_keyword)
  }
}

simd fn Classifier.flag_keywords(
  self,
  text: [u8],
  at: Size,
  space: Workspace,
  edit is_keyword: Flags,
) {
  proved require @has_added_up(space)

  for index, start in space.candidates.all() {
    is_keyword[start] = u8(Int(@find(text, at, space, index).is_found))
  }
}

simd fn Classifier.count_keywords(
  self,
  text: [u8],
  at: Size,
  space: Workspace,
  edit by_number: [Int],
) {
  proved require @has_added_up(space)

  for index in 0..space.candidates.all().size {
    Match { number, is_found } = @find(text, at, space, index)
    by_number[number] += Int(is_found)
  }
}

pub type Counts {
  by_number: List<Int>,  // for each keyword, and then a 0
  words: Int = 0,
}

pub fn Counts.new(classifier: Classifier) -> Counts {
  Counts { by_number: List.filled(classifier.lookup.keywords.size + 1, 0) }
}

// Counts the words that start in the piece.
pub fn Counts.add(edit self, classifier: Classifier, piece: Piece, edit space: Workspace) {
  for at in piece.start..piece.end by window.max_size {
    classifier.prepare(piece, at, edit space)
    classifier.count_keywords(piece.text, at, space, edit @by_number)
    @words += space.window.word_count()
  }
}

pub fn Counts.merge(edit self, other: Counts) {
  for number, count in other.by_number { @by_number[number] += count }
  @words += other.words
}

// Lists the keywords that were seen, with the commonest first, and then the totals.
pub fn Counts.report(self, classifier: Classifier) -> Text {
  var seen = List<(Int, Str)>()
  for number, keyword in classifier.lookup.keywords {
    if @by_number[number] > 0 { seen.push((@by_number[number], keyword)) }
  }

  seen.sort_by(((count, keyword)) => (-count, keyword))
  var report = ""
  for (count, keyword) in seen { report.add("{count}\t{keyword}\n") }
  found = @by_number.sum()
  report.add("{found.with_noun("keyword")} and {(@words - found).with_noun("other word")}\n")
  report
}
