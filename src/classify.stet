// The two reports on a text's words: a line for each word, or a count for each keyword.

import ./lines { Lines }
import ./lookup { Lookup }
import ./sieve { Sieve }
import ./table { Table }
import ./window { Flags, Place, Places, Window }
import ./words { Alphabet, Cutter, Piece }

pub type Classifier { reserved: Table, alphabet: Alphabet, sieve: Sieve, lookup: Lookup }

pub fn Classifier.new(take reserved: Table) -> Classifier {
  prepared = Lookup.new(reserved)
  alphabet = Alphabet.new(prepared.keywords)
  Classifier { reserved, alphabet, sieve: Sieve.new(prepared.keywords), lookup: prepared }
}

pub fn Classifier.longest_keyword(self) -> Size { @lookup.longest }

pub fn Classifier.cutter(self) -> Cutter { Cutter.new(@alphabet, @lookup.longest) }

// The memory that classifying works in. It's large, so use it for many pieces.
pub type Workspace { window: Window, candidates: Places, scratch: lookup.Scratch }

pub fn Workspace.new() -> Workspace {
  Workspace { window: Window.new(), candidates: Places.new(), scratch: lookup.Scratch.new() }
}

// Loads the piece's window that starts `at`, and calls `visit` as `Lookup.find_short` does, for at
// least the keywords in it.
inline fn Classifier.search(
  self,
  piece: Piece,
  at: Size,
  edit space: Workspace,
  visit: fn(Place, Size, Bool),
) {
  space.window.load(@alphabet, piece, at)
  @sieve.sift(space.window, edit space.candidates)
  @lookup.find_short(space.window, space.candidates, edit space.scratch, visit)
  if @lookup.longest < lookup.row_size { return }
  space.scratch.each_long(space.candidates, start => {
    rest = piece.text[at + start..].first_items(@lookup.longest + 1)
    word = rest[..rest.find_where(byte => not @alphabet.has(byte)) else rest.size]
    if @reserved.find(word) is some(slot) { visit(start, @lookup.number_in(slot), true) }
  })
}

// Adds the piece's share of the lines. A line that the piece ends in is finished by the next.
pub fn Classifier.label(self, piece: Piece, edit space: Workspace, edit output: Lines) {
  for at in piece.start..piece.end by window.max_size {
    var is_keyword: Flags = [0; window.max_size + 1]
    @search(piece, at, edit space, (start, _, is_found) => {
      is_keyword[start] = u8(Int(is_found))
    })

    output.add(space.window, is_keyword)
  }
}

pub type Counts {
  by_number: List<Int>,  // for each keyword, and then a 0
  words: Int = 0,
}

pub fn Counts.new(classifier: Classifier) -> Counts {
  Counts { by_number: List.filled(classifier.lookup.keywords.size + 1, 0) }
}

// Counts the words that start in the piece.
pub fn Counts.add(edit self, classifier: Classifier, piece: Piece, edit space: Workspace) {
  for at in piece.start..piece.end by window.max_size {
    edit by_number = @by_number[..]
    classifier.search(piece, at, edit space, (_, number, is_found) => {
      by_number[number] += Int(is_found)
    })

    @words += space.window.word_count()
  }
}

pub fn Counts.merge(edit self, other: Counts) {
  for number, count in other.by_number { @by_number[number] += count }
  @words += other.words
}

// Lists the keywords that were seen, with the commonest first, and then the totals.
pub fn Counts.report(self, classifier: Classifier) -> Text {
  var seen = List<(Int, Str)>()
  for number, keyword in classifier.lookup.keywords {
    if @by_number[number] > 0 { seen.push((@by_number[number], keyword)) }
  }

  seen.sort_by(((count, keyword)) => (-count, keyword))
  var report = ""
  for (count, keyword) in seen { report.add("{count}\t{keyword}\n") }
  found = @by_number.sum()
  report.add("{found.with_noun("keyword")} and {(@words - found).with_noun("other word")}\n")
  report
}
