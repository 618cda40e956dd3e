// Counts a text's words and each of its keywords, and reports them for `classify --count`.

import ./classify { Classifier, Workspace }
import ./keywords { Keyword }
import ./lookup { Match }
import ./window
import ./words { Piece }

part proofs/counts

pub type Counts {
  pub readonly by_number: List<Int>,  // for each keyword, and then a 0
  pub readonly words: Int = 0,
}

pub fn Counts.new(classifier: Classifier) -> Counts {
  claim result.words == 0 and result.by_number.size == classifier.lookup.keywords().size + 1
  claim every count in result.by_number { count == 0 }

  Counts { by_number: List.filled(classifier.lookup.keywords().size + 1, 0) }
}

// Counts the words that start in the piece.
pub fn Counts.add(edit self, classifier: Classifier, piece: Piece, edit space: Workspace) {
  claim has_counted(classifier, piece.text, piece.start, piece.end, old @by_number, @by_number)
  claim @words == old @words + classifier.alphabet.word_count(piece.text, piece.start, piece.end)

  var at = piece.start
  while at < piece.end {
    classifier.prepare(piece, at, edit space)
    count_keywords(classifier, piece, at, space, edit @by_number)
    proof window.counts_its_words(space.window, classifier.alphabet, piece, at)
    @words += space.window.word_count()
    at += min(piece.end - at, window.max_size)
  }
}

simd fn count_keywords(
  classifier: Classifier,
  piece: Piece,
  at: Size,
  space: Workspace,
  edit by_number: [Int],
) {
  proved require classifier.has_prepared(piece, at, space)
  claim has_counted(
    classifier,
    piece.text,
    at,
    at + window.size_at(piece, at),
    old by_number,
    by_number,
  )

  spec starts = space.candidates.all()
  for index in 0..space.candidates.all().size {
    invariant every number, count in by_number {
      count
        == (old by_number)[number] + starts[..index].count(
          start => starts_number(classifier, piece.text, at + start, number)
        )
    }

    Match { number, is_found } = classifier.find(piece, at, space, index)
    by_number[number] += Int(is_found)
  }

  prove every number in 0..by_number.size {
    starts.count(start => starts_number(classifier, piece.text, at + start, number))
      == occurrences(classifier, piece.text, at, at + window.size_at(piece, at), number)
  } by {
    window.count_by_list(
      starts,
      at,
      window.size_at(piece, at),
      i => starts_number(classifier, piece.text, i, number),
    )
  }
}

pub fn Counts.merge(edit self, other: Counts) {
  claim @words == old @words + other.words and @by_number.size == old @by_number.size
  claim every number, count in @by_number {
    count == (old @by_number)[number] + (other.by_number.get(number) else 0)
  }

  for number, count in other.by_number { @by_number[number] += count }
  @words += other.words
}

// Lists the keywords that were seen, with the commonest first, and then the totals.
pub fn Counts.report(self, classifier: Classifier) -> Text {
  var report = ""
  for (count, keyword) in @ranking(classifier.lookup.keywords()) {
    report.add("{count}\t{keyword}\n")
  }

  found = @by_number.sum()
  report.add("{found.with_noun("keyword")} and {(@words - found).with_noun("other word")}\n")
  report
}

fn Counts.ranking(self, listed: [Keyword]) -> List<(Int, Str)> {
  claim every (count, word) in result {
    count > 0
      and any number, keyword in listed { keyword == word and @by_number.get(number) == count }
  }

  claim every number, keyword in listed {
    if @by_number.get(number) is some(count) and count > 0 {
      any row in result { row.0 == count and row.1 == keyword }
    }
  }

  claim result.size
    == range_list(0, listed.size).count(number => (@by_number.get(number) else 0) > 0)
  claim every i in 1..result.size {
    (above, below) = (result[i - 1], result[i])
    above.0 > below.0 or (above.0 == below.0 and above.1 <= below.1)
  }

  var seen = List<(Int, Str)>()
  for number, keyword in listed {
    if @by_number[number] > 0 { seen.push((@by_number[number], keyword)) }
  }

  seen.sort_by(((count, keyword)) => (-count, keyword))
  seen
}

// The keyword with this number starts at this index.
spec fn starts_number(classifier: Classifier, text: [u8], at: Int, number: Int) -> Bool {
  classifier.alphabet.starts_word(text, at)
    and classifier.lookup.keywords().get(number) is some(keyword)
    and keyword.bytes == classifier.alphabet.word_at(text, at)
}

spec fn occurrences(classifier: Classifier, text: [u8], from: Int, to: Int, number: Int) -> Int {
  range_list(from, to).count(at => starts_number(classifier, text, at, number))
}

// Each keyword's count has grown by how often it starts in this part of the text.
spec fn has_counted(
  classifier: Classifier,
  text: [u8],
  from: Int,
  to: Int,
  before: [Int],
  after: [Int],
) -> Bool {
  after.size == before.size and every number, count in after {
    count == before[number] + occurrences(classifier, text, from, to, number)
  }
}
