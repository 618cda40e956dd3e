// Why each word gets one right line wherever a text is cut, and the lemmas for labels.stet.

part of labels

pub proof fn a_word_makes_one_line(classifier: Classifier, text: [u8], at: Size) {
  spec word = classifier.alphabet.word_at(text, at)
  spec label = if classifier.is_keyword(word) { "keyword\t" } else { "other\t" }

  require classifier.alphabet.starts_word(text, at)

  claim lines_for(classifier, text, at, at + word.size + 1)
    == label.bytes + word + ending(classifier, word)

  // A keyword's line ends with the token that the table gives it, and no other line has one.
  claim every keyword: Keyword {
    if keyword.bytes == word and classifier.reserved.token_of(keyword) is some(token) {
      ending(classifier, word) == ['\t'] + token.bytes + ['\n']
    }
  }

  claim if classifier.reserved.tokens is none or not classifier.is_keyword(word) {
    ending(classifier, word) == ['\n']
  }

  prove every size in 1..word.size + 1 {
    lines_for(classifier, text, at, at + size) == label.bytes + word[..size]
  }
}

spec fn has_enough_before(classifier: Classifier, piece: Piece) -> Bool {
  classifier.reserved.tokens is none
    or piece.has_enough_before(classifier.alphabet, classifier.longest_keyword())
}

// Wherever a text is cut, a piece has the lines of that part of the whole text.
pub proof fn cutting_changes_no_line(
  classifier: Classifier,
  piece: Piece,
  whole: [u8],
  offset: Size,
) {
  spec longest = classifier.longest_keyword()
  spec from = offset + piece.start
  spec to = offset + piece.end

  require piece.is_cut_from(whole, offset, longest + 1)
  require piece.text.last() == '\n' or piece.has_enough(classifier.alphabet, longest)
  require offset == 0 or has_enough_before(classifier, piece)

  claim lines_for(classifier, piece.text, piece.start, piece.end)
    == lines_for(classifier, whole, from, to)

  agrees_up_to(piece.end, classifier, piece, whole, offset)
}

proof fn window_is_well_formed(
  classifier: Classifier,
  piece: Piece,
  at: Size,
  loaded: Window,
  is_keyword: Flags,
) {
  require loaded.holds(classifier.alphabet, piece.text, at, window.size_at(piece, at))
  require has_flagged(classifier, piece, at, is_keyword)
  claim lines.is_well_formed(loaded, is_keyword)
}

proof fn parts_are_lines(
  classifier: Classifier,
  piece: Piece,
  at: Size,
  loaded: Window,
  is_keyword: Flags,
  count: Int,
) {
  require classifier.reserved.tokens is none
  require piece.start <= at < piece.end and 0 <= count <= loaded.block_count * window.block_size
  require loaded.holds(classifier.alphabet, piece.text, at, window.size_at(piece, at))
  require has_flagged(classifier, piece, at, is_keyword)
  claim lines_for(classifier, piece.text, piece.start, at + min(count, window.size_at(piece, at)))
    == lines_for(classifier, piece.text, piece.start, at)
      + lines.parts_up_to(count, loaded, is_keyword)

  if count == 0 { return }
  parts_are_lines(classifier, piece, at, loaded, is_keyword, count - 1)
  prove lines.part_at(loaded, is_keyword, count - 1)
    == if count <= window.size_at(piece, at) {
      line_part(classifier, piece.text, at + count - 1)
    } else {
      []
    }
}

// The lookup of a whole word gives its label, and what the byte after it adds to its line.
proof fn line_of_match(classifier: Classifier, text: [u8], start: Int, end: Int, found: Match) {
  spec alphabet = classifier.alphabet

  require 0 <= start < end <= text.size
  require alphabet.starts_word(text, start) and not alphabet.is_in_word(text, end)
  require every i in start..end { alphabet.is_in_word(text, i) }
  require classifier.is_match_for(text[start..end], found)

  claim found.is_found == classifier.is_keyword(alphabet.word_at(text, start))
  claim if classifier.tokens is some(by_number) {
    line_part(classifier, text, end)
      == if found.is_found { ['\t'] + by_number[found.number].bytes + ['\n'] } else { ['\n'] }
  }
}

// From `at` to `end`, a word's bytes add themselves to the lines, and its first adds its label too.
proof fn lines_in_word(
  classifier: Classifier,
  text: [u8],
  from: Int,
  start: Int,
  at: Int,
  end: Int,
) {
  spec word = classifier.alphabet.word_at(text, start)
  spec label = if classifier.is_keyword(word) { "keyword\t" } else { "other\t" }

  require from <= at and 0 <= start <= at <= end <= text.size
  require classifier.alphabet.starts_word(text, start)
  require every i in start..end { classifier.alphabet.is_in_word(text, i) }
  decreases end - at

  claim lines_for(classifier, text, from, end)
    == lines_for(classifier, text, from, at)
      + (if start == at < end { label.bytes } else { [] })
      + text[at..end]

  if end > at { lines_in_word(classifier, text, from, start, at, end - 1) }
}

proof fn agrees_up_to(end: Int, classifier: Classifier, piece: Piece, whole: [u8], offset: Size) {
  spec longest = classifier.longest_keyword()
  spec from = offset + piece.start

  require piece.start <= end <= piece.end
  require piece.is_cut_from(whole, offset, longest + 1)
    and piece.has_enough(classifier.alphabet, longest)
  require offset == 0 or has_enough_before(classifier, piece)

  claim lines_for(classifier, piece.text, piece.start, end)
    == lines_for(classifier, whole, from, offset + end)

  if end == piece.start { return }
  agrees_up_to(end - 1, classifier, piece, whole, offset)
  words.has_the_same_word(classifier.alphabet, longest, piece, whole, offset, end - 1)
  if classifier.reserved.tokens is not none {
    words.ends_the_same_word(classifier.alphabet, longest, piece, whole, offset, end - 1)
  }

  prove line_part(classifier, piece.text, end - 1) == line_part(classifier, whole, offset + end - 1)
}
