// What the proofs in classify.stet need.

part of classify

// A window shows a keyword where the text has it, and shows a short one nowhere else.
proof fn shows_keywords(
  classifier: Classifier,
  piece: Piece,
  at: Size,
  loaded: Window,
  place: Int,
) {
  require loaded.holds(classifier.alphabet, piece.text, at, window.size_at(piece, at))
  require 0 <= place < window.size_at(piece, at)

  spec word = classifier.alphabet.word_at(piece.text, at + place)
  claim loaded.shows(place, word)
  claim every k in 0..min(word.size, row_size) { loaded.bytes[place + k] != window.separator }

  claim every keyword in classifier.lookup.keywords() {
    if keyword.size < row_size and loaded.shows(place, keyword) { keyword.bytes == word }
  } by {
    shows_one_word(loaded, place, keyword, word)
  }
}

proof fn shows_one_word(loaded: Window, place: Int, short: [u8], other: [u8]) {
  require short.size < window.block_size
    and loaded.shows(place, short)
    and loaded.shows(place, other)
  require not short.has(window.separator) and not other.has(window.separator)
  claim short == other
}

proof fn window_is_well_formed(
  classifier: Classifier,
  piece: Piece,
  at: Size,
  loaded: Window,
  is_keyword: Flags,
) {
  require loaded.holds(classifier.alphabet, piece.text, at, window.size_at(piece, at))
  require classifier.has_flagged(piece, at, is_keyword)
  claim lines.is_well_formed(loaded, is_keyword)
}

proof fn parts_are_lines(
  classifier: Classifier,
  piece: Piece,
  at: Size,
  loaded: Window,
  is_keyword: Flags,
  count: Int,
) {
  require classifier.reserved.tokens is none
  require piece.start <= at < piece.end and 0 <= count <= loaded.block_count * window.block_size
  require loaded.holds(classifier.alphabet, piece.text, at, window.size_at(piece, at))
  require classifier.has_flagged(piece, at, is_keyword)
  claim classifier.lines_for(piece.text, piece.start, at + min(count, window.size_at(piece, at)))
    == classifier.lines_for(piece.text, piece.start, at)
      + lines.parts_up_to(count, loaded, is_keyword)

  if count == 0 { return }
  parts_are_lines(classifier, piece, at, loaded, is_keyword, count - 1)
  prove lines.part_at(loaded, is_keyword, count - 1)
    == if count <= window.size_at(piece, at) {
      classifier.line_part(piece.text, at + count - 1)
    } else {
      []
    }
}

// From `at` to `end`, a word's bytes add themselves to the lines, and its first adds its label too.
proof fn lines_in_word(
  classifier: Classifier,
  text: [u8],
  from: Int,
  start: Int,
  at: Int,
  end: Int,
) {
  spec word = classifier.alphabet.word_at(text, start)
  spec label = if classifier.is_keyword(word) { "keyword\t" } else { "other\t" }

  require from <= at and 0 <= start <= at <= end <= text.size
  require classifier.alphabet.starts_word(text, start)
  require every i in start..end { classifier.alphabet.is_in_word(text, i) }
  decreases end - at

  claim classifier.lines_for(text, from, end)
    == classifier.lines_for(text, from, at)
      + (if start == at < end { label.bytes } else { [] })
      + text[at..end]

  if end > at { lines_in_word(classifier, text, from, start, at, end - 1) }
}

proof fn agrees_up_to(end: Int, classifier: Classifier, piece: Piece, whole: [u8], offset: Size) {
  spec longest = classifier.longest_keyword()
  spec from = offset + piece.start

  require piece.start <= end <= piece.end
  require piece.is_cut_from(whole, offset, longest + 1)
    and piece.has_enough(classifier.alphabet, longest)
  require offset == 0 or classifier.has_enough_before(piece)

  claim classifier.lines_for(piece.text, piece.start, end)
    == classifier.lines_for(whole, from, offset + end)

  if end == piece.start { return }
  agrees_up_to(end - 1, classifier, piece, whole, offset)
  words.has_the_same_word(classifier.alphabet, longest, piece, whole, offset, end - 1)
  if classifier.reserved.tokens is not none {
    words.ends_the_same_word(classifier.alphabet, longest, piece, whole, offset, end - 1)
  }

  prove classifier.line_part(piece.text, end - 1) == classifier.line_part(whole, offset + end - 1)
}
