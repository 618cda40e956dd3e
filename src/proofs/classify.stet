// What the proofs in classify.stet need.

part of classify

// A window shows a keyword where the text has it, and shows a short one nowhere else.
proof fn shows_keywords(
  classifier: Classifier,
  piece: Piece,
  at: Size,
  loaded: Window,
  place: Int,
) {
  require loaded.holds(classifier.alphabet, piece.text, at, window.size_at(piece, at))
  require 0 <= place < window.size_at(piece, at)

  spec word = classifier.alphabet.word_at(piece.text, at + place)
  claim loaded.shows(place, word)
  claim every k in 0..min(word.size, row_size) { loaded.bytes[place + k] != window.separator }

  claim every keyword in classifier.lookup.keywords() {
    if keyword.size < row_size and loaded.shows(place, keyword) { keyword.bytes == word }
  } by {
    shows_one_word(loaded, place, keyword, word)
  }
}

proof fn shows_one_word(loaded: Window, place: Int, short: [u8], other: [u8]) {
  require short.size < window.block_size
    and loaded.shows(place, short)
    and loaded.shows(place, other)
  require not short.has(window.separator) and not other.has(window.separator)
  claim short == other
}
