// Why a piece has the words of the text that it was cut from.

part of words

// A word that starts in a piece is the whole text's word, or both are too long for a keyword.
pub proof fn has_the_same_word(
  alphabet: Alphabet,
  longest: Size,
  piece: Piece,
  whole: [u8],
  offset: Size,
  at: Int,
) {
  spec own = alphabet.word_at(piece.text, at)
  spec real = alphabet.word_at(whole, offset + at)

  require piece.start <= at < piece.end
  require piece.is_cut_from(whole, offset, longest + 1) and piece.has_enough(alphabet, longest)

  claim if alphabet.starts_word(piece.text, at) {
    own == real or min(own.size, real.size) > longest
  }

  size = min(own.size, real.size)
  if size > longest or not alphabet.starts_word(piece.text, at) { return }
}

// The same goes for a word that ends in it.
pub proof fn ends_the_same_word(
  alphabet: Alphabet,
  longest: Size,
  piece: Piece,
  whole: [u8],
  offset: Size,
  at: Int,
) {
  spec own_start = alphabet.start_of(piece.text, at)
  spec real_start = alphabet.start_of(whole, offset + at)
  spec own = alphabet.word_at(piece.text, own_start)
  spec real = alphabet.word_at(whole, real_start)

  require piece.start <= at < piece.end and piece.is_cut_from(whole, offset, longest + 1)
  require offset == 0 or piece.has_enough_before(alphabet, longest)

  claim if not alphabet.is_in_word(piece.text, at) {
    own == real or min(own.size, real.size) > longest
  }

  if alphabet.is_in_word(piece.text, at) { return }
  prove every i in 0..=at {
    alphabet.is_in_word(piece.text, i) == alphabet.is_in_word(whole, offset + i)
  }
}
