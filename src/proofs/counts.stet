// Why it doesn't matter to the counts where a text is cut.

part of counts

// Wherever a text is cut, a piece has the counts of that part of the whole text.
pub proof fn cutting_changes_no_count(
  classifier: Classifier,
  piece: Piece,
  whole: [u8],
  offset: Size,
) {
  spec longest = classifier.longest_keyword()
  spec from = offset + piece.start
  spec to = offset + piece.end

  require piece.is_cut_from(whole, offset, longest + 1)
  require piece.text.last() == '\n' or piece.has_enough(classifier.alphabet, longest)

  claim classifier.alphabet.word_count(piece.text, piece.start, piece.end)
    == classifier.alphabet.word_count(whole, from, to)
  claim every number: Int {
    occurrences(classifier, piece.text, piece.start, piece.end, number)
      == occurrences(classifier, whole, from, to, number)
  }

  agrees_up_to(piece.end, classifier, piece, whole, offset)
}

proof fn agrees_up_to(end: Int, classifier: Classifier, piece: Piece, whole: [u8], offset: Size) {
  spec longest = classifier.longest_keyword()
  spec from = offset + piece.start

  require piece.start <= end <= piece.end
  require piece.is_cut_from(whole, offset, longest + 1)
    and piece.has_enough(classifier.alphabet, longest)

  claim classifier.alphabet.word_count(piece.text, piece.start, end)
    == classifier.alphabet.word_count(whole, from, offset + end)
  claim every number: Int {
    occurrences(classifier, piece.text, piece.start, end, number)
      == occurrences(classifier, whole, from, offset + end, number)
  }

  if end == piece.start { return }
  agrees_up_to(end - 1, classifier, piece, whole, offset)
  words.has_the_same_word(classifier.alphabet, longest, piece, whole, offset, end - 1)
  prove every number: Int {
    starts_number(classifier, piece.text, end - 1, number)
      == starts_number(classifier, whole, offset + end - 1, number)
  }
}
