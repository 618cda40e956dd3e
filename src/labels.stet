// Makes a line for each of a text's words, which has its label, the word and any token.
//
// There are two ways to do that, for tables with and without tokens. Each adds a piece's share of
// the lines, so a line that the piece ends in is finished by the next.

import ./classify { Classifier, Workspace }
import ./keywords { Keyword }
import ./lines { Lines }
import ./lookup { Match }
import ./window { Flags, Window }
import ./words { Piece }

part proofs/labels

// Without tokens, the lines are made from patterns, a window at a time.
pub fn add_without_tokens(
  classifier: Classifier,
  piece: Piece,
  edit space: Workspace,
  edit output: Lines,
) {
  proved require classifier.tokens is none
  claim output.bytes()
    == old output.bytes() + lines_for(classifier, piece.text, piece.start, piece.end)

  var at = piece.start
  while at < piece.end {
    var is_keyword: Flags = [0; window.max_size + 1]
    classifier.prepare(piece, at, edit space)
    flag_keywords(classifier, piece, at, space, edit is_keyword)
    proof window_is_well_formed(classifier, piece, at, space.window, is_keyword)
    output.add(space.window, is_keyword)
    proof parts_are_lines(
      classifier,
      piece,
      at,
      space.window,
      is_keyword,
      space.window.block_count * window.block_size,
    )
    at += min(piece.end - at, window.max_size)
  }
}

simd fn flag_keywords(
  classifier: Classifier,
  piece: Piece,
  at: Size,
  space: Workspace,
  edit is_keyword: Flags,
) {
  proved require classifier.has_prepared(piece, at, space)
    and every flag in is_keyword { flag == 0 }
  claim has_flagged(classifier, piece, at, is_keyword)

  for index, start in space.candidates.all() {
    invariant every place, flag in is_keyword {
      (flag != 0)
        == (classifier.starts_keyword(piece.text, at + place)
          and any i in 0..index { space.candidates.all()[i] == place })
    }

    is_keyword[start] = u8(Int(classifier.find(piece, at, space, index).is_found))
  }
}

// A token can be of any length, so these lines are made a word at a time, and can be any size. It
// stops after a line once the output has `full_size` bytes, and returns how far it got.
pub fn add_with_tokens(
  classifier: Classifier,
  piece: Piece,
  full_size: Size,
  edit output: Lines,
) -> Size {
  require classifier.tokens is not none
  claim result == piece.end or piece.start < result < piece.end
  claim output.bytes()
    == old output.bytes() + lines_for(classifier, piece.text, piece.start, result)

  // It goes no more than one line beyond that size.
  spec line_size = "keyword\t\t\n".size + piece.end - piece.start
  claim every longest: Size {
    if classifier.tokens is some(all) and every token in all { token.size <= longest } {
      output.bytes().size <= max(old output.bytes().size, full_size) + line_size + longest
    }
  }

  by_number = classifier.tokens else panic("the table has tokens")
  (alphabet, text) = (classifier.alphabet, piece.text)
  var at = piece.start, start = alphabet.word_start(text, at)
  while at < piece.end {
    invariant piece.start <= at <= piece.end + 1
    invariant at > piece.end or start == alphabet.start_of(text, at)
    invariant output.bytes()
      == old output.bytes() + lines_for(classifier, text, piece.start, min(at, piece.end))
    invariant output.bytes().size <= max(old output.bytes().size, full_size)

    end = alphabet.word_end(text, at)
    if start < end {
      found = classifier.lookup.find(text[start..end])
      proof line_of_match(classifier, text, start, end, found)
      proof lines_in_word(classifier, text, piece.start, start, at, min(end, piece.end))
      if start == at {
        output.extend(if found.is_found { "keyword\t" } else { "other\t" })
      }

      output.extend(text[at..min(end, piece.end)])
      if end >= piece.end { return piece.end }
      if found.is_found {
        output.extend("\t")
        output.extend(by_number[found.number])
      }

      output.extend("\n")
      if output.bytes().size >= full_size { return end + 1 }
    }

    at = end + 1
    start = at
  }

  piece.end
}

// What follows a word in its line.
spec fn ending(classifier: Classifier, word: [u8]) -> [u8] {
  if classifier.lookup.keywords().find_where(keyword => keyword.bytes == word) is some(number)
      and classifier.reserved.token_of(classifier.lookup.keywords()[number]) is some(token) {
    ['\t'] + token.bytes + ['\n']
  } else {
    ['\n']
  }
}

// What a byte of a text adds to the lines. So a word's line is its label, the word and its ending.
spec fn line_part(classifier: Classifier, text: [u8], at: Int) -> [u8] {
  if classifier.alphabet.starts_word(text, at) {
    label = if classifier.is_keyword(classifier.alphabet.word_at(text, at)) {
      "keyword\t"
    } else {
      "other\t"
    }

    label.bytes + [text[at]]
  } else if classifier.alphabet.is_in_word(text, at) {
    [text[at]]
  } else if classifier.alphabet.is_in_word(text, at - 1) {
    ending(classifier, classifier.alphabet.word_at(text, classifier.alphabet.start_of(text, at)))
  } else {
    []
  }
}

pub spec fn lines_for(classifier: Classifier, text: [u8], from: Int, to: Int) -> [u8] {
  decreases to - from

  if to <= from {
    []
  } else {
    lines_for(classifier, text, from, to - 1) + line_part(classifier, text, to - 1)
  }
}

spec fn has_flagged(classifier: Classifier, piece: Piece, at: Int, is_keyword: Flags) -> Bool {
  every place, flag in is_keyword {
    (flag != 0)
      == (place < window.size_at(piece, at) and classifier.starts_keyword(piece.text, at + place))
  }
}
