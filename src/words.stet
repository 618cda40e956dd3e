// Says what a word is, and cuts a text into pieces as it arrives.
//
// A word is a longest run of letters, digits, underscores and bytes that aren't ASCII, and of any
// other character that's in a keyword. So if "font-size" is a keyword, "font-sizes" is one word.

import masks
import ./keywords { Keyword, has_no_marker }

part proofs/words

// The characters that a word can have.
pub type Alphabet {
  // Bit h of `ascii[l]` is set if the character 16 * h + l can be in a word. In that form, a vector
  // shuffle looks up many characters at once.
  ascii: [u8; 16],
}
  claim not is_listed(@ascii, 0) and not is_listed(@ascii, '\n')

spec fn is_listed(ascii: [u8; 16], character: u8) -> Bool {
  character < 128 and (ascii[character & 15] >> (character >> 4)) & 1 == 1
}

pub spec fn Alphabet.is_for(self, keywords: [Keyword]) -> Bool {
  every character: u8 {
    @has(character)
      == (character is 'a'..='z' | 'A'..='Z' | '0'..='9' | '_' | 128..=255
        or any keyword in keywords { keyword.bytes.has(character) })
  }
}

pub fn Alphabet.new(keywords: [Keyword]) -> Alphabet {
  claim result.is_for(keywords)

  var ascii = [u8(0); 16]
  usual = List.filled_by(128, i => u8(i)).filter(c => c.is_letter() or c.is_digit() or c == '_')
  add_characters(edit ascii, usual)
  prove every c: u8 {
    usual.has(c) == (c is 'a'..='z' | 'A'..='Z' | '0'..='9' | '_')
  }

  for keyword in keywords {
    proof has_no_marker(keyword)
    add_characters(edit ascii, keyword)
  }

  Alphabet { ascii }
}

fn add_characters(edit ascii: [u8; 16], characters: [u8]) {
  claim every c: u8 {
    is_listed(ascii, c) == (is_listed(old ascii, c) or (c < 128 and characters.has(c)))
  }

  for character in characters {
    if character < 128 { ascii[character & 15] |= u8(1) << (character >> 4) }
  }
}

pub fn Alphabet.has(self, character: u8) -> Bool {
  character >= 128 or (@ascii[character & 15] >> (character >> 4)) & 1 == 1
}

// Returns 0 in place of each byte that can't be in a word, and something else for the others.
pub inline fn Alphabet.matches(self, block: [u8; 64]) -> [u8; 64] {
  claim every k in 0..64 { (result[k] != 0) == @has(block[k]) }

  row_bit: [u8; 16] = [1, 2, 4, 8, 16, 32, 64, 128, 0, 0, 0, 0, 0, 0, 0, 0]
  var matches = [u8(0); 64]
  for k in 0..64 {
    matches[k] = (@ascii[block[k] & 15] & row_bit[block[k] >> 4]) | (block[k] & 128)
  }

  matches
}

// The text is taken to have no words before its start or after its end.
pub spec fn Alphabet.is_in_word(self, text: [u8], at: Int) -> Bool {
  0 <= at < text.size and @has(text[at])
}

pub spec fn Alphabet.starts_word(self, text: [u8], at: Int) -> Bool {
  @is_in_word(text, at) and not @is_in_word(text, at - 1)
}

// How many words start in this part of the text.
pub spec fn Alphabet.word_count(self, text: [u8], from: Int, to: Int) -> Int {
  range_list(from, to).count(at => @starts_word(text, at))
}

// The rest of the word that's at this index.
pub spec fn Alphabet.word_at(self, text: [u8], at: Int) -> [u8] {
  opaque

  claim every k, byte in result { @is_in_word(text, at + k) and byte == text[at + k] }
  claim not @is_in_word(text, at + result.size)

  if not @is_in_word(text, at) { return [] }
  rest = text[at..]
  rest[..rest.find_where(byte => not @has(byte)) else rest.size]
}

// The size of the word that the text starts with. It passes over a long one a block at a time.
pub simd fn Alphabet.word_size(self, text: [u8]) -> Size {
  claim result <= text.size and not @is_in_word(text, result)
  claim every at in 0..result { @is_in_word(text, at) }

  var size: Size = 0, block = [u8(0); 64]
  while text.size - size >= 64 {
    for k in 0..64 { block[k] = text[size + k] }
    matches = @matches(block)
    if masks.bitmask_x64(k => matches[k] == 0) != 0 { break }
    size += 64
  }

  size + (text[size..].find_where(byte => not @has(byte)) else text.size - size)
}

// Where the word starts that goes on up to this index, or the index itself if none does.
pub fn Alphabet.word_start(self, text: [u8], at: Size) -> Size {
  require at <= text.size
  claim result == @start_of(text, at)

  (text[..at].find_last_where(byte => not @has(byte)) else -1) + 1
}

// Where the word ends that goes on from this index. For a short word, it's quicker than
// `word_size`.
pub inline fn Alphabet.word_end(self, text: [u8], at: Size) -> Size {
  claim at <= result <= max(at, text.size) and not @is_in_word(text, result)
  claim every i in at..result { @is_in_word(text, i) }

  var end = at
  while end < text.size and @has(text[end]) { end += 1 }
  end
}

pub spec fn Alphabet.start_of(self, text: [u8], at: Int) -> Int {
  decreases at
  claim min(at, 0) <= result <= at and not @is_in_word(text, result - 1)
  claim every i in result..at { @is_in_word(text, i) }

  if @is_in_word(text, at - 1) { @start_of(text, at - 1) } else { at }
}

// A part of a text that can be classified by itself: the bytes from `start` to `end`. Around them
// it has the rest of their first word and of their last, or enough of each to be longer than any
// keyword. The last piece of a text ends with an extra newline.
pub data Piece { text: [u8], start: Size, end: Size } where start <= end <= text.size

// The piece's text is the whole text's from `offset` on, up to `overlap` bytes beyond its end.
pub spec fn Piece.is_cut_from(self, whole: [u8], offset: Int, overlap: Int) -> Bool {
  (offset == 0 or @start > 0)
    and every at in 0..min(@text.size, @end + overlap) { whole.get(offset + at) == @text[at] }
}

// Each word that starts in the piece ends in its text, or is already too long to be a keyword.
pub spec fn Piece.has_enough(self, alphabet: Alphabet, longest: Int) -> Bool {
  every at in @start..@end {
    size = alphabet.word_at(@text, at).size
    if alphabet.starts_word(@text, at) { at + size < @text.size or size > longest }
  }
}

// The piece starts between words, or in one that's already too long to be a keyword.
pub spec fn Piece.has_enough_before(self, alphabet: Alphabet, longest: Int) -> Bool {
  @start > longest or not alphabet.is_in_word(@text, @start - 1)
}

// The piece ends with a whole line, or with more of a word than any keyword has.
pub spec fn Piece.splits_no_keyword(self, alphabet: Alphabet, longest: Int) -> Bool {
  not alphabet.is_in_word(@text, @end - 1)
    or every at in @end - longest - 1..@end { alphabet.is_in_word(@text, at) }
}

pub data OwnedPiece { text: List<u8> = [], start: Size = 0, end: Size = 0 }

pub fn OwnedPiece.borrow(self) -> Piece { Piece { text: @text, start: @start, end: @end } }

// Cuts a text into pieces as it arrives.
pub type Cutter {
  alphabet: Alphabet,
  longest: Size,

  // The last `passed` bytes that were passed on, and then the bytes that haven't been.
  held: List<u8> = ['\n'],
  passed: Size = 1,
}
  // It never holds back more of a text than the longest keyword.
  claim 1 <= @passed <= @held.size <= 1 + @longest

  // What was passed on is a byte between words, or too much of a word for a keyword.
  claim if @alphabet.is_in_word(@held, 0) {
    @passed > @longest and every byte in @held { @alphabet.has(byte) }
  } else {
    @passed == 1
  }

pub spec fn Cutter.is_for(self, alphabet: Alphabet, longest_keyword: Size) -> Bool {
  @alphabet == alphabet and @longest == longest_keyword
}

pub fn Cutter.new(alphabet: Alphabet, longest_keyword: Size) -> Cutter {
  claim result.is_for(alphabet, longest_keyword) and result.held == ['\n']

  Cutter { alphabet, longest: longest_keyword }
}

// Returns all that has arrived, apart from an unfinished word that may yet be a keyword.
pub fn Cutter.feed(edit self, arrived: [u8]) -> OwnedPiece {
  // No byte is lost, or passed on twice.
  claim result.text == old @held + arrived
  claim old @passed == result.start <= result.end <= result.text.size
  claim @passed <= result.end and @held == result.text[result.end - @passed..]
  claim result.borrow().has_enough(@alphabet, @longest)
  claim result.borrow().has_enough_before(@alphabet, @longest)
  claim result.borrow().splits_no_keyword(@alphabet, @longest)
  claim @is_for(old @alphabet, old @longest)

  text = concat([@held[..], arrived])
  tail = text.last_items(@longest + 1)
  gap = tail.find_last_where(byte => not @alphabet.has(byte))
  start = @passed
  @held = tail[(gap else 0)..]
  @passed = if gap is none { tail.size } else { 1 }
  end = text.size - @held.size + @passed
  OwnedPiece { text, start, end }
}

pub fn Cutter.finish(edit self) -> OwnedPiece {
  claim result.text == old @held + ['\n']
  claim result.start == old @passed and result.end == result.text.size
  claim result.borrow().has_enough(@alphabet, @longest)
  claim result.borrow().has_enough_before(@alphabet, @longest)
  claim @is_for(old @alphabet, old @longest)

  @feed("\n")
}

test "a piece starts with the byte before its first word, or with too much of that for a keyword" {
  var cutter = Cutter.new(Alphabet.new([]), 2)
  pieces = ["a i", "f xx", "i", "f", " if", ""].map(arrived => cutter.feed(arrived)).list()
  shown = (pieces + [cutter.finish()]).map(piece => {
    text = piece.text.utf8_lossy()
    "{text[..piece.start]}[{text[piece.start..piece.end]}]{text[piece.end..]}"
  })

  expect shown == ["\n[a ]i", " [if ]xx", " [xxi]", "xxi[f]", "xif[ ]if", " []if", " [if\n]"]
}

test "a word's size is found wherever in a block it ends" {
  (size, after) = (each(0, 1, 63, 64, 65, 128, 200), each("", " ", " " + "x".repeat(70)))
  expect Alphabet.new([]).word_size("x".repeat(size) + after) == size
}
