// Splits a text into words as it arrives.
//
// A word is a longest run of letters, digits, underscores and bytes that aren't ASCII, and of any
// other character that's in a keyword. So if "font-size" is a keyword, "font-sizes" is one word.

import ./keywords { Keyword }

const block_size = 64

// The characters that a word can have.
pub type Alphabet {
  // Bit h of `ascii[l]` is set if the character 16 * h + l can be in a word. In that form, a vector
  // shuffle looks up many characters at once.
  ascii: [u8; 16],
}

pub fn Alphabet.new(keywords: [Keyword]) -> Alphabet {
  var ascii = [u8(0); 16]
  usual = List.filled_by(128, i => u8(i)).filter(c => c.is_letter() or c.is_digit() or c == '_')
  add_characters(edit ascii, usual)
  for keyword in keywords { add_characters(edit ascii, keyword) }
  Alphabet { ascii }
}

fn add_characters(edit ascii: [u8; 16], characters: [u8]) {
  for character in characters {
    if character < 128 { ascii[character & 15] |= u8(1) << (character >> 4) }
  }
}

pub fn Alphabet.has(self, character: u8) -> Bool {
  character >= 128 or (@ascii[character & 15] >> (character >> 4)) & 1 == 1
}

// Returns 0 in place of each byte that can't be in a word, and something else for the others.
pub inline fn Alphabet.matches(self, block: [u8; 64]) -> [u8; 64] {
  row_bit: [u8; 16] = [1, 2, 4, 8, 16, 32, 64, 128, 0, 0, 0, 0, 0, 0, 0, 0]
  var matches = [u8(0); 64]
  for k in 0..64 {
    matches[k] = (@ascii[block[k] & 15] & row_bit[block[k] >> 4]) | (block[k] & 128)
  }

  matches
}

// A part of a text that can be classified by itself: the bytes from `start` to `end`. Around them
// it has the byte before, if there is one, and the rest of their last word, or enough of that to be
// longer than any keyword. The last piece of a text ends with an extra newline.
pub data Piece { text: [u8], start: Size, end: Size } where start <= end <= text.size

// Cuts a text into pieces as it arrives.
pub type Cutter {
  alphabet: Alphabet,
  longest: Size,

  // The last byte that was passed on, and then the bytes that haven't been.
  held: List<u8> = ['\n'],
}

pub fn Cutter.new(alphabet: Alphabet, longest_keyword: Size) -> Cutter {
  Cutter { alphabet, longest: longest_keyword }
}

// Passes on all that has arrived, apart from an unfinished word that may yet be a keyword.
pub fn Cutter.feed<E>(edit self, arrived: [u8], handle: fn(Piece) fails E) {
  @held.extend(arrived)
  tail = @held[1..].last_items(@longest + 1)
  unfinished = tail.size - 1 - (tail.find_last_where(byte => not @alphabet.has(byte)) else -1)
  end = if unfinished > @longest { @held.size } else { @held.size - unfinished }
  handle(Piece { text: @held, start: 1, end })
  @held.remove_range(0, end - 1)
}

pub fn Cutter.finish<E>(edit self, handle: fn(Piece) fails E) { @feed("\n", handle) }

pub type Splitter {
  alphabet: Alphabet,
  unfinished: List<u8> = [],  // the word that the last piece ended in
  edges: List<Size> = [],     // scratch space
}

pub fn Splitter.new(keywords: [Keyword]) -> Splitter {
  Splitter { alphabet: Alphabet.new(keywords) }
}

// Visits each word that ends in this piece of the text.
pub inline fn Splitter.feed(edit self, piece: [u8], visit: fn([u8])) {
  find_edges(piece, @alphabet, not @unfinished.is_empty(), edit @edges)
  var next = 0
  if not @unfinished.is_empty() {
    @unfinished.extend(piece[..@edges.first() else piece.size])
    if @edges.is_empty() { return }
    @finish(visit)
    next = 1
  }

  while next + 1 < @edges.size {
    visit(piece[@edges[next]..@edges[next + 1]])
    next += 2
  }

  if @edges.get(next) is some(start) { @unfinished.extend(piece[start..]) }
}

// Visits the word that the text ended in, if there is one.
pub inline fn Splitter.finish(edit self, visit: fn([u8])) {
  if not @unfinished.is_empty() { visit(@unfinished) }
  @unfinished.clear()
}

// Lists each index at which a word starts or has just ended. It works on a bit for each byte, since
// a loop over the bytes would mispredict a branch at nearly every edge.
simd fn find_edges(text: [u8], alphabet: Alphabet, starts_in_word: Bool, edit edges: List<Size>) {
  edges.clear()
  var previous = u64(Int(starts_in_word)), block = [u8(0); block_size]
  for start in 0..text.size by block_size {
    size = min(block_size, text.size - start)
    if size == block_size {
      block.copy_from(text[start..start + block_size])
    } else {
      block[..size].copy_from(text[start..])
    }

    in_word = word_bits(alphabet.matches(block))
    var changes =
      (in_word ^ ((in_word <<% 1) | previous)) & (u64.max_value() >> (block_size - size))
    previous = in_word >> (block_size - 1)
    while changes != 0 {
      edges.push(start + changes.trailing_zeros())
      changes &= changes - 1
    }
  }
}

inline fn word_bits(matches: [u8; block_size]) -> u64 {
  var bits = u64(0)
  for k in 0..block_size {
    bits |= if matches[k] != 0 { u64(1) << k } else { 0 }
  }

  bits
}
