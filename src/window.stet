// A few thousand bytes of a text, in the form that vector code works on: a bit for each byte says
// where the words are, and every byte between them is a newline.

import ./words { Alphabet, Piece }

part proofs/window

pub const block_size = 64

// A window is small, so that each pass over it finds it in the processor's nearest cache.
pub const max_blocks = 64
pub const max_size = max_blocks * block_size

// No keyword has a control character, so this is never part of a word.
pub const separator = u8('\n')

// An index into a window, or just beyond it.
pub type Place = u16 where it <= max_size

pub type BlockCount = Int where 0 <= it <= max_blocks
pub type Block = [u8; block_size]

// Bit k of mask b is about the byte at `b * block_size + k`.
pub type Masks = [u64; max_blocks + 1]

pub spec fn has_place(masks: [u64], place: Int) -> Bool {
  0 <= place < masks.size * block_size and has_bit(masks[place / block_size], place % block_size)
}

// No two bits are side by side, as no two words start side by side.
pub spec fn is_spaced(mask: u64) -> Bool { mask & (mask <<% 1) == 0 }

// 1 or 0 for each place. Vectors can test these, but not Bools.
pub type Flags = [u8; max_size + 1]

pub type Window {
  // One block more than the window's own, so that a word near the end can be read whole.
  pub readonly bytes: [u8; max_size + block_size] = [separator; max_size + block_size],
  pub readonly block_count: BlockCount = 0,
  pub readonly starts: Masks = [0; max_blocks + 1],   // the first byte of each word
  pub readonly follows: Masks = [0; max_blocks + 1],  // its other bytes, and the separator after it
}
  claim every byte in @bytes { byte != 0 }
  claim every mask in @starts { is_spaced(mask) }

pub fn Window.new() -> Window { Window {} }

// The window has the `size` bytes of the text from `at` on, split into words by the alphabet.
pub spec fn Window.holds(self, alphabet: Alphabet, text: [u8], at: Int, size: Int) -> Bool {
  size <= @block_count * block_size
    and (every place in 0..min(text.size - at + 1, size + block_size) {
      @bytes[place] == shown_byte(alphabet, text, at + place)
    })
    and (every place in 0..@block_count * block_size {
      has_place(@starts, place) == (place < size and alphabet.starts_word(text, at + place))
    })
    and (every place in 0..@block_count * block_size {
      has_place(@follows, place) == (place < size and alphabet.is_in_word(text, at + place - 1))
    })
}

pub spec fn shown_byte(alphabet: Alphabet, text: [u8], at: Int) -> u8 {
  if alphabet.is_in_word(text, at) { text[at] } else { separator }
}

// The window has this word and then a separator at this place, as far as a block's length goes.
pub spec fn Window.shows(self, place: Int, word: [u8]) -> Bool {
  0 <= place <= max_size and every k in 0..min(word.size + 1, block_size) {
    @bytes[place + k] == (word.get(k) else separator)
  }
}

pub spec fn size_at(piece: Piece, at: Int) -> Int { min(piece.end - at, max_size) }

// Loads as much of the piece as fits, from `at` on.
pub simd fn Window.load(edit self, alphabet: Alphabet, piece: Piece, at: Size) {
  require piece.start <= at < piece.end
  claim @holds(alphabet, piece.text, at, size_at(piece, at))
  claim never panics

  size = min(piece.end - at, max_size)
  block_count = size.ceil_div(block_size)
  text = piece.text[at..]
  whole_blocks = min(text.size / block_size, block_count + 1)
  var previous = u64(Int(at > 0 and alphabet.has(piece.text[at - 1])))
  var block: Block = [separator; block_size]
  for index in 0..whole_blocks {
    invariant @has_blocks(alphabet, piece.text, at, index)
    invariant previous == Int(alphabet.is_in_word(piece.text, at + index * block_size - 1))

    for k in 0..block_size { block[k] = text[index * block_size + k] }
    previous = @load_block(index, block, alphabet.matches(block), previous)
  }

  if whole_blocks <= block_count {
    var last: Block = [separator; block_size]
    rest = text[whole_blocks * block_size..]
    last[..rest.size].copy_from(rest)
    _ = @load_block(whole_blocks, last, alphabet.matches(last), previous)
  }

  own = u64.max_value() >> (block_count * block_size - size)
  @starts[block_count - 1] &= own
  @follows[block_count - 1] &= own
  @block_count = block_count
}

// `previous` is 1 if the block before ended in a word, and the result says the same of this one.
inline fn Window.load_block(
  edit self,
  index: BlockCount,
  block: Block,
  matches: Block,
  previous: u64,
) -> u64 {
  spec first = index * block_size
  proved require previous <= 1
  proved require every k in 0..block_size { matches[k] == 0 or block[k] != 0 }
  claim result == Int(matches[block_size - 1] != 0)
  claim every place, byte in @bytes {
    k = place - first
    byte
      == if not (0 <= k < block_size) {
        (old @bytes)[place]
      } else if matches[k] != 0 {
        block[k]
      } else {
        separator
      }
  }

  claim every place in 0..max_size + block_size {
    k = place - first
    has_place(@follows, place)
      == if not (0 <= k < block_size) {
        has_place(old @follows, place)
      } else if k == 0 {
        previous == 1
      } else {
        matches[k - 1] != 0
      }
  }

  claim every place in 0..max_size + block_size {
    k = place - first
    has_place(@starts, place)
      == if 0 <= k < block_size {
        matches[k] != 0 and not has_place(@follows, place)
      } else {
        has_place(old @starts, place)
      }
  }

  var in_word = u64(0)
  for k in 0..block_size {
    invariant every j in 0..block_size { has_bit(in_word, j) == (j < k and matches[j] != 0) }

    in_word |= if matches[k] != 0 { u64(1) << k } else { 0 }
  }

  for k in 0..block_size {
    @bytes[index * block_size + k] = if matches[k] != 0 { block[k] } else { separator }
  }

  follows = (in_word <<% 1) | previous
  @follows[index] = follows
  @starts[index] = in_word & ~follows
  in_word >> (block_size - 1)
}

pub inline fn Window.bytes_at<size>(self, start: Int) -> [u8; size] {
  proved require 0 <= start <= @bytes.size - size
  claim every k, byte in result { byte == @bytes[start + k] }

  var bytes = [u8(0); size]
  for k in 0..size { bytes[k] = @bytes[start + k] }
  bytes
}

pub fn Window.word_count(self) -> Int { count_bits(@starts[..@block_count]) }

pub proof fn counts_its_words(loaded: Window, alphabet: Alphabet, piece: Piece, at: Size) {
  require at < piece.end and loaded.holds(alphabet, piece.text, at, size_at(piece, at))
  claim loaded.word_count() == alphabet.word_count(piece.text, at, at + size_at(piece, at))

  bits_are_places(loaded.starts, loaded.block_count)
  starts_are_words(loaded, alphabet, piece, at, loaded.block_count * block_size)
}

simd fn count_bits(masks: [u64]) -> Int { masks.sum(mask => mask.count_ones()) }

// There's a separator after each word.
pub const max_words = max_size / 2

// Where some of a window's words start.
pub type Places {
  items: [Place; max_words + block_size] = [0; max_words + block_size],
  size: Int where 0 <= it <= max_words = 0,
}

pub fn Places.new() -> Places { Places {} }

pub inline fn Places.all(self) -> [Place] {
  claim result.size <= max_words

  @items[..@size]
}

pub spec fn Places.is_ascending(self) -> Bool { is_ascending(@all()) }

spec fn is_ascending(places: [Place]) -> Bool {
  every j in 0..places.size {
    every i in 0..j { places[i] < places[j] }
  }
}

// These are the places of just the bits that are set, in order.
spec fn are_places_in(places: [Place], masks: [u64], block_count: Int) -> Bool {
  is_ascending(places)
    and (every place in places { place < block_count * block_size and has_place(masks, place) })
    and (every set in 0..block_count * block_size {
      if has_place(masks, set) {
        any place in places { place == set }
      }
    })
}

// Lists the set bits of the masks.
pub fn Places.list(edit self, masks: [u64]) {
  proved require masks.size <= max_blocks and every mask in masks { is_spaced(mask) }
  claim are_places_in(@all(), masks, masks.size)
  claim never panics

  match 2 * count_bits(masks) / max(masks.size, 1) {
    0..=2 => @list_by<3>(masks)
    3..=5 => @list_by<5>(masks)
    6..=9 => @list_by<8>(masks)
    else => @list_by<10>(masks)
  }
}

// A loop over each mask's bits would mispredict its last branch. So this always writes as many
// places as a mask usually has, and the next mask's overwrite those that weren't real.
simd fn Places.list_by<usual>(edit self, masks: [u64]) {
  require masks.size <= max_blocks
  proved require every mask in masks { is_spaced(mask) }
  claim are_places_in(@all(), masks, masks.size)
  claim never panics

  var size = 0
  for index, bits in masks {
    // At most every other byte starts a word, so there's always room for one more block.
    invariant 0 <= size <= index * (block_size / 2)

    spec before = @items[..size]
    list_block<usual>(index, bits, edit @items[size..size + block_size])
    size += bits.count_ones()
    proof one_more_block(before, @items[..size], masks, index)
  }

  @size = size
}

inline fn list_block<usual>(block: Int, bits: u64, edit places: [Place]) {
  proved require 0 <= block < max_blocks and places.size == block_size
  proved require bits.count_ones() <= block_size / 2
  claim every i, bit in set_bits(bits) { places[i] == block * block_size + bit }
  claim never panics

  var mask = bits
  for k in 0..usual {
    invariant has_taken(k, block, bits, mask, places)

    places[k] = take_place(block, edit mask)
  }

  var done = usual
  while mask != 0 {
    invariant has_taken(done, block, bits, mask, places)

    prove done < block_size / 2
    for k in 0..4 {
      invariant has_taken(done + k, block, bits, mask, places)

      places[done + k] = take_place(block, edit mask)
    }

    done += 4
  }
}

inline fn take_place(block: Int, edit mask: u64) -> Place {
  spec bits = set_bits(old mask)
  claim if bits.size == 0 {
    mask == 0
  } else {
    result == block * block_size + bits[0] and set_bits(mask) == bits[1..]
  }

  place = block * block_size + mask.trailing_zeros()
  mask &= mask -% 1
  Place(place)
}
