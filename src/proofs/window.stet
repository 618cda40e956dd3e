// What the proofs in window.stet need.

part of window

// The first `count` blocks have been loaded.
spec fn Window.has_blocks(self, alphabet: Alphabet, text: [u8], at: Int, count: Int) -> Bool {
  count <= max_blocks + 1
    and (every place in 0..count * block_size {
      @bytes[place] == shown_byte(alphabet, text, at + place)
    })
    and (every place in 0..count * block_size {
      has_place(@starts, place) == alphabet.starts_word(text, at + place)
    })
    and (every place in 0..count * block_size {
      has_place(@follows, place) == alphabet.is_in_word(text, at + place - 1)
    })
}

// The indexes of a mask's set bits, from the lowest.
spec fn set_bits(mask: u64) -> [Int] {
  decreases mask
  claim result.size == mask.count_ones()
  claim (result.size == 0) == (mask == 0)
  claim every bit in result { has_bit(mask, bit) }
  claim every bit in 0..64 {
    if has_bit(mask, bit) { result.has(bit) }
  }

  claim every j in 0..result.size {
    every i in 0..j { result[i] < result[j] }
  }

  if mask == 0 { return [] }
  proof clearing_the_lowest_bit(mask)
  [mask.trailing_zeros()] + set_bits(mask & (mask -% 1))
}

proof fn clearing_the_lowest_bit(mask: u64) {
  require mask != 0

  spec rest = mask & (mask -% 1)
  claim rest < mask
  claim rest.count_ones() == mask.count_ones() - 1
  claim has_bit(mask, mask.trailing_zeros())
  claim every bit in 0..64 {
    if has_bit(mask, bit) { bit >= mask.trailing_zeros() }
  }

  claim every bit in 0..64 {
    has_bit(rest, bit) == (has_bit(mask, bit) and bit != mask.trailing_zeros())
  }
}

// The first `count` of the bits, if there are that many, have gone from the mask to the places.
spec fn has_taken(count: Int, block: Int, bits: u64, mask: u64, places: [Place]) -> Bool {
  all = set_bits(bits)
  taken = min(count, all.size)
  0 <= taken <= places.size
    and set_bits(mask) == all[taken..]
    and every i in 0..taken { places[i] == block * block_size + all[i] }
}

proof fn one_more_block(before: [Place], after: [Place], masks: [u64], block: Int) {
  require 0 <= block < masks.size and are_places_in(before, masks, block)
  require after.size == before.size + set_bits(masks[block]).size
  require every i, place in before { after[i] == place }
  require every i, bit in set_bits(masks[block]) {
    after[before.size + i] == block * block_size + bit
  }

  claim are_places_in(after, masks, block + 1)
}

// To count the indexes that pass a test, it's enough to go through a list that has each of them
// once.
pub proof fn count_by_list(places: [Int], from: Int, size: Int, passes: fn(Int) -> Bool) {
  require size >= 0 and every place in places { 0 <= place < size }
  require every j in 0..places.size {
    every i in 0..j { places[i] < places[j] }
  }

  require every passing in 0..size {
    if passes(from + passing) {
      any place in places { place == passing }
    }
  }

  decreases size
  claim places.count(place => passes(from + place)) == range_list(from, from + size).count(passes)

  if size == 0 { return }
  if places.last() == size - 1 {
    count_by_list(places[..places.size - 1], from, size - 1, passes)
  } else {
    count_by_list(places, from, size - 1, passes)
  }
}

proof fn bits_are_places(masks: [u64], count: Int) {
  require 0 <= count <= masks.size
  claim masks[..count].sum(mask => mask.count_ones())
    == range_list(0, count * block_size).count(place => has_place(masks, place))

  if count == 0 { return }
  first = (count - 1) * block_size
  bits_are_places(masks, count - 1)
  count_by_list(set_bits(masks[count - 1]), first, block_size, place => has_place(masks, place))
  range_list_join(0, first, count * block_size)
}

proof fn starts_are_words(loaded: Window, alphabet: Alphabet, piece: Piece, at: Size, count: Int) {
  require at < piece.end and loaded.holds(alphabet, piece.text, at, size_at(piece, at))
  require 0 <= count <= loaded.block_count * block_size
  claim range_list(0, count).count(place => has_place(loaded.starts, place))
    == alphabet.word_count(piece.text, at, at + min(count, size_at(piece, at)))

  if count > 0 { starts_are_words(loaded, alphabet, piece, at, count - 1) }
}
