// What the proofs in lookup.stet need.

part of lookup

spec fn is_short(word: [u8]) -> Bool {
  word.size < row_size and every byte in word { byte != 0 }
}

// What the shuffles pick from a word for the group's position `k`.
spec fn Group.character(self, word: [u8], k: Int) -> u8 {
  if word.size > row_size or not (0 <= k < group_size) { return 0 }
  [low, high] = @indexes[word.size]
  (word.get(low[k]) else 0) | (word.get(half_size + high[k]) else 0)
}

spec fn Group.term(self, k: Int, character: u8) -> Int {
  if 0 <= k < group_size { @terms[k][character] } else { 0 }
}

spec fn Group.sum_for(self, word: [u8]) -> Int {
  opaque

  claim result >= 0

  range_list(0, @count).sum(k => @term(k, @character(word, k)))
}

spec fn sum_for(groups: [Group], word: [u8]) -> Int {
  word.size + groups.sum(group => group.sum_for(word))
}

// The groups add up to the table's sum.

spec fn index_for(offset: Int, size: Int) -> Int {
  if offset < 0 { size + offset } else { offset }
}

spec fn character_at(offset: Int, word: [u8]) -> u8? { word.get(index_for(offset, word.size)) }

spec fn term_at(offset: Int, weight: Int, numbers: Numbers, word: [u8]) -> Int {
  if character_at(offset, word) is some(character) { weight * numbers[character] } else { 0 }
}

spec fn total_weight(offset: Int, positions: [Position]) -> Int {
  positions.sum(position => if position.offset == offset { Int(position.weight) } else { 0 })
}

// What the positions with a lower offset add to a word's slot.
spec fn sum_before(offset: Int, positions: [Position], numbers: Numbers, word: [u8]) -> Int {
  claim result >= 0
  claim if offset <= -word.size { result == 0 }
  claim if offset >= word.size {
    result == positions.sum(position => hash.term(position, numbers, word))
  }

  positions.sum(position => if position.offset < offset {
    hash.term(position, numbers, word)
  } else {
    0
  })
}

proof fn one_more_offset(offset: Int, positions: [Position], numbers: Numbers, word: [u8]) {
  claim sum_before(offset + 1, positions, numbers, word)
    == sum_before(offset, positions, numbers, word)
      + term_at(offset, total_weight(offset, positions), numbers, word)

  if positions.size > 0 {
    one_more_offset(offset, positions[..positions.size - 1], numbers, word)
  }
}

// For words of the first `sizes` lengths, position `new` now picks the character at this offset.
spec fn has_new_position(
  before: Indexes,
  after: Indexes,
  new: Int,
  offset: Int,
  sizes: Int,
) -> Bool {
  every size in 0..=row_size {
    every half in 0..2 {
      every k in 0..half_size {
        index = index_for(offset, size)
        is_set = size < sizes and k == new and 0 <= index < size and index / half_size == half
        after[size][half][k] == if is_set { index % half_size } else { before[size][half][k] }
      }
    }
  }
}

proof fn one_more_position(before: Group, after: Group, offset: Int, word: [u8]) {
  require word.size < row_size and after.count == before.count + 1
  require has_new_position(before.indexes, after.indexes, before.count, offset, row_size)
  require every k in 0..before.count { after.terms[k] == before.terms[k] }
  claim after.sum_for(word)
    == before.sum_for(word) + after.terms[before.count][character_at(offset, word) else 0]

  prove every k in 0..before.count { after.character(word, k) == before.character(word, k) }
  prove after.character(word, before.count) == (character_at(offset, word) else 0)
}

// The passes work out that sum.

// The word at this place, or its first 32 bytes.
spec fn word_at(text: Window, start: Place) -> [u8] {
  text.bytes[start..start + separators_at(text, start).trailing_zeros()]
}

spec fn Group.has_picked(
  self,
  text: Window,
  starts: [Place],
  scratch: Scratch,
  count: Int,
) -> Bool {
  count <= starts.size <= max_words
    and (every i in 0..count { scratch.separators[i] == separators_at(text, starts[i]) })
    and (every i in 0..count {
      every k in 0..group_size {
        scratch.picked[group_size * i + k] == @character(word_at(text, starts[i]), k)
      }
    })
}

spec fn Group.picked_sum(self, scratch: Scratch, index: Int, count: Int) -> Int {
  range_list(0, count).sum(k => @term(k, scratch.picked.get(group_size * index + k) else 0))
}

// A position that the group doesn't have adds nothing, so a pass may take in a few of those.
proof fn picked_sum_is_the_sum(group: Group, scratch: Scratch, index: Int, word: [u8]) {
  require 0 <= index < max_words
  require every k in 0..group_size {
    scratch.picked[group_size * index + k] == group.character(word, k)
  }

  claim every count in group.count..=group_size {
    group.picked_sum(scratch, index, count) == group.sum_for(word)
  }
}

spec fn is_added_up(
  groups: [Group],
  beyond: Int,
  text: Window,
  start: Place,
  scratch: Scratch,
  index: Int,
) -> Bool {
  0 <= index < max_words
    and scratch.separators[index] == separators_at(text, start)
    and scratch.sums[index] == min(sum_for(groups, word_at(text, start)), beyond)
}

proof fn shown_word_is_read(text: Window, start: Place, keyword: Keyword) {
  require keyword.size < row_size and text.shows(start, keyword)
  claim separators_at(text, start).trailing_zeros() == keyword.size
  claim word_at(text, start) == keyword.bytes

  has_no_marker(keyword)
}
