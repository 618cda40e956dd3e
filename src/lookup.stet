// Looks up many words of a window at once. It finds what `Table.find` would, by the same sum and
// one comparison, but in passes that have no branch that depends on a word.

import ./hash { Hash, Numbers, Position }
import ./keywords { Keyword, has_no_marker }
import ./rows { Rows, first_separator, row_size, separators_at }
import ./table { Table }
import ./window { Place, Places, Window, max_words, separator }

part proofs/lookup

// A word's characters at this many positions are picked out at once, by a shuffle of each half of
// its row.
const group_size = 8
const half_size = row_size / 2
type Half = [u8; half_size]
type Indexes = [[Half; 2]; row_size + 1]

// In a shuffle, this index picks a 0, which is never a word's character.
const nothing = u8(128)

type Group {
  count: Int where 0 <= it <= group_size,

  // For each length and each half of a row, the index of each position that's in that half.
  indexes: Indexes = [[[nothing; half_size]; 2]; row_size + 1],

  // For each position, what each character adds to the sum.
  terms: [[Size; 256]; group_size] = [[0; 256]; group_size],
}
  // Nothing is picked from beyond a word's end, or for a position that the group doesn't have.
  claim every size in 0..=row_size {
    every half in 0..2 {
      every k, index in @indexes[size][half] {
        index == nothing or (k < @count and index < half_size and half * half_size + index < size)
      }
    }
  }
  claim every terms in @terms { terms[0] == 0 }

// A table, laid out for these passes. A keyword's *number* is its index in `keywords`.
pub type Lookup {
  rows: Rows,
  pub readonly longest: Size,
  function: Hash,
  groups: List<Group>,

  // Each slot's keyword's number, and one more entry that stands for all the sums beyond the table.
  // Where there's no keyword, it's the number of the last row.
  numbers: List<u32>,
} where numbers.size > 0
  claim @groups.size > 0
  claim every number in @numbers { number <= @keywords().size }
  claim every keyword in @keywords() { keyword.size <= @longest }
  claim every number, keyword in @keywords() {
    slot = @function.slot_of(keyword)
    slot < @numbers.size and @numbers[slot] == number
  }
  claim every number, keyword in @keywords() {
    if keyword.size < row_size {
      @numbers.get(sum_for(@groups, keyword)) is some(found) and found == number
    }
  }

// The groups give every short word the table's own sum, if that's a slot, and otherwise no slot.
spec fn has_same_sums(groups: [Group], function: Hash, slot_count: Int) -> Bool {
  every word: List<u8> {
    if is_short(word) {
      min(sum_for(groups, word), slot_count) == min(function.slot_of(word), slot_count)
    }
  }
}

// It has the table's keywords, each once, and knows the number of the one in each slot.
pub spec fn Lookup.is_for(self, source: Table) -> Bool {
  source.holds_exactly(@keywords())
    and (every j in 0..@keywords().size {
      every i in 0..j { @keywords()[i] != @keywords()[j] }
    })
    and @numbers.size == source.slots.size + 1
    and (every slot, held in source.slots { @keywords().get(@numbers[slot]) == held })
}

pub fn Lookup.new(source: Table) -> Lookup {
  claim result.is_for(source)
  claim has_same_sums(result.groups, source.hash, source.slots.size)

  (keywords, numbers) = number_keywords(source)
  longest = keywords.map(keyword => keyword.size).max() else 0
  groups = groups_for(source.hash, source.slots.size)
  prove every keyword in keywords {
    if keyword.size < row_size {
      is_short(keyword) and sum_for(groups, keyword) == source.hash.slot_of(keyword)
    }
  } by {
    has_no_marker(keyword)
  }

  Lookup { rows: Rows.new(keywords), longest, function: source.hash, groups, numbers }
}

pub inline fn Lookup.keywords(self) -> [Keyword] { @rows.keywords() }

// Returns a Lookup's `keywords` and `numbers`.
fn number_keywords(source: Table) -> (List<Keyword>, List<u32>) {
  claim result.1.size == source.slots.size + 1
  claim every number in result.1 { number <= result.0.size }
  claim every slot, held in source.slots { result.0.get(result.1[slot]) == held }
  claim every number, keyword in result.0 {
    slot = source.hash.slot_of(keyword)
    slot < source.slots.size and result.1[slot] == number
  }

  count = source.slots.count(held => held is not none)
  var keywords = List<Keyword>(), numbers = List.filled(source.slots.size + 1, u32(count))
  for slot, held in source.slots {
    invariant keywords.size == source.slots[..slot].count(each => each is not none)
    invariant every i, number in numbers {
      if i < slot and source.slots[i] is some(keyword) {
        keywords.get(number) == keyword
      } else {
        number == count
      }
    }

    keyword = held else continue
    numbers[slot] = u32(keywords.size)
    keywords.push(keyword)
  }

  (keywords, numbers)
}

// A term that's beyond the table is given as `slot_count`.
fn groups_for(function: Hash, slot_count: Size) -> List<Group> {
  claim result.size > 0
  claim has_same_sums(result, function, slot_count)

  var full = List<Group>(), group = Group { count: 0 }
  for offset in 1 - row_size..row_size - 1 {
    invariant every word: List<u8> {
      if is_short(word) {
        min(full.sum(each => each.sum_for(word)) + group.sum_for(word), slot_count)
          == min(sum_before(offset, function.positions, function.numbers, word), slot_count)
      }
    }

    weight = weight_at(offset, function.positions)
    prove every word: List<u8> {
      sum_before(offset + 1, function.positions, function.numbers, word)
        == sum_before(offset, function.positions, function.numbers, word)
          + term_at(offset, weight, function.numbers, word)
    } by {
      one_more_offset(offset, function.positions, function.numbers, word)
    }

    if weight == 0 { continue }
    if group.count == group_size { full.push(replace(edit group, Group { count: 0 })) }
    group.push(offset, terms_for(weight, function.numbers, slot_count))
  }

  full + [group]
}

fn weight_at(offset: Int, positions: [Position]) -> i128 {
  claim result == total_weight(offset, positions) and result >= 0

  var weight = i128(0)
  for position in positions {
    if position.offset == offset { weight += position.weight }
  }

  weight
}

fn terms_for(weight: i128, numbers: Numbers, slot_count: Size) -> [Size; 256] {
  claim result[0] == 0
  claim every character in 1..256 {
    result[character] == min(weight * numbers[character], slot_count)
  }

  var terms: [Size; 256] = [0; 256]
  for character in 1..256 {
    terms[character] = Size(min(weight * numbers[character], slot_count))
  }

  terms
}

fn Group.push(edit self, offset: Int, terms: [Size; 256]) {
  proved require @count < group_size and terms[0] == 0
  claim every word: List<u8> {
    if word.size < row_size {
      @sum_for(word) == (old self).sum_for(word) + terms[character_at(offset, word) else 0]
    }
  }

  for size in 0..row_size {
    index = if offset < 0 { size + offset } else { offset }
    if 0 <= index < size {
      @indexes[size][index / half_size][@count] = u8(index % half_size)
    }
  }

  @terms[@count] = terms
  @count += 1
  prove every word: List<u8> {
    if word.size < row_size {
      @sum_for(word) == (old self).sum_for(word) + terms[character_at(offset, word) else 0]
    }
  } by {
    one_more_position(old self, self, offset, word)
  }
}

// What the passes hand on to each other, for each word.
pub type Scratch {
  separators: [u32; max_words] = [0; max_words],  // a bit for each one in the word's row
  picked: [u8; group_size * (max_words + 1)] = [0; group_size * (max_words + 1)],
  sums: [Size; max_words] = [0; max_words],
}

pub fn Scratch.new() -> Scratch { Scratch {} }

// The scratch has the separators and the slot of the word at `start`, at this index.
pub spec fn Lookup.has_added_up(
  self,
  text: Window,
  start: Place,
  scratch: Scratch,
  index: Int,
) -> Bool {
  is_added_up(@groups, @numbers.size - 1, text, start, scratch, index)
}

// Works out the slot of each short word, for `find_short`.
pub fn Lookup.add_up(self, text: Window, words: Places, edit scratch: Scratch) {
  claim every i, start in words.all() { @has_added_up(text, start, scratch, i) }
  claim never panics
  claim never allocates

  for index, group in @groups {
    invariant index == 0 or every i, start in words.all() {
      is_added_up(@groups[..index], @numbers.size - 1, text, start, scratch, i)
    }

    group.pick(text, words, edit scratch)
    word_count = words.all().size
    beyond = @numbers.size - 1
    prove every i, start in words.all() {
      every count in group.count..=group_size {
        group.picked_sum(scratch, i, count) == group.sum_for(word_at(text, start))
      }
    } by {
      picked_sum_is_the_sum(group, scratch, i, word_at(text, start))
    }

    match group.count {
      _ if index > 0 => group.add<group_size>(word_count, beyond, edit scratch, (sum, _) => sum)
      0..=2 => group.add<2>(word_count, beyond, edit scratch, length_of)
      3..=4 => group.add<4>(word_count, beyond, edit scratch, length_of)
      5..=6 => group.add<6>(word_count, beyond, edit scratch, length_of)
      else => group.add<group_size>(word_count, beyond, edit scratch, length_of)
    }
  }
}

simd fn Group.pick(self, text: Window, words: Places, edit scratch: Scratch) {
  claim @has_picked(text, words.all(), scratch, words.all().size)
  claim scratch.sums == old scratch.sums
  claim never panics

  for i, start in words.all() {
    invariant @has_picked(text, words.all(), scratch, i)

    separators = separators_at(text, start)
    size = separators.trailing_zeros()
    low = shuffle(text.bytes_at<half_size>(start), @indexes[size][0])
    high = shuffle(text.bytes_at<half_size>(Int(start) + half_size), @indexes[size][1])
    prove every k in 0..group_size { low[k] | high[k] == @character(word_at(text, start), k) }
    for k in 0..half_size { scratch.picked[group_size * i + k] = low[k] | high[k] }
    scratch.separators[i] = separators
  }
}

inline fn shuffle(half: Half, indexes: Half) -> Half {
  claim every k, index in indexes {
    result[k] == if index >= nothing { 0 } else { half[index & 15] }
  }

  var picked: Half = [0; half_size]
  for k in 0..half_size {
    picked[k] = if indexes[k] >= nothing { 0 } else { half[indexes[k] & 15] }
  }

  picked
}

inline fn length_of(_sum: Size, separators: u32) -> Size { separators.trailing_zeros() }

simd fn Group.add<count>(
  self,
  word_count: Size,
  beyond: Size,
  edit scratch: Scratch,
  sum_so_far: fn(Size, u32) -> Size,
) {
  require word_count <= max_words
  spec before = old scratch
  claim scratch.separators == before.separators
  claim every i in 0..word_count {
    scratch.sums[i] == min(
      sum_so_far(before.sums[i], before.separators[i]) + @picked_sum(before, i, count),
      beyond,
    )
  }

  claim never panics

  for i in 0..word_count {
    invariant every j in i..word_count { scratch.sums[j] == before.sums[j] }
    invariant every j in 0..i {
      scratch.sums[j] == min(
        sum_so_far(before.sums[j], before.separators[j]) + @picked_sum(before, j, count),
        beyond,
      )
    }

    var sum: Int = sum_so_far(scratch.sums[i], scratch.separators[i])
    for k in 0..count { sum += @terms[k][scratch.picked[group_size * i + k]] }
    scratch.sums[i] = min(sum, beyond)
  }
}

// The only keyword that a word could be, or `keywords.size` for none, and whether it is.
pub data Match { number: Size, is_found: Bool }

// Looks up the word at this index of those that were added up. Returns none if it isn't short.
pub inline fn Lookup.find_short(
  self,
  text: Window,
  start: Place,
  scratch: Scratch,
  index: Size,
) -> Match? {
  proved require @has_added_up(text, start, scratch, index)
  claim (result is none) == every k in 0..row_size { text.bytes[start + k] != separator }
  claim if result is some(found) {
    found.number <= @keywords().size
      and (not found.is_found or found.number < @keywords().size)
      and every number, keyword in @keywords() {
        (found.is_found and found.number == number)
          == (keyword.size < row_size and text.shows(start, keyword))
      }
  }

  // It makes one comparison, and has no other way to read a keyword.
  claim Rows.is_same_short_word.calls.size == Int(result is not none)
  claim never uses Rows.keywords
  claim never panics
  claim never allocates

  separators = scratch.separators[index]
  if separators == 0 { return none }
  number = Int(@numbers[scratch.sums[index]])
  prove every keyword in @keywords() {
    if keyword.size < row_size and text.shows(start, keyword) {
      word_at(text, start) == keyword.bytes
    }
  } by {
    shown_word_is_read(text, start, keyword)
  }

  Match { number, is_found: @rows.is_same_short_word(number, text, start, separators) }
}

// Looks up one word by itself. It may be of any length.
pub fn Lookup.find(self, word: [u8]) -> Match {
  claim result.number <= @keywords().size
  claim not result.is_found or result.number < @keywords().size
  claim every number, keyword in @keywords() {
    (result.is_found and result.number == number) == (keyword.bytes == word)
  }

  claim never panics

  number = Int(@numbers[Int(min(@function.slot_of(word), @numbers.size - 1))])
  Match { number, is_found: @rows.is_same_word(number, word) }
}
