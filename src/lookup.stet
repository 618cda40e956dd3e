// Looks up many words of a window at once. It finds what `Table.find` would, by the same sum and
// one comparison, but in passes that have no branch that depends on a word.

import masks
import ./hash { Hash }
import ./keywords { Keyword }
import ./table { Table }
import ./window { Place, Places, Window, max_words, separator }

// A *short* word fits in a row with its separator. Longer ones are left to `Table.find`.
pub const row_size = 32
type Row = [u8; row_size]

// A word's characters at this many positions are picked out at once, by a shuffle of each half of
// its row.
const group_size = 8
const half_size = row_size / 2
type Half = [u8; half_size]

// In a shuffle, this index picks a 0, which is never a word's character.
const nothing = u8(128)

type Group {
  count: Int,

  // For each length and each half of a row, the index of each position that's in that half.
  indexes: [[Half; 2]; row_size + 1] = [[[nothing; half_size]; 2]; row_size + 1],

  // For each position, what each character adds to the sum.
  terms: [[Size; 256]; group_size] = [[0; 256]; group_size],
}

// A table, laid out for these passes. A keyword's *number* is its index in `keywords`.
pub type Lookup {
  pub readonly keywords: List<Keyword>,
  pub readonly longest: Size,
  groups: List<Group>,

  // Each slot's keyword's number, and one more entry that stands for all the sums beyond the table.
  // Where there's no keyword, it's the number of the last row.
  numbers: List<u32>,

  // Each short keyword with its separator, and then zeros, which no byte of a window equals. The
  // rows of the long keywords, and the last one, have only zeros.
  rows: List<Row>,
} where numbers.size > 0 and rows.size == keywords.size + 1

pub fn Lookup.new(source: Table) -> Lookup {
  keywords = source.keywords()
  var numbers = List.filled(source.slots.size + 1, u32(keywords.size))
  var rows = List<Row>.filled(keywords.size + 1, [0; row_size]), number = 0
  for slot, held in source.slots {
    keyword = held else continue
    numbers[slot] = u32(number)
    if keyword.size < row_size {
      rows[number][..keyword.size].copy_from(keyword)
      rows[number][keyword.size] = separator
    }

    number += 1
  }

  longest = keywords.map(keyword => keyword.size).max() else 0
  Lookup { keywords, longest, groups: groups_for(source.hash, source.slots.size), numbers, rows }
}

// Returns at least one group. A term that's beyond the table is given as `slot_count`.
fn groups_for(function: Hash, slot_count: Size) -> List<Group> {
  var groups: List<Group> = [Group { count: 0 }]
  for offset in 1 - row_size..row_size - 1 {
    var weight = i128(0)
    for position in function.positions {
      if position.offset == offset { weight += position.weight }
    }

    if weight == 0 { continue }
    if groups[groups.size - 1].count == group_size { groups.push(Group { count: 0 }) }
    edit group = groups[groups.size - 1]
    for size in 0..row_size {
      index = if offset < 0 { size + offset } else { offset }
      if 0 <= index < size {
        group.indexes[size][index / half_size][group.count] = u8(index % half_size)
      }
    }

    for character in 1..256 {
      term = weight * function.numbers[character]
      group.terms[group.count][character] = Size(min(term, slot_count))
    }

    group.count += 1
  }

  groups
}

// What the passes hand on to each other, for each word.
pub type Scratch {
  separators: [u32; max_words] = [0; max_words],  // a bit for each one in the word's row
  picked: [u8; group_size * (max_words + 1)] = [0; group_size * (max_words + 1)],
  sums: [Size; max_words] = [0; max_words],
}

pub fn Scratch.new() -> Scratch { Scratch {} }

// Works out the slot of each short word, for `find_short`.
pub fn Lookup.add_up(self, text: Window, words: Places, edit scratch: Scratch) {
  for index, group in @groups {
    group.pick(text, words, edit scratch)
    word_count = words.all().size
    beyond = @numbers.size - 1
    match group.count {
      _ if index > 0 => group.add<group_size>(word_count, beyond, edit scratch, (sum, _) => sum)
      0..=2 => group.add<2>(word_count, beyond, edit scratch, length_of)
      3..=4 => group.add<4>(word_count, beyond, edit scratch, length_of)
      5..=6 => group.add<6>(word_count, beyond, edit scratch, length_of)
      else => group.add<group_size>(word_count, beyond, edit scratch, length_of)
    }
  }
}

simd fn Group.pick(self, text: Window, words: Places, edit scratch: Scratch) {
  for i, start in words.all() {
    word = text.bytes_at<row_size>(start)
    separators = masks.bitmask_x32(k => word[k] == separator)
    size = separators.trailing_zeros()
    low = shuffle(text.bytes_at<half_size>(start), @indexes[size][0])
    high = shuffle(text.bytes_at<half_size>(Int(start) + half_size), @indexes[size][1])
    for k in 0..half_size { scratch.picked[group_size * i + k] = low[k] | high[k] }
    scratch.separators[i] = separators
  }
}

inline fn shuffle(half: Half, indexes: Half) -> Half {
  var picked: Half = [0; half_size]
  for k in 0..half_size {
    picked[k] = if indexes[k] >= nothing { 0 } else { half[indexes[k] & 15] }
  }

  picked
}

inline fn length_of(_sum: Size, separators: u32) -> Size { separators.trailing_zeros() }

simd fn Group.add<count>(
  self,
  word_count: Size,
  beyond: Size,
  edit scratch: Scratch,
  sum_so_far: fn(Size, u32) -> Size,
) {
  require word_count <= max_words

  for i in 0..word_count {
    var sum: Int = sum_so_far(scratch.sums[i], scratch.separators[i])
    for k in 0..count { sum += @terms[k][scratch.picked[group_size * i + k]] }
    scratch.sums[i] = min(sum, beyond)
  }
}

// The only keyword that a word could be, or `keywords.size` for none, and whether it is.
pub data Match { number: Size, is_found: Bool }

// Looks up the word at this index of those that were added up. Returns none if it isn't short.
pub inline fn Lookup.find_short(
  self,
  text: Window,
  start: Place,
  scratch: Scratch,
  index: Size,
) -> Match? {
  separators = scratch.separators[index]
  if separators == 0 { return none }
  number = Int(@numbers[scratch.sums[index]])
  Match {
    number,
    is_found: is_same_word(@rows[number], text.bytes_at<row_size>(start), separators),
  }
}

// The one full string comparison of a short word's lookup.
inline fn is_same_word(keyword: Row, word: Row, separators: u32) -> Bool {
  through_separator = separators ^ (separators - 1)
  masks.bitmask_x32(k => word[k] == keyword[k]) == through_separator
}

pub fn Lookup.number_in(self, slot: Size) -> Size { @numbers[slot] }
