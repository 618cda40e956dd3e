// Holds the lines of `classify`. For a table without tokens, it also makes a line for each word of
// a window: its label, and then the word and its separator.
//
// It works on eight bytes at a time, and never on a word. Two bits of each byte say what becomes of
// it, and those 16 bits choose a pattern that a shuffle fills in.

import masks
import ./window { Flags, Window, block_size, has_place }

part proofs/lines

const stride = 8
const row_size = 32
const tail_size = 16

// Eight bytes can start four words, and each of those can have the longer label.
const max_pattern_size = stride + 4 * "keyword\t".size

// A pattern's byte is either an index into the eight bytes, or a label's character plus this.
const literal = u8(128)

const pattern_count = 2378  // including 0, which stands for the bits that no text has
type PatternId = u16 where it < pattern_count
type PatternSize = u8 where it <= max_pattern_size

type Patterns {
  ids: [PatternId; 1 << 16] = [0; 1 << 16],  // by the arguments of `pattern_for`, a byte each
  sizes: [PatternSize; pattern_count] = [0; pattern_count],
  rows: [[u8; row_size]; pattern_count] = [[0; row_size]; pattern_count],
  // what a row has no room for
  tails: [[u8; tail_size]; pattern_count] = [[0; tail_size]; pattern_count],
}

// All the bits that a text can have are given their pattern.
type Complete { patterns: Patterns }
  claim @patterns.is_made_up_to(256, 0, pattern_count)

const complete: Complete = make_patterns()

fn make_patterns() -> Complete {
  var made = Patterns {}, id = 1
  for labeled in 0..256 {
    invariant id <= pattern_count and made.is_made_up_to(labeled, 0, id)

    if labeled & (labeled >> 1) != 0 { continue }  // A separator comes between two words.
    for marked in 0..256 {
      invariant id <= pattern_count and made.is_made_up_to(labeled, marked, id)

      pattern = pattern_for(labeled, marked) else continue
      made.store(PatternId(id), pattern)
      made.ids[256 * marked + labeled] = PatternId(id)
      id += 1
    }
  }

  Complete { patterns: made }
}

fn Patterns.store(edit self, id: PatternId, pattern: [u8]) {
  claim @ids == old @ids
  claim @pattern(id) == pattern
  claim every other: PatternId { other == id or @pattern(other) == (old self).pattern(other) }

  @sizes[id] = PatternSize(pattern.size)
  var row = [u8(0); row_size], tail = [u8(0); tail_size]
  for index in 0..row_size { row[index] = pattern.get(index) else 0 }
  for index in 0..tail_size { tail[index] = pattern.get(row_size + index) else 0 }
  (@rows[id], @tails[id]) = (row, tail)
}

// A byte that's labeled starts a word, and if it's marked too, that's a keyword. One that's only
// marked is the rest of a word or its separator. Returns none if no text has these bits.
fn pattern_for(labeled: Int, marked: Int) -> List<u8>? {
  proved require 0 <= labeled < 256 and 0 <= marked < 256
  claim if result is some(pattern) {
    pattern == pattern_up_to(stride, u8(labeled), u8(marked))
  } else {
    not can_occur(u8(labeled), u8(marked))
  }

  follows = marked & ~labeled
  kept = labeled | marked
  if (follows >> 1) & ~kept != 0 { return none }

  // Something follows the start of a word, unless the piece ends there.
  if (labeled << 1) & ~follows & ((1 << kept.bit_width()) - 1) != 0 { return none }

  var pattern = List<u8>()
  for index in 0..stride {
    invariant pattern == pattern_up_to(index, u8(labeled), u8(marked))

    if (labeled >> index) & 1 == 1 {
      label = if (marked >> index) & 1 == 1 { "keyword\t" } else { "other\t" }
      for character in label.bytes { pattern.push(literal + character) }
    }

    if (kept >> index) & 1 == 1 { pattern.push(u8(index)) }
  }

  pattern
}

// The lines so far. The buffer only grows, so that it isn't filled with zeros again and again.
pub type Lines { buffer: List<u8> = [], size: Size = 0 }
  claim @size <= @buffer.size

pub fn Lines.new() -> Lines { Lines {} }

// Has room for the lines of any text of this size if they have no tokens, so that it doesn't move
// and leave memory behind. It grows if tokens need more. Only the part that's used takes memory.
pub fn Lines.with_room_for_plain_lines(text_size: Size) -> Lines {
  var made = Lines {}
  made.buffer.reserve_exact(text_size.ceil_div(block_size) * max_block_output)
  made
}

pub fn Lines.bytes(self) -> [u8] { @buffer[..@size] }

pub fn Lines.clear(edit self) { @size = 0 }

pub inline fn Lines.extend(edit self, part: [u8]) {
  claim @bytes() == old @bytes() + part

  @buffer.grow_to(@size + part.size, 0)
  @buffer[@size..@size + part.size].copy_from(part)
  @size += part.size
}

const max_block_output = block_size / stride * max_pattern_size + tail_size

// What a window's byte adds to the lines.
pub spec fn part_at(text: Window, is_keyword: Flags, place: Int) -> [u8] {
  if not (0 <= place < window.max_size) { return [] }
  if has_place(text.starts, place) {
    (if is_keyword[place] != 0 { "keyword\t" } else { "other\t" }).bytes + [text.bytes[place]]
  } else if has_place(text.follows, place) {
    [text.bytes[place]]
  } else {
    []
  }
}

pub spec fn parts_up_to(end: Int, text: Window, is_keyword: Flags) -> [u8] {
  if end <= 0 {
    []
  } else {
    parts_up_to(end - 1, text, is_keyword) + part_at(text, is_keyword, end - 1)
  }
}

// The window's bits are ones that a text can have, and only the starts of words are flagged.
pub spec fn is_well_formed(text: Window, is_keyword: Flags) -> Bool {
  size = text.block_count * block_size
  (every place in 0..size {
    if is_keyword[place] != 0 { has_place(text.starts, place) }
  })
    and (every place in 0..size {
      not (has_place(text.starts, place) and has_place(text.follows, place))
    })
    and (every place in 1..size {
      if has_place(text.follows, place) { is_kept(text, place - 1) }
    })
    and (every later in 0..size {
      every start in 0..later {
        if has_place(text.starts, start) and is_kept(text, later) {
          has_place(text.follows, start + 1)
        }
      }
    })
}

spec fn is_kept(text: Window, place: Int) -> Bool {
  has_place(text.starts, place) or has_place(text.follows, place)
}

// `is_keyword` is 1 at the first byte of each of the window's keywords.
pub fn Lines.add(edit self, text: Window, is_keyword: Flags) {
  proved require is_well_formed(text, is_keyword)
  claim @bytes() == old @bytes() + parts_up_to(text.block_count * block_size, text, is_keyword)

  @buffer.grow_to(@size + text.block_count * max_block_output, 0)
  @size += write(text, is_keyword, edit @buffer[@size..])
}

// Returns how many bytes the lines take. What comes after them in `output` may be changed too.
simd fn write(text: Window, is_keyword: Flags, edit output: [u8]) -> Size {
  proved require is_well_formed(text, is_keyword)
  claim result <= output.size
    and output[..result] == parts_up_to(text.block_count * block_size, text, is_keyword)

  var size: Size = 0
  for block in 0..text.block_count {
    size += write_block(text, is_keyword, block, edit output[size..size + max_block_output])
  }

  size
}

inline fn write_block(text: Window, is_keyword: Flags, block: Int, edit room: [u8]) -> Size {
  spec first = block * block_size
  proved require is_well_formed(text, is_keyword) and 0 <= block < text.block_count
  claim result <= room.size
    and parts_up_to(first, text, is_keyword) + room[..result]
      == parts_up_to(first + block_size, text, is_keyword)

  labeled = text.starts[block]
  marked = text.follows[block] | masks.bitmask_x64(k => is_keyword[block * block_size + k] != 0)
  var at = 0
  for step in 0..block_size / stride {
    invariant 0 <= at <= room.size
      and parts_up_to(first, text, is_keyword) + room[..at]
        == parts_up_to(first + step * stride, text, is_keyword)

    id = complete.patterns.ids[pair_at(step, labeled, marked)]
    from = block * block_size + step * stride
    proof pattern_makes_the_parts(complete, text, is_keyword, block, step, labeled, marked, id)
    complete.patterns.write(id, text.bytes_at<16>(from), at, edit room)
    at += complete.patterns.sizes[id]
  }

  at
}

// Returns a stride's two bytes of bits. They go side by side for all the even strides at once, and
// for all the odd ones.
inline fn pair_at(step: Int, labeled: u64, marked: u64) -> u64 {
  proved require 0 <= step < block_size / stride
  claim result == 256 * Int(byte_of(marked, step)) + byte_of(labeled, step)

  even_bytes: u64 = 0x00FF_00FF_00FF_00FF
  pairs = [
    (labeled & even_bytes) | ((marked & even_bytes) << 8),
    ((labeled >> 8) & even_bytes) | (marked & ~even_bytes),
  ]

  (pairs[step % 2] >> (16 * (step / 2))) & 0xFFFF
}

inline fn Patterns.write(self, id: PatternId, bytes: [u8; 16], at: Int, edit room: [u8]) {
  claim 0 <= at
    and at + @sizes[id] <= room.size
    and room[..at + @sizes[id]] == (old room)[..at] + filled_in(@pattern(id), bytes)

  fill_in(@rows[id], bytes, edit room[at..at + row_size])
  if @sizes[id] > row_size {
    fill_in(@tails[id], bytes, edit room[at + row_size..][..tail_size])
  }
}

inline fn fill_in<size>(pattern: [u8; size], bytes: [u8; 16], edit output: [u8]) {
  claim size <= output.size and every k in 0..size { output[k] == filled_byte(pattern[k], bytes) }

  var filled = [u8(0); size]
  for k in 0..size {
    picked = if pattern[k] >= literal { 0 } else { bytes[pattern[k] & 15] }
    filled[k] = picked | pattern[k].saturating_sub(literal)
  }

  for k in 0..size { output[k] = filled[k] }
}
