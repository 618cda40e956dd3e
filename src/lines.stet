// Makes a line for each word of a window: its label, and then the word and its separator.
//
// It works on eight bytes at a time, and never on a word. Two bits of each byte say what becomes of
// it, and those 16 bits choose a pattern that a shuffle fills in.

import masks
import ./window { Flags, Window, block_size }

const stride = 8
const row_size = 32
const tail_size = 16

// Eight bytes can start four words, and each of those can have the longer label.
const max_pattern_size = stride + 4 * "keyword\t".size

// A pattern's byte is either an index into the eight bytes, or a label's character plus this.
const literal = u8(128)

const pattern_count = 2378  // including 0, which stands for the bits that no text has
type PatternId = u16 where it < pattern_count
type PatternSize = u8 where it <= max_pattern_size

type Patterns {
  ids: [PatternId; 1 << 16] = [0; 1 << 16],  // by the arguments of `pattern_for`, a byte each
  sizes: [PatternSize; pattern_count] = [0; pattern_count],
  rows: [[u8; row_size]; pattern_count] = [[0; row_size]; pattern_count],
  // what a row has no room for
  tails: [[u8; tail_size]; pattern_count] = [[0; tail_size]; pattern_count],
}

const patterns: Patterns = make_patterns()

fn make_patterns() -> Patterns {
  var made = Patterns {}, id = 1
  for labeled in 0..256 {
    if labeled & (labeled >> 1) != 0 { continue }  // A separator comes between two words.
    for marked in 0..256 {
      pattern = pattern_for(labeled, marked) else continue
      made.ids[(marked << 8) | labeled] = PatternId(id)
      made.sizes[id] = PatternSize(pattern.size)
      for index, byte in pattern {
        if index < row_size {
          made.rows[id][index] = byte
        } else {
          made.tails[id][index - row_size] = byte
        }
      }

      id += 1
    }
  }

  made
}

// A byte that's labeled starts a word, and if it's marked too, that's a keyword. One that's only
// marked is the rest of a word or its separator. Returns none if no text has these bits.
fn pattern_for(labeled: Int, marked: Int) -> List<u8>? {
  follows = marked & ~labeled
  kept = labeled | marked
  if (follows >> 1) & ~kept != 0 { return none }

  // Something follows the start of a word, unless the piece ends there.
  if (labeled << 1) & ~follows & ((1 << kept.bit_width()) - 1) != 0 { return none }

  var pattern = List<u8>()
  for index in 0..stride {
    if (labeled >> index) & 1 == 1 {
      label = if (marked >> index) & 1 == 1 { "keyword\t" } else { "other\t" }
      for character in label.bytes { pattern.push(literal + character) }
    }

    if (kept >> index) & 1 == 1 { pattern.push(u8(index)) }
  }

  pattern
}

// The lines so far. The buffer only grows, so that it isn't filled with zeros again and again.
pub type Lines { buffer: List<u8> = [], size: Size = 0 }

pub fn Lines.new() -> Lines { Lines {} }

// Has room for the lines of any text of this size, so that it never moves and leaves memory behind.
// Only the part that's used takes real memory.
pub fn Lines.with_room_for(text_size: Size) -> Lines {
  var made = Lines {}
  made.buffer.reserve_exact(text_size.ceil_div(block_size) * max_block_output)
  made
}

pub fn Lines.bytes(self) -> [u8] { @buffer[..@size] }

pub fn Lines.clear(edit self) { @size = 0 }

const max_block_output = block_size / stride * max_pattern_size + tail_size

// `is_keyword` is 1 at the first byte of each of the window's keywords.
pub fn Lines.add(edit self, text: Window, is_keyword: Flags) {
  @buffer.grow_to(@size + text.block_count * max_block_output, 0)
  @size += write(text, is_keyword, edit @buffer[@size..])
}

// Returns how many bytes the lines take. What comes after them in `output` may be changed too.
simd fn write(text: Window, is_keyword: Flags, edit output: [u8]) -> Size {
  even_bytes: u64 = 0x00FF_00FF_00FF_00FF
  var size: Size = 0
  for block in 0..text.block_count {
    labeled = text.starts[block]
    marked = text.follows[block] | masks.bitmask_x64(k => is_keyword[block * block_size + k] != 0)

    // Each stride's two bytes of bits go side by side, for the even strides and for the odd ones.
    pairs = [
      (labeled & even_bytes) | ((marked & even_bytes) << 8),
      ((labeled >> 8) & even_bytes) | (marked & ~even_bytes),
    ]

    edit room = output[size..size + max_block_output]
    var at = 0
    for step in 0..block_size / stride {
      id = patterns.ids[(pairs[step % 2] >> (16 * (step / 2))) & 0xFFFF]
      from = block * block_size + step * stride
      fill_in(patterns.rows[id], text.bytes_at<16>(from), edit room[at..at + row_size])
      if patterns.sizes[id] > row_size {
        fill_in(
          patterns.tails[id],
          text.bytes_at<16>(from),
          edit room[at + row_size..][..tail_size],
        )
      }

      at += patterns.sizes[id]
    }

    size += at
  }

  size
}

inline fn fill_in<size>(pattern: [u8; size], bytes: [u8; 16], edit output: [u8]) {
  var filled = [u8(0); size]
  for k in 0..size {
    picked = if pattern[k] >= literal { 0 } else { bytes[pattern[k] & 15] }
    filled[k] = picked | pattern[k].saturating_sub(literal)
  }

  for k in 0..size { output[k] = filled[k] }
}
