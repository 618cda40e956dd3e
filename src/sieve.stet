// Turns most other words away before they're looked up, 64 bytes of text at a time.
//
// It's a Bloom filter on a word's first four bytes, whose tables are small enough to be read by
// vector shuffles. It never turns a keyword away.

import masks
import ./keywords { Keyword }
import ./window { Block, Masks, Places, Window, block_size, max_blocks, separator }

const depth = 4
const table_size = 64

// The keywords are dealt into 8 buckets by their first byte, and each entry has a bit for each
// bucket. A word passes if some bucket's bit is set in all of its entries.
pub type Sieve { tables: [[u8; table_size]; depth] }

pub fn Sieve.new(keywords: [Keyword]) -> Sieve {
  buckets = deal(keywords)
  var tables = [[u8(0); table_size]; depth]
  for keyword in keywords {
    byte_at = [0, 1, 2, 3].map(index => keyword.get(index) else separator)
    entries = entries_for(byte_at[0], byte_at[1], byte_at[2], byte_at[3])
    for level, entry in entries { tables[level][entry] |= buckets[entries[0]] }
  }

  Sieve { tables }
}

// Returns a bucket's bit for each entry of the first table, so that the buckets are about even.
fn deal(keywords: [Keyword]) -> [u8; table_size] {
  var counts = [0; table_size], loads = [0; 8], buckets = [u8(0); table_size]
  for keyword in keywords { counts[keyword[0] % table_size] += 1 }
  for entry in List.filled_by(table_size, entry => entry).sorted_by(entry => -counts[entry]) {
    emptiest = loads.find_min_by(load => load) else panic("there are buckets")
    loads[emptiest] += counts[entry]
    buckets[entry] = u8(1) << emptiest
  }

  buckets
}

// Hashes each prefix of the word that starts with these bytes, ignoring what's after its separator.
inline fn entries_for(first: u8, second: u8, third: u8, fourth: u8) -> [u8; depth] {
  own_third = if second == separator { separator } else { third }
  own_fourth = if own_third == separator { separator } else { fourth }
  of_two = first +% first +% second
  of_three = of_two +% of_two +% own_third
  of_four = of_three +% of_three +% own_fourth
  [first % table_size, of_two % table_size, of_three % table_size, of_four % table_size]
}

// Lists the window's words that may be keywords.
pub fn Sieve.sift(self, text: Window, edit candidates: Places) {
  var passed: Masks = [0; max_blocks + 1]
  @mark(text, edit passed)
  candidates.list(passed[..text.block_count])
}

simd fn Sieve.mark(self, text: Window, edit passed: Masks) {
  for block in 0..text.block_count {
    var buckets: Block = [0; block_size]
    for k in 0..block_size {
      at = block * block_size + k
      [a, b, c, d] =
        entries_for(text.bytes[at], text.bytes[at + 1], text.bytes[at + 2], text.bytes[at + 3])
      buckets[k] = @tables[0][a] & @tables[1][b] & @tables[2][c] & @tables[3][d]
    }

    passed[block] = text.starts[block] & masks.bitmask_x64(k => buckets[k] != 0)
  }
}
