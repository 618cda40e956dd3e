// Turns most other words away before they're looked up, 64 bytes of text at a time.
//
// It's a Bloom filter on a word's first four bytes, whose tables are small enough to be read by
// vector shuffles. It never turns a keyword away.

import masks
import ./balance
import ./keywords { Keyword }
import ./window {
  Block, Masks, Places, Window, block_size, has_place, is_spaced, max_blocks, separator,
}

const depth = 4
const table_size = 64

type Tables = [[u8; table_size]; depth]
type Entry = u8 where it < table_size
type Entries = [Entry; depth]  // a word's entry in each table

// The keywords are put in 8 buckets by their first byte, and each entry has a bit for each
// bucket. A word passes if some bucket's bit is set in all of its entries.
pub type Sieve { tables: Tables }

pub spec fn Sieve.admits(self, word: [u8]) -> Bool { passes(@tables, entries_of(word)) }

spec fn passes(tables: Tables, entries: Entries) -> Bool {
  [a, b, c, d] = entries
  tables[0][a] & tables[1][b] & tables[2][c] & tables[3][d] != 0
}

pub fn Sieve.new(keywords: [Keyword]) -> Sieve {
  claim every keyword in keywords { result.admits(keyword) }

  buckets = choose_buckets(keywords)
  var tables = [[u8(0); table_size]; depth]
  for done, keyword in keywords {
    invariant every i in 0..done { passes(tables, entries_of(keywords[i])) }

    entries = entries_of(keyword)
    set_bucket(edit tables, entries, buckets[entries[0]])
  }

  Sieve { tables }
}

fn set_bucket(edit tables: Tables, entries: Entries, bucket: u8) {
  proved require bucket != 0
  claim passes(tables, entries)
  claim every other: Entries {
    if passes(old tables, other) { passes(tables, other) }
  }

  for level, entry in entries { tables[level][entry] |= bucket }
}

// Returns a bucket's bit for each entry of the first table, so that the buckets are about even.
fn choose_buckets(keywords: [Keyword]) -> [u8; table_size] {
  claim every bucket in result { bucket != 0 }

  var counts = [0; table_size], buckets = [u8(1); table_size]
  for keyword in keywords { counts[keyword[0] % table_size] += 1 }
  for entry, bucket in balance.bins_for<8>(counts) { buckets[entry] = u8(1) << bucket }
  buckets
}

fn entries_of(word: [u8]) -> Entries {
  entries_for(
    word.get(0) else separator,
    word.get(1) else separator,
    word.get(2) else separator,
    word.get(3) else separator,
  )
}

// Hashes each prefix of the word that starts with these bytes, ignoring what's after its separator.
inline fn entries_for(first: u8, second: u8, third: u8, fourth: u8) -> Entries {
  own_third = if second == separator { separator } else { third }
  own_fourth = if own_third == separator { separator } else { fourth }
  of_two = first +% first +% second
  of_three = of_two +% of_two +% own_third
  of_four = of_three +% of_three +% own_fourth
  [first % table_size, of_two % table_size, of_three % table_size, of_four % table_size]
}

// Lists the window's words that may be keywords.
pub fn Sieve.sift(self, text: Window, edit candidates: Places) {
  spec size = text.block_count * block_size
  claim candidates.is_ascending()
  claim every place in candidates.all() { place < size and has_place(text.starts, place) }
  claim every start in 0..size {
    every keyword: Keyword {
      if has_place(text.starts, start) and text.shows(start, keyword) and @admits(keyword) {
        any place in candidates.all() { place == start }
      }
    }
  }

  claim never panics
  claim never allocates

  var passed: Masks = [0; max_blocks + 1]
  @mark(text, edit passed)
  candidates.list(passed[..text.block_count])
}

spec fn Sieve.passes_at(self, text: Window, at: Int) -> Bool {
  0 <= at < window.max_size
    and passes(
      @tables,
      entries_for(text.bytes[at], text.bytes[at + 1], text.bytes[at + 2], text.bytes[at + 3]),
    )
}

spec fn Sieve.has_marked(self, text: Window, passed: Masks, block_count: Int) -> Bool {
  block_count <= max_blocks
    and (every block in 0..block_count { is_spaced(passed[block]) })
    and (every at in 0..block_count * block_size {
      has_place(passed, at) == (has_place(text.starts, at) and @passes_at(text, at))
    })
}

simd fn Sieve.mark(self, text: Window, edit passed: Masks) {
  claim @has_marked(text, passed, text.block_count)
  claim never panics

  for block in 0..text.block_count {
    var buckets: Block = [0; block_size]
    for k in 0..block_size {
      invariant every j in 0..k {
        (buckets[j] != 0) == @passes_at(text, block * block_size + j)
      }

      at = block * block_size + k
      [a, b, c, d] =
        entries_for(text.bytes[at], text.bytes[at + 1], text.bytes[at + 2], text.bytes[at + 3])
      buckets[k] = @tables[0][a] & @tables[1][b] & @tables[2][c] & @tables[3][d]
    }

    passed[block] = text.starts[block] & masks.bitmask_x64(k => buckets[k] != 0)
  }
}
