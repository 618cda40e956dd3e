// Finds the equal fingerprints in a list, in a small hash table that's used again and again.

pub type Tally {
  cells: List<u32> = [],   // 0, or 1 plus the index at which a fingerprint first occurs
  counts: List<u32> = [],  // at such an index, how often it has occurred so far
}

pub fn Tally.new() -> Tally { Tally {} }

// Calls `visit` for each fingerprint that isn't the first of its kind, with its index, the first
// one's index, and how many came before it.
inline fn Tally.each_repeat(edit self, prints: [u64], visit: fn(Int, Int, Int)) {
  bits = (4 * prints.size + 1).bit_width()
  @cells.clear()
  @cells.grow_to(1 << bits, 0)
  @counts.grow_to(prints.size, 0)
  edit cells = @cells[..]
  for index, print in prints {
    var at = Int((print *% 0x9E37_79B9_7F4A_7C15) >> (64 - bits))
    while cells[at] != 0 and prints[cells[at] - 1] != print { at = (at + 1) & (cells.size - 1) }
    if cells[at] == 0 {
      cells[at] = u32(index + 1)
      @counts[index] = 1
    } else {
      first = cells[at] - 1
      visit(index, first, @counts[first])
      @counts[first] += 1
    }
  }
}

pub fn Tally.count_equal_pairs(edit self, prints: [u64]) -> Int {
  var pairs = 0
  @each_repeat(prints, (_, _, earlier) => { pairs += earlier })
  pairs
}

// Returns the index of each fingerprint that occurred earlier too, and of its first occurrence.
pub fn Tally.repeats(edit self, prints: [u64]) -> List<(Int, Int)> {
  var repeats = List<(Int, Int)>()
  @each_repeat(prints, (index, first, _) => repeats.push((index, first)))
  repeats
}

test "it finds what a look at every pair does" (few: List<u8>, many: List<u64>) {
  prints = few.map(small => u64(small % 8)) + many + many.first_items(3)
  var tally = Tally.new(), pairs = 0, repeats = List<(Int, Int)>()
  for index, print in prints {
    pairs += prints[..index].count(earlier => earlier == print)
    if prints[..index].find(print) is some(first) { repeats.push((index, first)) }
  }

  expect tally.repeats(prints) == repeats and tally.count_equal_pairs(prints) == pairs
}
