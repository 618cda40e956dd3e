// Chooses a few positions that tell the keywords apart.
//
// Two keywords *look alike* if they have the same length, and the same characters at the chosen
// positions in any order. No numbers could give those two different slots.

import parallel
import random
import ./effort { Effort, OutOfEffort }
import ./hash { Position, Weight }
import ./keywords { Keyword }
import ./tally { Tally }

// Only this many offsets are compared in a round. Any one of them is enough to make progress.
const max_candidates = 64

// What it costs to count the equal fingerprints, for each keyword.
const steps_per_count = 16

// The candidates are tried in this many batches, which can run on different cores.
const batch_count = 4

// A fingerprint is a slot worked out with these huge random numbers. So keywords that look alike
// have the same one, and others all but never do.
const random_numbers: List<u64> = draw_random_numbers()

fn draw_random_numbers() -> List<u64> {
  var rng = random.new(0), numbers = List<u64>()
  for _ in 0..256 { numbers.push(rng.next()) }
  numbers
}

// Returns positions under which no two keywords look alike, and none of which can be left out. If
// the effort runs out, it returns those that it has so far.
pub fn choose(keywords: [Keyword], edit effort: Effort) -> List<Position> {
  var chosen = List<Position>()
  {
    while most_telling(keywords, chosen, edit effort) is some(position) {
      add(edit chosen, position)
    }

    while find_needless(keywords, chosen, edit effort) is some(index) { chosen.remove(index) }
  } catch OutOfEffort(_) {}

  chosen.sort_by(position => (position.offset < 0, position.offset))
  chosen
}

// Returns the index of each keyword that looks like an earlier one, and of the first of those.
pub fn lookalikes(keywords: [Keyword], positions: [Position]) -> List<(Int, Int)> {
  var tally = Tally.new()
  tally.repeats(keywords.map(keyword => fingerprint(keyword, positions)))
}

// Calls `visit` with each position, and the lookalikes that there would be without it.
pub fn leave_out_each(
  keywords: [Keyword],
  positions: [Position],
  visit: fn(Position, [(Int, Int)]),
) {
  prints = keywords.map(keyword => fingerprint(keyword, positions))
  var tally = Tally.new()
  for position in positions {
    visit(position, tally.repeats(without(position, keywords, prints)))
  }
}

fn fingerprint(word: [u8], positions: [Position]) -> u64 {
  var sum = u64(word.size)
  for position in positions { sum = sum +% fingerprint_part(word, position) }
  sum
}

fn fingerprint_part(word: [u8], position: Position) -> u64 {
  character = position.character_in(word) else return 0
  random_numbers[character] *% u64(position.weight)
}

// Takes a position back out of the keywords' fingerprints.
fn without(position: Position, keywords: [Keyword], prints: [u64]) -> List<u64> {
  List.filled_by(prints.size, i => prints[i] -% fingerprint_part(keywords[i], position))
}

fn add(edit chosen: List<Position>, position: Position) {
  if edit chosen.first_where(each => each.offset == position.offset) is some(same) {
    same.weight += position.weight
  } else {
    chosen.push(position)
  }
}

// Returns the position whose addition leaves the fewest pairs alike, or none if there are no pairs.
fn most_telling(keywords: [Keyword], chosen: [Position], edit effort: Effort) -> Position? {
  effort.spend(i128(keywords.size) * chosen.size + keywords.sum(keyword => keyword.size))
  prints = keywords.map(keyword => fingerprint(keyword, chosen))
  var tally = Tally.new()
  offsets = telling_offsets(keywords, tally.repeats(prints))
  if offsets.is_empty() { return none }

  effort.spend(steps_per_count * keywords.size)
  pairs_now = tally.count_equal_pairs(prints)

  // Of two that do equally well, an offset that's already chosen wins, since it costs no new load.
  candidates = offsets.sorted_by(offset => chosen.all(position => position.offset != offset))

  // A position can fail to help, by making other keywords anagrams of each other. Each pair rules
  // out at most one weight in that way, so some weight always helps.
  var weight: Weight = 1
  loop {
    effort.spend(i128(steps_per_count) * keywords.size * candidates.size)
    batches = candidates.chunks(candidates.size.ceil_div(batch_count)).list()
    pairs =
      parallel.map(batches, batch => pairs_with_each(keywords, prints, batch, weight)).flatten()
    best = pairs.find_min_by(count => count) else panic("there are candidates")
    if pairs[best] < pairs_now { return Position { offset: candidates[best], weight } }
    weight += 1
  }
}

// Returns how many pairs would look alike if each of these offsets were added.
fn pairs_with_each(
  keywords: [Keyword],
  prints: [u64],
  offsets: [Int],
  weight: Weight,
) -> List<Int> {
  var tally = Tally.new(), with_it = copy prints
  offsets.map(offset => {
    for i, keyword in keywords {
      with_it[i] = prints[i] +% fingerprint_part(keyword, Position { offset, weight })
    }

    tally.count_equal_pairs(with_it)
  })
}

// Returns offsets at which keywords that look alike differ, starting with those nearest to an end.
fn telling_offsets(keywords: [Keyword], alike: [(Int, Int)]) -> List<Int> {
  // The offsets are ranked 0, -1, 1, -2 and so on.
  var is_telling = List<Bool>()
  for (later, first) in alike {
    keyword = keywords[later]
    is_telling.grow_to(2 * keyword.size, false)
    for index, character in keyword.bytes {
      if keywords[first].get(index) != character {
        is_telling[2 * index] = true
        is_telling[2 * (keyword.size - index) - 1] = true
      }
    }
  }

  var offsets = List<Int>()
  for rank, tells in is_telling {
    if tells and offsets.size < max_candidates {
      offsets.push(if rank % 2 == 0 { rank / 2 } else { -1 - rank / 2 })
    }
  }

  offsets
}

// Returns the index of a position that later choices have made unnecessary.
fn find_needless(keywords: [Keyword], chosen: [Position], edit effort: Effort) -> Int? {
  effort.spend(i128(keywords.size) * chosen.size)
  prints = keywords.map(keyword => fingerprint(keyword, chosen))
  var tally = Tally.new()
  for index, position in chosen {
    effort.spend(steps_per_count * keywords.size)
    if tally.count_equal_pairs(without(position, keywords, prints)) == 0 { return index }
  }

  none
}
