// Chooses a few positions that tell the keywords apart.
//
// Two keywords *look alike* if they have the same length, and the same characters at the chosen
// positions in any order. No numbers could give those two different slots.

import random
import ./effort { Effort, OutOfEffort }
import ./hash { Position, Weight }
import ./keywords { Keyword }

// Only this many offsets are compared in a round. Any one of them is enough to make progress.
const max_candidates = 64

// A fingerprint is a slot worked out with these huge random numbers. So keywords that look alike
// have the same one, and others all but never do.
pub const random_numbers: List<u64> = draw_random_numbers()

fn draw_random_numbers() -> List<u64> {
  var rng = random.new(0), numbers = List<u64>()
  for _ in 0..256 { numbers.push(rng.next()) }
  numbers
}

// Returns positions under which no two keywords look alike, and none of which can be left out. If
// the effort runs out, it returns those that it has so far.
pub fn choose(keywords: [Keyword], edit effort: Effort) -> List<Position> {
  var chosen = List<Position>()
  {
    while most_telling(keywords, chosen, edit effort) is some(position) {
      add(edit chosen, position)
    }

    while find_needless(keywords, chosen, edit effort) is some(index) { chosen.remove(index) }
  } catch OutOfEffort(_) {}

  chosen.sort_by(position => (position.offset < 0, position.offset))
  chosen
}

// Returns the groups of two or more keywords that look alike.
pub fn lookalikes(keywords: [Keyword], positions: [Position]) -> List<List<Keyword>> {
  groups = keywords.group_by(keyword => fingerprint(keyword, positions))
  groups.values().filter(group => group.size > 1)
}

fn fingerprint(word: [u8], positions: [Position]) -> u64 {
  var sum = u64(word.size)
  for position in positions { sum = sum +% fingerprint_part(word, position) }
  sum
}

fn fingerprint_part(word: [u8], position: Position) -> u64 {
  character = position.character_in(word) else return 0
  random_numbers[character] *% u64(position.weight)
}

fn add(edit chosen: List<Position>, position: Position) {
  if edit chosen.first_where(each => each.offset == position.offset) is some(same) {
    same.weight += position.weight
  } else {
    chosen.push(position)
  }
}

// Returns the position whose addition leaves the fewest pairs alike, or none if there are no pairs.
fn most_telling(keywords: [Keyword], chosen: [Position], edit effort: Effort) -> Position? {
  effort.spend(i128(keywords.size) * chosen.size + keywords.sum(keyword => keyword.size))
  offsets = telling_offsets(lookalikes(keywords, chosen))
  if offsets.is_empty() { return none }

  prints = keywords.map(keyword => fingerprint(keyword, chosen))
  var fewest = count_equal_pairs(prints, edit effort), best: Position? = none

  // Of two that do equally well, an offset that's already chosen wins, since it costs no new load.
  candidates = offsets.sorted_by(offset => chosen.all(position => position.offset != offset))

  // A position can fail to help, by making other keywords anagrams of each other. Each pair rules
  // out at most one weight in that way, so some weight always helps.
  var weight: Weight = 1
  loop {
    for offset in candidates {
      candidate = Position { offset, weight }
      with_it =
        List.filled_by(prints.size, i => prints[i] +% fingerprint_part(keywords[i], candidate))
      pairs = count_equal_pairs(with_it, edit effort)
      if pairs < fewest { (fewest, best) = (pairs, candidate) }
    }

    if best is not none { return best }
    weight += 1
  }
}

// Returns offsets at which keywords of one group differ, starting with those nearest to an end.
fn telling_offsets(groups: [List<Keyword>]) -> List<Int> {
  var offsets = Set<Int>()
  for group in groups {
    for keyword in group[1..] {
      for index, character in keyword.bytes {
        if group[0].get(index) != character { offsets.extend([index, index - keyword.size]) }
      }
    }
  }

  nearest_first = offsets.keys().sorted_by(offset => (max(offset, -1 - offset), offset < 0))
  nearest_first.first_items(max_candidates)
}

// Returns the index of a position that later choices have made unnecessary.
fn find_needless(keywords: [Keyword], chosen: [Position], edit effort: Effort) -> Int? {
  effort.spend(i128(keywords.size) * chosen.size)
  prints = keywords.map(keyword => fingerprint(keyword, chosen))
  for index, position in chosen {
    without = List.filled_by(prints.size, i => prints[i] -% fingerprint_part(keywords[i], position))
    if count_equal_pairs(without, edit effort) == 0 { return index }
  }

  none
}

fn count_equal_pairs(prints: [u64], edit effort: Effort) -> Int {
  effort.spend(16 * prints.size)  // An entry in a Map costs several looks.
  var counts = Map<u64, Int>(), pairs = 0
  for print in prints {
    edit count = counts.get_or_insert(print, 0)
    pairs += count
    count += 1
  }

  pairs
}
