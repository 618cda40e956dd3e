// The plain version of assigning numbers and shrinking, which looks at every pair of keywords. The
// fast one has to give the same numbers, and run out of effort at the same point.
import random
import ./effort { Effort, OutOfEffort }
import ./hash { Hash, Numbers, Position }
import ./keywords { Keyword }

pub type PlainSearch {
  keywords: List<Keyword>,
  positions: List<Position>,
  times: List<[Int; 256]>,  // how many times each keyword counts each character
}

pub fn PlainSearch.new(keywords: [Keyword], positions: [Position]) -> PlainSearch {
  times = keywords.map(keyword => {
    var counts = [0; 256]
    for position in positions {
      if position.character_in(keyword) is some(character) { counts[character] += position.weight }
    }

    counts
  })

  PlainSearch { keywords, positions, times }
}

fn PlainSearch.popularity(self, character: u8) -> Int {
  @times.count(counts => counts[character] > 0)
}

pub fn PlainSearch.characters(self) -> List<u8> {
  used = List.filled_by(256, i => u8(i)).filter(character => @popularity(character) > 0)
  used.sorted_by(character => -@popularity(character))
}

fn PlainSearch.slots(self, numbers: Numbers) -> List<Int> {
  function = Hash { positions: @positions, numbers }
  @keywords.map(keyword => Int(function.slot_of(keyword)))
}

fn PlainSearch.slot_count(self, numbers: Numbers) -> Int { (@slots(numbers).max() else -1) + 1 }

pub fn PlainSearch.assign(self, order: [u8], edit numbers: Numbers, edit effort: Effort) {
  for character in order { numbers[character] = 0 }
  for done, character in order {
    slots = @slots(numbers)
    slot_count = @slot_count(numbers)
    effort.spend(8 * slots.size + slot_count / 64)

    var ruled_out = Set<Int>()
    indexes = List.filled_by(slots.size, index => index)
    for _, rivals in indexes.group_by(
      index => order[done + 1..].map(later => @times[index][later])
    ) {
      for faster in rivals {
        for slower in rivals {
          gain = @times[faster][character] - @times[slower][character]
          if gain <= 0 { continue }
          effort.spend(1)
          distance = slots[slower] - slots[faster]
          if distance % gain == 0 { ruled_out.add(distance / gain) }
        }
      }
    }

    var with_it = numbers
    while ruled_out.has(with_it[character]) { with_it[character] += 1 }
    effort.spend(16 * (@slot_count(with_it) - slot_count))
    numbers = with_it
  }
}

pub fn PlainSearch.shrink(self, start: Numbers, edit effort: Effort) -> Numbers {
  var fewest = 0
  for length in @keywords.map(keyword => keyword.size).sorted() { fewest = max(fewest, length) + 1 }

  characters = @characters()
  var rng = random.new(0), current = start, best = start, idle_trials = 0
  while @slot_count(best) > fewest and idle_trials < 3000 {
    boost = rng.between(1, 400)
    var scores = [0; 256], trial = current
    for character in characters {
      scores[character] = @popularity(character) * (100 + rng.between(0, boost))
    }

    order = characters.sorted_by(character => -scores[character])
    @assign(
      order.last_items(rng.between(1, order.size)),
      edit trial,
      edit effort,
    ) catch OutOfEffort(_) {
      break
    }

    idle_trials += 1
    if @slot_count(trial) < @slot_count(best) { (best, idle_trials) = (trial, 0) }
    allowed_percent = 100 + rng.below(1 + rng.below(9))
    if 100 * @slot_count(trial) <= allowed_percent * @slot_count(current) { current = trial }
  }

  best
}
