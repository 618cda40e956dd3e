// Makes a working table smaller, by assigning its rarer characters again in other orders.
//
// Every trial separates all of the keywords, so the search can stop at any time with the best so
// far.

import random { Rng }
import ./effort { Effort, OutOfEffort }
import ./keywords { Keyword }
import ./numbers { Assignment, Board }
import ./plan { Plan }
import ./uses { Uses }

// It stops after this many trials in a row that find nothing smaller.
const patience = 3000

// A trial may be built on even if it's up to this much larger, to get out of a dead end.
const max_setback_percent = 8

// How much a character's popularity may be inflated by, to move it ahead in the order.
const max_boost_percent = 400

// `start` has to give each keyword its own slot, and then so does the result.
pub fn shrink(
  keywords: [Keyword],
  uses: Uses,
  take start: Assignment,
  edit effort: Effort,
) -> Assignment {
  fewest = fewest_possible_slots(keywords)
  characters = uses.characters()
  popularity = characters.map(character => uses.popularity(character))
  var rng = random.new(0), current = copy start, trial = copy start, best = start, idle_trials = 0
  var order = copy characters, planned = Plan.new(), board = Board.new()
  while best.slot_count > fewest and idle_trials < patience {
    vary_order(characters, popularity, edit rng, edit order)
    planned.make(uses, order.last_items(rng.between(1, order.size)))
    trial.copy_from(current)
    trial.assign(uses, planned, edit board, edit effort) catch OutOfEffort(_) { break }

    idle_trials += 1
    if trial.slot_count < best.slot_count {
      best.copy_from(trial)
      idle_trials = 0
    }

    allowed_percent = 100 + rng.below(1 + rng.below(1 + max_setback_percent))
    if 100 * trial.slot_count <= allowed_percent * current.slot_count {
      swap(edit current, edit trial)
    }
  }

  best
}

// Each keyword needs a slot of its own, and no slot is below its keyword's length.
fn fewest_possible_slots(keywords: [Keyword]) -> Size {
  var next_free: Size = 0
  for length in keywords.map(keyword => keyword.size).sorted() {
    next_free = max(next_free, length) + 1
  }

  next_free
}

// Commonest first is much better than a random order, so this stays near it.
simd fn vary_order(characters: [u8], popularity: [Int], edit rng: Rng, edit order: [u8]) {
  boost = rng.between(1, max_boost_percent)
  var scores = [0; 256]
  for index, count in popularity {
    scores[index] = count * (100 + rng.between(0, boost)) * 256 - index  // The first wins a tie.
  }

  // Counting the higher scores has no branches, so for so few it's quicker than a sort.
  for index, character in characters {
    score = scores[index]
    order[scores[..characters.size].count(other => other > score)] = character
  }
}

test fewest_possible_slots {
  []                       => 0
  ["do", "if", "for"]      => 5
  ["do", "if", "continue"] => 9
}
