// Makes a working table smaller, by assigning its rarer characters again in other orders.
//
// Every trial separates all of the keywords, so the search can stop at any time with the best so
// far.

import random { Rng }
import ./effort { Effort, OutOfEffort }
import ./keywords { Keyword }
import ./numbers { Assignment }

// It stops after this many trials in a row that find nothing smaller.
const patience = 3000

// A trial may be built on even if it's up to this much larger, to get out of a dead end.
const max_setback_percent = 8

// How much a character's popularity may be inflated by, to move it ahead in the order.
const max_boost_percent = 400

// `start` has to give each keyword its own slot, and then so does the result.
pub fn shrink(keywords: [Keyword], take start: Assignment, edit effort: Effort) -> Assignment {
  fewest = fewest_possible_slots(keywords)
  characters = start.characters()
  var rng = random.new(0), current = start, best = start, idle_trials = 0
  while best.slot_count() > fewest and idle_trials < patience {
    var trial = copy current
    order = varied_order(current, characters, edit rng)
    trial.assign(order.last_items(rng.between(1, order.size)), edit effort) catch OutOfEffort(_) {
      break
    }

    idle_trials += 1
    if trial.slot_count() < best.slot_count() { (best, idle_trials) = (trial, 0) }
    allowed_percent = 100 + rng.below(1 + rng.below(1 + max_setback_percent))
    if 100 * trial.slot_count() <= allowed_percent * current.slot_count() { current = trial }
  }

  best
}

// Each keyword needs a slot of its own, and no slot is below its keyword's length.
fn fewest_possible_slots(keywords: [Keyword]) -> Size {
  var next_free: Size = 0
  for length in keywords.map(keyword => keyword.size).sorted() {
    next_free = max(next_free, length) + 1
  }

  next_free
}

// Commonest first is much better than a random order, so this stays near it.
fn varied_order(assignment: Assignment, characters: [u8], edit rng: Rng) -> List<u8> {
  boost = rng.between(1, max_boost_percent)
  var scores = [0; 256]
  for character in characters {
    scores[character] = assignment.popularity(character) * (100 + rng.between(0, boost))
  }

  characters.sorted_by(character => -scores[character])
}

test fewest_possible_slots {
  []                       => 0
  ["do", "if", "for"]      => 5
  ["do", "if", "continue"] => 9
}
