// Makes a working table smaller, by assigning its rarer characters again in other orders.
//
// Every trial separates all of the keywords, so the search can stop at any time with the best so
// far.
//
// Each trial starts from the last one that was accepted, but it only depends on the numbers that it
// keeps. A long trial keeps few, and those seldom change. So a round of trials is run ahead on
// several cores, and a trial is run again if a number that it kept has changed by its turn. The
// result is that of running them one by one.

import random { Rng }
import ./balance
import ./effort { Effort, OutOfEffort }
import ./hash { Numbers }
import ./keywords { Keyword }
import ./numbers { Assignment, Board }
import ./plan { Plan }
import ./uses { Uses }

// It stops after this many trials in a row that find nothing smaller.
const patience = 3000

// A trial may be built on even if it's up to this much larger, to get out of a dead end.
const max_setback_percent = 8

// How much a character's popularity may be inflated by, to move it ahead in the order.
const max_boost_percent = 400

// Each lane runs its share of a round on a core of its own, if there is one.
const lane_count = 4

pub data Outcome { numbers: Numbers, slot_count: Size }

// `start` has to give each keyword its own slot, and then so does the result.
pub fn shrink(keywords: [Keyword], uses: Uses, start: Assignment, edit effort: Effort) -> Outcome {
  fewest = fewest_possible_slots(keywords)
  orders = Orders.new(uses)
  var best = Outcome { numbers: start.numbers, slot_count: start.slot_count }, idle_trials = 0
  var rng = random.new(0), current = copy start
  var lanes = List.filled_by(lane_count, _ => Lane { assignment: start })

  // A larger round has more trials to run again, but short trials need it to pay for the handover.
  round_size = if keywords.size < 256 { 64 } else { 16 }
  while best.slot_count > fewest {
    trials = List.filled_by(round_size, _ => orders.draw(edit rng))
    shares = balance.bins_for<lane_count>(trials.map(trial => orders.work_for(trial)))
    lanes.parallel_each((lane_index, edit lane) => {
      var allowance = copy effort
      lane.results.grow_to(round_size, none)
      for index, trial in trials {
        if shares[index] != lane_index { continue }
        lane.results[index] = none
        result = lane.run(uses, orders, trial, current, edit allowance) catch OutOfEffort(_) {
          continue
        }

        lane.results[index] = result
      }
    })

    for index, trial in trials {
      outcome = {
        if lanes[shares[index]].results[index] is some(ahead)
            and ahead.still_holds(trial, current) {
          effort.spend(ahead.cost)
          ahead.outcome
        } else {
          lanes[0].run(uses, orders, trial, current, edit effort).outcome
        }
      } catch OutOfEffort(_) {
        return best
      }

      idle_trials += 1
      if outcome.slot_count < best.slot_count { (best, idle_trials) = (outcome, 0) }
      if best.slot_count == fewest or idle_trials == patience { return best }
      if 100 * outcome.slot_count <= trial.allowed_percent * current.slot_count {
        current.adopt(uses, orders.characters, outcome.numbers, outcome.slot_count)
      }
    }
  }

  best
}

// A trial puts the characters in an order that's drawn from `rng`, and gives new numbers to all but
// the first `kept`.
data Trial { rng: Rng, kept: Size, allowed_percent: Int }

data Result { outcome: Outcome, order: [u8; 256], cost: Size }

fn Result.still_holds(self, trial: Trial, current: Assignment) -> Bool {
  @order[..trial.kept].all(character => @outcome.numbers[character] == current.numbers[character])
}

type Lane {
  assignment: Assignment,
  planned: Plan = Plan.new(),
  board: Board = Board.new(),
  results: List<Result?> = [],  // for its share of the round's trials, unless the effort ran out
}

fn Lane.run(
  edit self,
  uses: Uses,
  orders: Orders,
  trial: Trial,
  current: Assignment,
  edit effort: Effort,
) -> Result {
  steps_before = effort.steps_left
  order = orders.order_for(trial)
  @planned.make(uses, order[trial.kept..orders.characters.size])
  @assignment.copy_from(current)
  @assignment.assign(uses, @planned, edit @board, edit effort)
  outcome = Outcome { numbers: @assignment.numbers, slot_count: @assignment.slot_count }
  Result { outcome, order, cost: steps_before - effort.steps_left }
}

// The characters with the commonest first. That's much better than a random order, so each trial's
// stays near it.
type Orders { characters: List<u8>, popularity: List<Int> }

fn Orders.new(uses: Uses) -> Orders {
  characters = uses.characters()
  Orders { popularity: characters.map(character => uses.popularity(character)), characters }
}

// Only passes over the draws for the trial's order, so that its lane can do the sorting.
fn Orders.draw(self, edit rng: Rng) -> Trial {
  for_order = copy rng
  @draw_boosts(edit rng, (_, _) => {})
  kept = @characters.size - rng.between(1, @characters.size)
  allowed_percent = 100 + rng.below(1 + rng.below(1 + max_setback_percent))
  Trial { rng: for_order, kept, allowed_percent }
}

inline fn Orders.draw_boosts(self, edit rng: Rng, visit: fn(Int, Int)) {
  highest = rng.between(1, max_boost_percent)
  for index in 0..@characters.size { visit(index, rng.between(0, highest)) }
}

simd fn Orders.order_for(self, trial: Trial) -> [u8; 256] {
  var rng = copy trial.rng, scores = [0; 256], order = [u8(0); 256]
  @draw_boosts(edit rng, (index, boost) => {
    scores[index] = @popularity[index] * (100 + boost) * 256 - index  // The first wins a tie.
  })

  // Counting the higher scores has no branches, so for so few it's quicker than a sort.
  for index, character in @characters {
    score = scores[index]
    order[scores[..@characters.size].count(other => other > score)] = character
  }

  order
}

// Roughly how long a trial takes. Each character costs a little, however rare it is.
fn Orders.work_for(self, trial: Trial) -> Int { @popularity[trial.kept..].sum(count => count + 4) }

// Each keyword needs a slot of its own, and no slot is below its keyword's length.
fn fewest_possible_slots(keywords: [Keyword]) -> Size {
  var next_free: Size = 0
  for length in keywords.map(keyword => keyword.size).sorted() {
    next_free = max(next_free, length) + 1
  }

  next_free
}

test fewest_possible_slots {
  []                       => 0
  ["do", "if", "for"]      => 5
  ["do", "if", "continue"] => 9
}
