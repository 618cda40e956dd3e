// Assigns each character a number, so that no two keywords have the same sum.

import masks
import ./effort { Effort }
import ./hash { Numbers }
import ./keywords { Keyword }
import ./plan { Finish, Plan, Step }
import ./uses { Uses }

// What each slot of the table costs, so that the effort also limits the memory.
const steps_per_slot = 16

// This many numbers are tried at once.
const batch_size = 64

// A batch of numbers takes a keyword to slots that are as far apart as it counts the character. Up
// to this distance, vectors can read them.
const max_stride = 4

// Numbers for the characters, and the slot that they give each keyword.
pub type Assignment {
  pub readonly numbers: Numbers,
  pub readonly slot_count: Size,
  slots: List<Int>,  // for each keyword
}

// Starts with every number at 0, so each keyword's slot is its length.
pub fn Assignment.new(keywords: [Keyword]) -> Assignment {
  slots: List<Int> = keywords.map(keyword => keyword.size)
  Assignment { numbers: [0; 256], slot_count: slots_needed(slots), slots }
}

simd fn slots_needed(slots: [Int]) -> Size {
  var last = -1
  for slot in slots { last = max(last, slot) }
  last + 1
}

pub fn Assignment.copy_from(edit self, other: Assignment) {
  (@numbers, @slot_count) = (other.numbers, other.slot_count)
  @slots.copy_from(other.slots)
}

// Takes these characters' numbers from another assignment, which has the same ones for the rest.
pub fn Assignment.adopt(
  edit self,
  uses: Uses,
  characters: [u8],
  numbers: Numbers,
  slot_count: Size,
) {
  for character in characters { _ = @set(uses, character, numbers[character]) }
  @slot_count = slot_count
}

// Gives each of the plan's characters in turn the smallest number that works. This never has to go
// back: a pair of keywords is settled by the last character that they count differently, and rules
// out at most one number for it. A pair that counts all of these characters alike is left as it
// was.
//
// If the effort runs out, the remaining characters have 0, and some keywords may share a slot.
pub fn Assignment.assign(
  edit self,
  uses: Uses,
  planned: Plan,
  edit board: Board,
  edit effort: Effort,
) {
  for step in planned.steps { _ = @set(uses, step.character, 0) }
  @slot_count = slots_needed(@slots)
  board.clear()
  for step in reverse planned.steps {
    // The price is that of looking at every keyword and every pair. It decides where a search
    // ends, so changing it would change the tables.
    effort.spend(8 * @slots.size + @slot_count / 64 + i128(step.pair_count))
    board.settle(planned.members[..step.settled], @slots, @slot_count)
    number = board.smallest_number(planned, step, @slots, @slot_count)
    slot_count = max(@slot_count, @set(uses, step.character, u32(number)))
    effort.spend(steps_per_slot * i128(slot_count - @slot_count)) catch out_of_effort {
      _ = @set(uses, step.character, 0)
      fail out_of_effort
    }

    @slot_count = slot_count
  }
}

// Assigns every character, with the commonest first.
pub fn Assignment.assign_all(edit self, uses: Uses, edit effort: Effort) {
  var planned = Plan.new(), board = Board.new()
  planned.make(uses, uses.characters())
  @assign(uses, planned, edit board, edit effort)
}

// Returns how many slots the keywords that have moved need.
inline fn Assignment.set(edit self, uses: Uses, character: u8, number: u32) -> Int {
  change = Int(number) - Int(replace(edit @numbers[character], number))
  if change == 0 { return 0 }
  var last = 0
  edit slots = @slots[..]
  for run in uses.runs[character] {
    distance = run.times * change
    for keyword in run.keywords {
      slots[keyword] += distance
      last = max(last, slots[keyword])
    }
  }

  last + 1
}

// The memory that `assign` works in.
pub type Board {
  // 1 for each slot that one of the first `settled` members of the plan has, and otherwise 0.
  taken: List<u8> = [],
  settled: Size = 0,

  // A number is ruled out if the entry at the table's size plus that number is `stamp`. So a new
  // stamp clears them all.
  ruled_out: List<u8> = [],
  stamp: u8 = 0,
}

pub fn Board.new() -> Board { Board {} }

fn Board.clear(edit self) {
  @taken.clear()
  @settled = 0
}

fn Board.settle(edit self, members: [u32], slots: [Int], slot_count: Size) {
  @taken.grow_to(slot_count + max_stride * batch_size, 0)
  edit taken = @taken[..]
  for keyword in members[@settled..] { taken[slots[keyword]] = 1 }
  @settled = members.size
}

// Returns the smallest number that separates the keywords which no later character could.
fn Board.smallest_number(
  edit self,
  planned: Plan,
  step: Step,
  slots: [Int],
  slot_count: Size,
) -> Size {
  if @stamp == u8.max_value() {
    @ruled_out.fill(0)
    @stamp = 0
  }

  // Two keywords can't meet at a number that's larger than the distance between their slots.
  @stamp += 1
  @ruled_out.grow_to(2 * slot_count + batch_size + 1, 0)
  rule_out(planned, step, slots, slot_count, @stamp, edit @ruled_out)
  finishes = planned.finishes[step.finishes.start..step.finishes.end]
  @first_free(finishes, planned.members, slots, slot_count)
}

// Marks each number at which a faster keyword would land on a slower one. So that there's no
// branch, a pair that never meets marks a number that's too low or too high to be tried.
simd fn rule_out(
  planned: Plan,
  step: Step,
  slots: [Int],
  slot_count: Size,
  stamp: u8,
  edit ruled_out: [u8],
) {
  members = planned.members[..]
  planned.each_meeting(step, meeting => {
    faster = members[meeting.faster.start..meeting.faster.end]
    slower = members[meeting.slower.start..meeting.slower.end]
    if meeting.gain == 1 {
      // This is by far the commonest case, and it needs no division.
      for mover in faster {
        edit by_slot = ruled_out[slot_count - slots[mover]..]
        for other in slower { by_slot[slots[other]] = stamp }
      }
    } else {
      gain = Divisor.new(meeting.gain)
      for mover in faster {
        for other in slower {
          number = min(gain.divide(slots[other] - slots[mover]), u64(slot_count + 1))
          ruled_out[slot_count + Int(number)] = stamp
        }
      }
    }
  })
}

// Divides by a multiplication, with the inverse of the divisor's odd part modulo 2^64.
type Divisor { twos: Int, inverse: u64 }

inline fn Divisor.new(divisor: Size) -> Divisor {
  if divisor < small_divisors.size { small_divisors[divisor] } else { work_out(divisor) }
}

const small_divisors: List<Divisor> = List.filled_by(64, divisor => work_out(max(divisor, 1)))

// Each of Newton's steps doubles the number of bits that are right, starting from 3.
fn work_out(divisor: Size) -> Divisor {
  twos = divisor.trailing_zeros()
  odd = u64(divisor >> twos)
  var inverse = odd
  for _ in 0..5 { inverse = inverse *% (2 -% odd *% inverse) }
  Divisor { twos, inverse }
}

// If the distance is negative or isn't a multiple, the result is about 2^64 over the divisor, or
// more.
inline fn Divisor.divide(self, distance: Int) -> u64 {
  (u64.wrap(distance) *% @inverse).rotate_right(@twos)
}

// Returns the first number that isn't ruled out, and puts no finishing keyword in a taken slot.
simd fn Board.first_free(
  self,
  finishes: [Finish],
  members: [u32],
  slots: [Int],
  slot_count: Size,
) -> Size {
  taken = @taken[..]
  rare = finishes[..finishes.count(finish => finish.times > max_stride)]
  for first in 0..=slot_count by batch_size {
    var blocked = [u8(0); batch_size]
    stamps = @ruled_out[slot_count + first..][..batch_size]
    for k in 0..batch_size {
      blocked[k] = if stamps[k] == @stamp { 1 } else { 0 }
    }

    for finish in reverse finishes[rare.size..] {
      movers = members[finish.members.start..finish.members.end]
      match finish.times {
        1 => block<1>(movers, slots, taken, first, edit blocked)
        2 => block<2>(movers, slots, taken, first, edit blocked)
        3 => block<3>(movers, slots, taken, first, edit blocked)
        else => block<4>(movers, slots, taken, first, edit blocked)
      }

      if masks.bitmask_x64(k => blocked[k] == 0) == 0 { break }
    }

    var free = masks.bitmask_x64(k => blocked[k] == 0)
    while free != 0 {
      number = first + masks.first_set_bit(free)
      if not rare.any(finish => {
        distance = finish.times * number
        members[finish.members.start..finish.members.end].any(
          keyword => taken[min(slots[keyword] + distance, slot_count)] != 0
        )
      }) {
        return number
      }

      free = masks.clear_first_set_bit(free)
    }
  }

  panic("the last number can't be ruled out")
}

// Blocks each number of the batch that would put one of the movers in a taken slot. The end of
// `taken` is all zeros, so it stands for the slots beyond it.
inline fn block<times>(
  movers: [u32],
  slots: [Int],
  taken: [u8],
  first: Int,
  edit blocked: [u8; batch_size],
) {
  for keyword in movers {
    at = min(slots[keyword] + times * first, taken.size - times * batch_size)
    row = taken[at..at + times * batch_size]
    for k in 0..batch_size { blocked[k] |= row[times * k] }
  }
}
