// Assigns each character a number, so that no two keywords have the same sum.

import ./effort { Effort }
import ./hash { Numbers, Position }
import ./keywords { Keyword }
import ./positions { random_numbers }

// What each slot of the table costs, so that the effort also limits the memory.
const steps_per_slot = 16

// Says that a keyword's sum counts some character's number this many times.
data Use { keyword: Size, times: Size }

// Numbers for the characters, and the slot that they give each keyword.
pub type Assignment {
  uses: Frozen<List<List<Use>>>,  // for each character, with the highest `times` first
  pub readonly numbers: Numbers,
  slots: List<Size>,  // for each keyword
}

// Starts with every number at 0, so each keyword's slot is its length.
pub fn Assignment.new(keywords: [Keyword], positions: [Position]) -> Assignment {
  var uses = List.filled(256, List<Use>())
  for index, keyword in keywords {
    for position in positions {
      character = position.character_in(keyword) else continue
      if edit uses[character].last() is some(last) and last.keyword == index {
        last.times += position.weight
      } else {
        uses[character].push(Use { keyword: index, times: position.weight })
      }
    }
  }

  for edit row in uses { row.sort_by(use => -use.times) }
  slots: List<Size> = keywords.map(keyword => keyword.size)
  Assignment { uses: Frozen.of(uses), numbers: [0; 256], slots }
}

pub fn Assignment.slot_count(self) -> Size {
  if @slots.max() is some(last) { last + 1 } else { 0 }
}

// Returns how many keywords have this character at a chosen position.
pub fn Assignment.popularity(self, character: u8) -> Size { @uses[character].size }

// Returns the characters that need a number, with the commonest first. That's a good order to
// assign them in, since the last ones have the most keywords to avoid.
pub fn Assignment.characters(self) -> List<u8> {
  used = List.filled_by(256, i => u8(i)).filter(character => @popularity(character) > 0)
  used.sorted_by(character => -@popularity(character))
}

// Gives each of these characters in turn the smallest number that works. This never has to go back:
// a pair of keywords is settled by the last character that they count differently, and rules out at
// most one number for it. A pair that counts all of these characters alike is left as it was.
//
// If the effort runs out, the remaining characters have 0, and some keywords may share a slot.
pub fn Assignment.assign(edit self, characters: [u8], edit effort: Effort) {
  // For each keyword, a fingerprint of its characters that are still waiting for a number.
  var waiting = List.filled(@slots.size, u64(0))
  for character in characters {
    @set(character, 0)
    for use in @uses[character] {
      waiting[use.keyword] = waiting[use.keyword] +% print_of(character, use)
    }
  }

  for character in characters {
    for use in @uses[character] {
      waiting[use.keyword] = waiting[use.keyword] -% print_of(character, use)
    }

    number = @smallest_number(character, waiting, edit effort)
    effort.spend(steps_per_slot * @growth(character, number))
    @set(character, u32(number))
  }
}

fn print_of(character: u8, use: Use) -> u64 { random_numbers[character] *% u64(use.times) }

fn Assignment.set(edit self, character: u8, number: u32) {
  change = Int(number) - Int(@numbers[character])
  for use in @uses[character] { @slots[use.keyword] += use.times * change }
  @numbers[character] = number
}

// Returns how many more slots the table would need if the character's 0 became this number.
fn Assignment.growth(self, character: u8, number: Size) -> i128 {
  count = @slot_count()
  var growth = i128(0)
  for use in @uses[character] {
    growth = max(growth, i128(use.times) * number + @slots[use.keyword] + 1 - count)
  }

  growth
}

// A keyword whose slot is `slot + times * number`, as one character's number is varied.
data Mover { slot: Size, times: Size }

// Returns the smallest number that separates the keywords which no waiting character could.
fn Assignment.smallest_number(self, character: u8, waiting: [u64], edit effort: Effort) -> Size {
  slot_count = @slot_count()
  effort.spend(8 * @slots.size + slot_count / 64)

  // Two keywords can't meet at a number that's larger than the distance between their slots.
  var is_ruled_out = List.filled(slot_count + 1, false)
  for _, movers in @rivals(character, waiting) {
    var faster_count = 0
    for run in movers.chunks_by(mover => mover.times) {
      effort.spend(i128(faster_count) * run.size)
      for faster in movers[..faster_count] { rule_out_meetings(faster, run, edit is_ruled_out) }
      faster_count += run.size
    }
  }

  is_ruled_out.find(false) else panic("the last number can't be ruled out")
}

// Groups the keywords that wait for the same characters, with the fastest movers first. A group in
// which none has this character is left out.
fn Assignment.rivals(self, character: u8, waiting: [u64]) -> Map<u64, List<Mover>> {
  var groups = Map<u64, List<Mover>>(), is_grouped = List.filled(@slots.size, false)
  for use in @uses[character] {
    mover = Mover { slot: @slots[use.keyword], times: use.times }
    groups.get_or_insert(waiting[use.keyword], []).push(mover)
    is_grouped[use.keyword] = true
  }

  for keyword, slot in @slots {
    if not is_grouped[keyword] and edit groups.get(waiting[keyword]) is some(group) {
      group.push(Mover { slot, times: 0 })
    }
  }

  groups
}

// Marks each number at which `faster` would land on one of `slower`, which all move at one speed.
fn rule_out_meetings(faster: Mover, slower: [Mover], edit is_ruled_out: [Bool]) {
  gain = faster.times - slower[0].times
  for mover in slower {
    distance = mover.slot - faster.slot
    if distance < 0 { continue }
    if gain == 1 {
      is_ruled_out[distance] = true  // This is by far the commonest case, and it needs no division.
    } else if distance % gain == 0 {
      is_ruled_out[distance / gain] = true
    }
  }
}
