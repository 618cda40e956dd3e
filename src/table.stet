// A table in which each keyword has a slot of its own.

import ./hash { Hash }
import ./keywords { Keyword }

pub type Table { pub readonly hash: Hash, pub readonly slots: List<Keyword?> }
  // Each keyword is in the slot that its sum gives, so it can't be in two, or share one.
  claim every slot, held in @slots {
    if held is some(keyword) { @hash.slot_of(keyword) == slot }
  }

// Puts each keyword in its slot. Returns none if two of them need the same one, or if one needs a
// slot beyond `slot_count`.
pub fn Table.new(take hash: Hash, keywords: [Keyword], slot_count: Size) -> Table? {
  claim if result is some(made) { made.holds_exactly(keywords) }
  claim if result is none {
    (any keyword in keywords { (old hash).slot_of(keyword) >= slot_count })
      or (any i in 0..keywords.size {
        any j in 0..i {
          (old hash).slot_of(keywords[i]) == (old hash).slot_of(keywords[j])
        }
      })
  }

  var slots = List<Keyword?>.filled(slot_count, none)
  for keyword in keywords {
    sum = hash.slot_of(keyword)
    if sum >= slots.size { return none }
    slot = Int(sum)
    if slots[slot] is not none { return none }
    slots[slot] = keyword
  }

  Table { hash, slots }
}

// Returns none unless each keyword is in the slot that its sum gives.
pub fn Table.from_slots(take hash: Hash, take slots: List<Keyword?>) -> Table? {
  claim if result is some(made) { made.hash == old hash and made.slots == old slots }
  claim if result is none {
    any slot, held in old slots {
      held is some(keyword) and (old hash).slot_of(keyword) != slot
    }
  }

  for slot, held in slots {
    if held is some(keyword) and hash.slot_of(keyword) != slot { return none }
  }

  Table { hash, slots }
}

pub spec fn Table.holds_exactly(self, keywords: [Keyword]) -> Bool {
  (every keyword in keywords { @slots.has(some(keyword)) })
    and (every held in @slots {
      if held is some(keyword) { keywords.has(keyword) }
    })
}

// Returns the keywords in the order of their slots.
pub fn Table.keywords(self) -> List<Keyword> { @slots.filter_map(held => held) }

// The plain lookup, which says what a table means. Returns the word's slot if it's a keyword.
pub inline fn Table.find(self, word: [u8]) -> Size? {
  claim (result is not none)
    == any held in @slots { held is some(keyword) and keyword.bytes == word }
  claim if result is some(slot) { @slots[slot] is some(keyword) and keyword.bytes == word }
  claim is_same_word.calls.size <= 1
  claim never panics
  claim never allocates

  sum = @hash.slot_of(word)
  if sum >= @slots.size { return none }
  slot = Size(sum)
  if @slots[slot] is some(keyword) and is_same_word(keyword, word) { slot } else { none }
}

// The one full string comparison of a lookup.
fn is_same_word(keyword: [u8], word: [u8]) -> Bool { keyword == word }
