// A table in which each keyword has a slot of its own.

import ./hash { Hash }
import ./keywords { Keyword }
import ./tokens { Token, Tokens }

pub type Table {
  pub readonly hash: Hash,
  pub readonly slots: List<Keyword?>,
  pub readonly tokens: Tokens? = none,
}
  // Each keyword is in the slot that its sum gives, so it can't be in two, or share one.
  claim every slot, held in @slots {
    if held is some(keyword) { @hash.slot_of(keyword) == slot }
  }

  // If there are tokens, then each keyword has one, and no other word does.
  claim if @tokens is some(given) { are_tokens_for(given, @slots) }

pub spec fn are_tokens_for(given: Tokens, slots: [Keyword?]) -> Bool {
  (every held in slots {
    if held is some(keyword) { given.has(keyword) }
  }) and (every keyword, _ in given { slots.has(some(keyword)) })
}

// Puts each keyword in its slot. Returns none if two of them need the same one, or if one needs a
// slot beyond `slot_count`.
pub fn Table.new(take hash: Hash, keywords: [Keyword], slot_count: Size) -> Table? {
  claim if result is some(made) { made.holds_exactly(keywords) and made.tokens is none }
  claim if result is none {
    (any keyword in keywords { (old hash).slot_of(keyword) >= slot_count })
      or (any i in 0..keywords.size {
        any j in 0..i {
          (old hash).slot_of(keywords[i]) == (old hash).slot_of(keywords[j])
        }
      })
  }

  var slots = List<Keyword?>.filled(slot_count, none)
  for keyword in keywords {
    sum = hash.slot_of(keyword)
    if sum >= slots.size { return none }
    slot = Int(sum)
    if slots[slot] is not none { return none }
    slots[slot] = keyword
  }

  Table { hash, slots }
}

// Returns none unless each keyword is in the slot that its sum gives.
pub fn Table.from_slots(take hash: Hash, take slots: List<Keyword?>) -> Table? {
  claim if result is some(made) {
    made.hash == old hash and made.slots == old slots and made.tokens is none
  }

  claim if result is none {
    any slot, held in old slots {
      held is some(keyword) and (old hash).slot_of(keyword) != slot
    }
  }

  for slot, held in slots {
    if held is some(keyword) and hash.slot_of(keyword) != slot { return none }
  }

  Table { hash, slots }
}

// Returns none unless the tokens are for just the table's keywords. They're put in the order of the
// slots, so that the order of a list's lines can't change the table.
pub fn Table.with_tokens(take self, given: Tokens) -> Table? {
  claim (result is not none) == are_tokens_for(given, old @slots)
  claim if result is some(made) {
    made.hash == old @hash
      and made.slots == old @slots
      and made.tokens is some(own)
      and own == given
  }

  if given.any((keyword, _) => @find(keyword) is none) { return none }
  var in_order = Tokens()
  for slot, held in @slots {
    invariant every done in @slots[..slot] {
      if done is some(keyword) { in_order.has(keyword) }
    }

    keyword = held else continue
    in_order[keyword] = try given.get(keyword)
  }

  Table { ..self, tokens: in_order }
}

// Returns none if the table has no tokens.
pub fn Table.token_of(self, keyword: Keyword) -> read Token? { (try @tokens).get(keyword) }

pub spec fn Table.holds_exactly(self, keywords: [Keyword]) -> Bool {
  (every keyword in keywords { @slots.has(some(keyword)) })
    and (every held in @slots {
      if held is some(keyword) { keywords.has(keyword) }
    })
}

// Returns the keywords in the order of their slots.
pub fn Table.keywords(self) -> List<Keyword> { @slots.filter_map(held => held) }

// The plain lookup, which says what a table means. Returns the word's slot if it's a keyword.
pub inline fn Table.find(self, word: [u8]) -> Size? {
  claim (result is not none)
    == any held in @slots { held is some(keyword) and keyword.bytes == word }
  claim if result is some(slot) { @slots[slot] is some(keyword) and keyword.bytes == word }
  claim is_same_word.calls.size <= 1
  claim never panics
  claim never allocates

  sum = @hash.slot_of(word)
  if sum >= @slots.size { return none }
  slot = Size(sum)
  if @slots[slot] is some(keyword) and is_same_word(keyword, word) { slot } else { none }
}

// The one full string comparison of a lookup.
fn is_same_word(keyword: [u8], word: [u8]) -> Bool { keyword == word }
