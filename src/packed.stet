// A table as a few flat arrays, which compile to little data and need no pointers to be set up.

import ./keywords { Keyword }
import ./table { Table }

// A keyword's *entry* counts from 1, in the order of the slots.
pub data Packed {
  entries: List<Size> = [],  // by slot, with 0 for an empty one
  ends: List<Size> = [0],    // where each entry ends in `text`, and so where the next one starts
  text: List<u8> = [],
  tokens: List<Text> = [],  // for the entries from 1 on, if the table has them
}

pub fn Packed.of(source: Table) -> Packed {
  claim result.entries.size == source.slots.size
  claim every slot in 0..source.slots.size { result.has_slot(source, slot) }

  var made = Packed {}
  for slot, held in source.slots {
    invariant made.entries.size == slot and made.ends.last() == made.text.size
    invariant source.tokens is none or made.tokens.size == made.ends.size - 1
    invariant every done in 0..slot { made.has_slot(source, done) }

    made.entries.push(if held is none { 0 } else { made.ends.size })
    keyword = held else continue
    made.text.extend(keyword)
    made.ends.push(made.text.size)
    if source.token_of(keyword) is some(token) { made.tokens.push(token) }
  }

  made
}

// The slot's entry leads to the keyword that the table has there, and to that keyword's token.
spec fn Packed.has_slot(self, source: Table, slot: Int) -> Bool {
  entry = @entries.get(slot) else return false
  some(some(keyword)) = source.slots.get(slot) else return entry == 0
  1 <= entry < @ends.size
    and @ends[entry - 1] <= @ends[entry] <= @text.size
    and @text[@ends[entry - 1]..@ends[entry]] == keyword.bytes
    and (if source.token_of(keyword) is some(token) { @tokens.get(entry - 1) == token })
}
