// The whole search, from a list of keywords to a table.

import ./effort { Effort, OutOfEffort }
import ./hash { Hash }
import ./keywords { Keyword }
import ./numbers { Assignment }
import ./positions
import ./shrink
import ./table { Table }
import ./uses { Uses }

// The keywords of each group still shared a slot when the effort ran out.
pub data Unseparated { groups: List<List<Keyword>> }

pub fn build(keywords: [Keyword], steps: Size) -> Table fails Unseparated {
  claim if succeeds { result.holds_exactly(keywords) }
  claim if fails Unseparated { groups } {
    groups.size > 0 and every group in groups { group.size > 1 }
  }

  var effort = Effort.new(steps)
  chosen = positions.choose(keywords, edit effort)
  counted = Uses.new(keywords, chosen)
  var assignment = Assignment.new(keywords)

  // The numbers so far may be enough even if the effort runs out, so the slots decide.
  assignment.assign_all(counted, edit effort) catch OutOfEffort(_) {}
  crowded = sharing_a_slot(keywords, Hash { positions: chosen, numbers: assignment.numbers })
  if not crowded.is_empty() { fail Unseparated { groups: crowded } }

  smallest = shrink.shrink(keywords, counted, assignment, edit effort)
  hash = Hash { positions: chosen, numbers: smallest.numbers }
  Table.new(hash, keywords, smallest.slot_count) else panic("shrinking keeps the keywords apart")
}

fn sharing_a_slot(keywords: [Keyword], hash: Hash) -> List<List<Keyword>> {
  keywords.group_by(keyword => hash.slot_of(keyword)).values().filter(group => group.size > 1)
}

// The table that a search builds accepts its keywords, each in a different slot, and nothing else.
pub proof fn accepts_just_the_keywords(keywords: [Keyword], steps: Size, word: [u8], other: [u8]) {
  claim if build(keywords, steps) returns built {
    (built.find(word) is not none) == any keyword in keywords { keyword.bytes == word }
  }

  claim if build(keywords, steps) returns built {
    if built.find(word) is some(slot) and word != other { built.find(other) != slot }
  }
}
