// The whole search, from a list of keywords to a table.

import ./effort { Effort, OutOfEffort }
import ./hash { Hash }
import ./keywords { Keyword }
import ./numbers { Assignment }
import ./positions
import ./shrink
import ./table { Table }
import ./uses { Uses }

// The keywords of each group still shared a slot when the effort ran out.
pub data Unseparated { groups: List<List<Keyword>> }

pub fn build(keywords: [Keyword], steps: Size) -> Table fails Unseparated {
  claim if succeeds { result.holds_exactly(keywords) }

  // It only gives up if the search left keywords in the same slot, and then it names just those.
  claim if fails Unseparated { groups } {
    groups.size > 0 and are_the_clashes(groups, keywords, separate(keywords, steps).hash)
  }

  claim if fails { separate(keywords, steps).effort.steps_left == 0 }

  Attempt { hash, counted, assignment, effort } = separate(keywords, steps)

  // The numbers so far may be enough even if the effort ran out, so the slots decide.
  crowded = sharing_a_slot(keywords, hash)
  if not crowded.is_empty() {
    if effort.steps_left > 0 {
      panic("a search with effort to spare separates the keywords")
    }

    fail Unseparated { groups: crowded }
  }

  var effort_left = copy effort
  smallest = shrink.shrink(keywords, counted, assignment, edit effort_left)
  shrunk = Hash { positions: hash.positions, numbers: smallest.numbers }
  Table.new(shrunk, keywords, smallest.slot_count) else panic("shrinking keeps the keywords apart")
}

// How far the search had got when it had separated the keywords, or run out of effort.
data Attempt { hash: Hash, counted: Uses, assignment: Assignment, effort: Effort }

fn separate(keywords: [Keyword], steps: Size) -> Attempt {
  var effort = Effort.new(steps)
  chosen = positions.choose(keywords, edit effort)
  counted = Uses.new(keywords, chosen)
  var assignment = Assignment.new(keywords)
  assignment.assign_all(counted, edit effort) catch OutOfEffort(_) {}
  hash = Hash { positions: chosen, numbers: assignment.numbers }
  Attempt { hash, counted, assignment, effort }
}

fn sharing_a_slot(keywords: [Keyword], hash: Hash) -> List<List<Keyword>> {
  claim are_the_clashes(result, keywords, hash)

  keywords.group_by(keyword => hash.slot_of(keyword)).values().filter(group => group.size > 1)
}

// Each group is all of the list's keywords that have some slot, and there's one group for each slot
// that two or more of them have.
spec fn are_the_clashes(groups: [List<Keyword>], keywords: [Keyword], hash: Hash) -> Bool {
  (every group in groups {
    group.size > 1 and group == slot_mates(group[0], keywords, hash)
  })
    and (every keyword in keywords {
      if slot_mates(keyword, keywords, hash).size > 1 {
        any group in groups { group.has(keyword) }
      }
    })
    and (every j in 0..groups.size {
      every i in 0..j { hash.slot_of(groups[i][0]) != hash.slot_of(groups[j][0]) }
    })
}

spec fn slot_mates(keyword: Keyword, keywords: [Keyword], hash: Hash) -> [Keyword] {
  keywords.filter(other => hash.slot_of(other) == hash.slot_of(keyword))
}

// The table that a search builds accepts its keywords, each in a different slot, and nothing else.
pub proof fn accepts_just_the_keywords(keywords: [Keyword], steps: Size, word: [u8], other: [u8]) {
  claim if build(keywords, steps) returns built {
    (built.find(word) is not none) == any keyword in keywords { keyword.bytes == word }
  }

  claim if build(keywords, steps) returns built {
    if built.find(word) is some(slot) and word != other { built.find(other) != slot }
  }
}
