// Which keywords count each character's number, and how many times.

import ./hash { Position }
import ./keywords { Keyword }

// The keywords whose sums count some character's number this many times.
pub data Run { times: Size, keywords: List<u32> }

pub type Uses {
  pub readonly keyword_count: Size,
  pub readonly runs: [List<Run>; 256],  // for each character, with the highest `times` first
}

pub fn Uses.new(keywords: [Keyword], positions: [Position]) -> Uses {
  var runs = [List<Run>(); 256], times = [0; 256]
  for index, keyword in keywords {
    for position in positions {
      if position.character_in(keyword) is some(character) { times[character] += position.weight }
    }

    for position in positions {
      character = position.character_in(keyword) else continue
      count = replace(edit times[character], 0)
      if count == 0 { continue }
      if edit runs[character].first_where(run => run.times == count) is some(run) {
        run.keywords.push(u32(index))
      } else {
        runs[character].push(Run { times: count, keywords: [u32(index)] })
      }
    }
  }

  for edit row in runs { row.sort_by(run => -run.times) }
  Uses { keyword_count: keywords.size, runs }
}

// Returns how many keywords have this character at a chosen position.
pub fn Uses.popularity(self, character: u8) -> Int {
  @runs[character].sum(run => run.keywords.size)
}

// Returns the characters that need a number, with the commonest first. That's a good order to
// assign them in, since the last ones have the most keywords to avoid.
pub fn Uses.characters(self) -> List<u8> {
  used = List.filled_by(256, i => u8(i)).filter(character => @popularity(character) > 0)
  used.sorted_by(character => -@popularity(character))
}
