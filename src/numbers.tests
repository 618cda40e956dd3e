import ./hash { Hash, Position }
import ./positions
import ./samples { Spellings }

fn ample() -> Effort { Effort.new(100_000_000) }

// The plain version counts up from 0 until no two keywords that have the same later characters
// share a slot.
fn plain_numbers(keywords: [Keyword], chosen: [Position], order: [u8]) -> Numbers {
  var hash = Hash { positions: chosen, numbers: [0; 256] }
  for done, character in order {
    later = order[done + 1..]
    while Set.of(keywords.map(word => (hash.slot_of(word), counts(word, chosen, later)))).size
        < keywords.size {
      hash.numbers[character] += 1
    }
  }

  hash.numbers
}

fn counts(word: Str, chosen: [Position], characters: [u8]) -> List<Int> {
  characters.map(
    character => chosen.filter(at => at.character_in(word) == character).sum(at => Int(at.weight))
  )
}

fn assign_all(keywords: [Keyword], counted: Uses) -> Assignment {
  var assignment = Assignment.new(keywords), effort = ample()
  assignment.assign_all(counted, edit effort)
  assignment
}

fn expect_plain_numbers(keywords: [Keyword]) {
  var effort = ample()
  chosen = positions.choose(keywords, edit effort)
  counted = Uses.new(keywords, chosen)
  assignment = assign_all(keywords, counted)
  expect assignment.numbers == plain_numbers(keywords, chosen, counted.characters())

  hash = Hash { positions: chosen, numbers: assignment.numbers }
  expect assignment.slots == keywords.map(keyword => Int(hash.slot_of(keyword)))
  expect Set.of(assignment.slots).size == keywords.size
}

test "each character gets the smallest number that works" (spellings: Spellings) {
  expect_plain_numbers(samples.list_of(spellings))
}

test "so it does for a real language" { expect_plain_numbers(samples.python()) }

test "numbers worked by hand" {
  // "i" is the commonest, so it gets 0. Then "d" avoids slot 2, and "f" avoids slots 3 and 4.
  list: List<Keyword> = ["do", "for", "if", "impl"]
  expect assign_all(list, Uses.new(list, [Position { offset: 0 }])).slots == [3, 5, 2, 4]
}

test "a distance is divided exactly, or gives a number that's too large to try" (
  distance: i32,
  small: u8,
) {
  divisor = 1 + Int(small)
  quotient = Divisor.new(divisor).divide(distance)
  if distance >= 0 and distance % divisor == 0 {
    expect quotient == u64(distance / divisor)
  } else {
    expect quotient > 1 << 50
  }
}
