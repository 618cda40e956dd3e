import ./samples { Spellings }

fn chosen_for(keywords: [Keyword]) -> List<Position> {
  var effort = Effort.new(100_000_000)
  choose(keywords, edit effort)
}

// The plain version of "no two look alike", with sorted characters in place of fingerprints.
fn tells_apart(keywords: [Keyword], positions: [Position]) -> Bool {
  var seen = Set<(Int, List<u8>)>()
  for keyword in keywords {
    var characters = List<u8>()
    for position in positions {
      index = if position.offset < 0 { keyword.size + position.offset } else { position.offset }
      if 0 <= index < keyword.size { characters.grow_by(position.weight, keyword[index]) }
    }

    seen.add((keyword.size, characters.sorted()))
  }

  seen.size == keywords.size
}

fn expect_all_needed_and_enough(keywords: [Keyword]) {
  chosen = chosen_for(keywords)
  expect tells_apart(keywords, chosen)
  for index in 0..chosen.size {
    expect not tells_apart(keywords, chosen[..index] + chosen[index + 1..])
  }
}

test "leaving a position out gives the lookalikes of the others" (
  spellings: Spellings,
  drawn: List<(i8, Weight)>,
) {
  list = samples.list_of(spellings)
  chosen = drawn.map(((offset, weight)) => Position { offset: offset % 6, weight })
  var index = 0
  leave_out_each(list, chosen, (position, alike) => {
    expect position == chosen[index]
    expect alike == lookalikes(list, chosen[..index] + chosen[index + 1..])
    index += 1
  })

  expect index == chosen.size
}

test "no position is chosen if the lengths differ" {
  expect chosen_for(["if", "for", "else"]).is_empty()
}

test "a position is counted from whichever end tells more" {
  expect chosen_for(["ax", "bx", "ayx", "byx"]) == [Position { offset: 0 }]
  expect chosen_for(["xa", "xb", "xya", "xyb"]) == [Position { offset: -1 }]
}

test "a difference deep inside long keywords is found" {
  padding = "x".repeat(200)
  expect chosen_for(["{padding}a{padding}", "{padding}b{padding}"]) == [Position { offset: 200 }]
}

test "anagrams make a position count twice" {
  expect chosen_for(["aa", "ab", "ba"])
    == [Position { offset: 0 }, Position { offset: -1, weight: 2 }]
}

test "a list that's full of anagrams reads no character twice" {
  length = each(1..=6)
  expect_all_needed_and_enough(samples.binary(length))
  expect chosen_for(samples.binary(length)).size == length
}

// Trying every set of plain positions shows that no fewer would do.
test "real languages need few positions" {
  expect chosen_for(samples.c()).size == 2
  expect chosen_for(samples.python()).size == 2
  expect chosen_for(samples.sql()).size == 4
}

test "the positions tell any list apart, and each is needed" (spellings: Spellings) {
  expect_all_needed_and_enough(samples.list_of(spellings))
}

fn plain_pairs(keywords: [Keyword], positions: [Position], edit effort: Effort) -> Int {
  effort.spend(16 * keywords.size)
  groups = keywords.group_by(keyword => fingerprint(keyword, positions)).values()
  groups.sum(group => group.size * (group.size - 1) / 2)
}

fn plain_most_telling(keywords: [Keyword], chosen: [Position], edit effort: Effort) -> Position? {
  effort.spend(keywords.size * chosen.size + keywords.sum(keyword => keyword.size))
  var offsets = Set<Int>()
  for _, group in keywords.group_by(keyword => fingerprint(keyword, chosen)) {
    for keyword in group {
      for index, character in keyword.bytes {
        if group[0][index] != character { offsets.extend([index, index - keyword.size]) }
      }
    }
  }

  if offsets.is_empty() { return none }
  nearest = offsets.keys().sorted_by(offset => (max(offset, -1 - offset), offset < 0))
  candidates = nearest.first_items(64).sorted_by(offset => chosen.all(at => at.offset != offset))
  var fewest = plain_pairs(keywords, chosen, edit effort)
  var best: Position? = none
  var weight: Weight = 1
  while best is none {
    for offset in candidates {
      pairs = plain_pairs(keywords, chosen + [Position { offset, weight }], edit effort)
      if pairs < fewest { (fewest, best) = (pairs, Position { offset, weight }) }
    }

    weight += 1
  }

  best
}

fn expect_plain_choices(keywords: [Keyword]) {
  var chosen = List<Position>(), effort = Effort.new(100_000_000), plain_effort = copy effort
  loop {
    next = most_telling(keywords, chosen, edit effort)
    expect next == plain_most_telling(keywords, chosen, edit plain_effort)
    expect effort.steps_left == plain_effort.steps_left
    add(edit chosen, next else return)
  }
}

test "each position is the plain version's choice, for the same effort" (spellings: Spellings) {
  expect_plain_choices(samples.list_of(spellings))
}

test "so it is for a real language, and with more offsets than are compared" {
  expect_plain_choices(samples.sql())
  expect_plain_choices(List.filled_by(9, n => Keyword("a".repeat(9 * n) + "b".repeat(80 - 9 * n))))
}
