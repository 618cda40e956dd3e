import ./plain_search { PlainSearch }
import ./samples { Spelling, Spellings }

const ample = 300_000

test "any list gets a table that agrees with the list" (
  spellings: Spellings,
  others: List<Spelling>,
) {
  list = samples.list_of(spellings)
  built = build(list, ample)
  expect Set.of(list.filter_map(keyword => built.find(keyword))).size == list.size
  for other in others.map(samples.spell) {
    expect (built.find(other) is not none) == list.has(other)
  }
}

test "a list that's full of anagrams gets a table" {
  expect build(samples.binary(5), 10 * ample).slots.count(held => held is not none) == 32
}

test "effort makes a table smaller, down to a keyword in every slot from 2 up" {
  expect build(samples.c(), 30_000).slots.size == 38
  expect build(samples.c(), 100_000_000).slots.size == 2 + 32
  expect build(samples.python(), 100_000_000).slots.size == 2 + 35
}

test "with no effort, the keywords of one length are named" {
  _ = build(["do", "else", "for", "if", "int", "long", "while"], 0) catch unseparated {
    expect unseparated.groups == [["do", "if"], ["else", "long"], ["for", "int"]]
    return
  }

  expect false
}

test "keywords of different lengths take no effort" {
  expect build(["if", "for"], 0).slots == [none, none, "if", "for"]
}

test "wherever the effort runs out, there's a whole table or some keywords are named" {
  list = samples.c()
  var tables = 0, sizes = Set<Int>()
  for steps in 0..30_000 by 250 {
    built = build(list, steps) catch unseparated {
      named = unseparated.groups.flat_map(group => group)
      expect named.size >= 2 and unseparated.groups.all(group => group.size >= 2)
      expect Set.of(named).size == named.size and Set.of(list).has_all(Set.of(named))
      expect tables == 0  // More effort never loses a table.
      sizes.add(named.size)
      continue
    }

    expect list.all(keyword => built.find(keyword) is not none)
    tables += 1
  }

  // The names follow the search's progress, down to the last pair.
  expect tables > 0 and sizes.size > 3 and sizes.has(2)
}

fn expect_plain_outcome(list: [Keyword], steps: Size) {
  var effort = Effort.new(steps), function = Hash { positions: [], numbers: [0; 256] }
  function.positions = positions.choose(list, edit effort)
  plain = PlainSearch.new(list, function.positions)
  plain.assign(plain.characters(), edit function.numbers, edit effort) catch OutOfEffort(_) {}
  crowded = sharing_a_slot(list, function)
  built = build(list, steps) catch unseparated {
    expect unseparated.groups == crowded
    return
  }

  expect crowded.is_empty() and built.hash.numbers == plain.shrink(function.numbers, edit effort)
}

test "the search ends just as the plain version does" (spellings: Spellings, steps: u16) {
  expect_plain_outcome(samples.list_of(spellings), steps)
}

test "so it does for real languages, and for anagrams" {
  for steps in [9_000, 12_000, 15_000, 200_000] { expect_plain_outcome(samples.c(), steps) }
  expect_plain_outcome(samples.sql(), 800_000)
  expect_plain_outcome(samples.binary(6), 400_000)
}
