import ./samples

// This is made by hand, so that tuning the search doesn't change what's expected here.
fn sample(chosen: List<Position>) -> Table {
  var numbers = [u32(0); 256]
  numbers['b'] = 1
  Table.new(Hash { positions: chosen, numbers }, ["aa", "ab", "ba", "c"], 8)
    else panic("these don't collide")
}

test "each position is explained by the keywords that need it" {
  expect summary(sample([Position { offset: 1 }, Position { offset: -2, weight: 2 }])) == """
    4 keywords in 8 slots

    By length alone, 3 keywords look alike, such as "aa" and "ab".
    So a word's slot is its length plus the numbers of these characters, if it has them:
      the 2nd                      without it, "aa" and "ab" look alike
      the 2nd from the end, twice  without it, "aa" and "ba" look alike

    The numbers, with 0 for any other character:
      a=0  b=1

    """
}

test "a position that isn't needed is said not to be" {
  chosen: List<Position> = [
    Position { offset: 0 },
    Position { offset: 1, weight: 2 },
    Position { offset: 7 },
  ]
  expect summary(sample(chosen)).contains("the 8th         without it, no keywords look alike\n")
}

test "each keyword's sum is worked out" {
  expect sums(sample([Position { offset: 1 }, Position { offset: -2, weight: 2 }])) == """
    Slot  Keyword  Sum
       1  c        1
       2  aa       2 + 0 (a) + 2*0 (a)
       3  ab       2 + 1 (b) + 2*0 (a)
       4  ba       2 + 0 (a) + 2*1 (b)

    """
}

// Every number is 0, so the keywords' lengths have to differ.
fn by_length(list: [Keyword], chosen: List<Position> = []) -> Table {
  slot_count = 1 + (list.map(keyword => keyword.size).max() else 0)
  Table.new(Hash { positions: chosen, numbers: [0; 256] }, list, slot_count)
    else panic("these don't collide")
}

test "a very long keyword doesn't widen the other keywords' lines" {
  long = Keyword("k".repeat(1000))
  expect sums(by_length(["if", "continue", long])) == """
    Slot  Keyword   Sum
       2  if        2
       8  continue  8
    1000  {long}  1000

    """
}

test "each token is beside its keyword, and a very long one doesn't widen the other lines" {
  long = "T".repeat(100)
  given = samples.tokens_in("if 7\nfür T_LOOP\ncontinue {long}")
  source = samples.with_tokens(by_length(given.keys()), given)
  expect sums(source) == """
    Slot  Keyword   Token   Sum
       2  if        7       2
       4  für       T_LOOP  4
       8  continue  {long}  8

    """
}

test "a keyword adds no more to the explanation than itself and a terminal's line" (
  lengths: List<u8>,
) {
  list = Set.of(lengths).keys().map(length => Keyword("k".repeat(1 + 2 * Int(length))))
  source = by_length(list, [Position { offset: -1 }])
  expect summary(source).size + sums(source).size <= 400 + list.sum(keyword => keyword.size + 80)
}

test "a table from elsewhere is explained in good time, however many positions it has" {
  list = List.filled_by(30, n => Keyword("k".repeat(n + 1)))
  chosen = List.filled_by(30_000, offset => Position { offset })
  expect summary(by_length(list, chosen)).count("without it, no keywords look alike") == chosen.size
}

type Shape = many_keywords | long_keyword | many_offsets | one_offset_many_times

// A table that's large in just one way. Work that grows as its square can't end within a test.
fn large(shape: Shape) -> Table {
  size = 1 << 16
  few = List.filled_by(30, n => Keyword("k".repeat(n + 1)))
  match shape {
    :many_keywords => {
      var numbers = [u32(0); 256]
      numbers['1'] = 1
      bits = List.filled_by(16, offset => Position { offset, weight: u32(1) << offset })
      Table.new(Hash { positions: bits, numbers }, samples.binary(16), 16 + size)
        else panic("each has its own binary number")
    }
    :long_keyword => by_length(few + [Keyword("k".repeat(16 * size))], [Position { offset: -1 }])
    :many_offsets => by_length(few, List.filled_by(size, n => Position { offset: -1 - n }))
    :one_offset_many_times => by_length(few, List.filled(size, Position { offset: 29 }))
  }
}

test "a table that's large in any way gets a line for each position and each keyword" {
  source = large(each(Shape.all))
  expect summary(source).count("without it") == source.hash.positions.size
  expect sums(source).lines().size == 1 + source.keywords().size
}

test describe {
  Position { offset: 0 }               => "the first"
  Position { offset: -1, weight: 3 }   => "the last, 3 times"
  Position { offset: 2 }               => "the 3rd"
  Position { offset: 11 }              => "the 12th"
  Position { offset: -21 }             => "the 21st from the end"
  Position { offset: Int.max_value() } => "the 9223372036854775808th"
}
