import ./samples { Spellings }
import ./search

fn table_for(list: [Keyword]) -> Table { search.build(list, 300_000) }

// The checksum was worked out by another program's CRC-32.
const by_hand = `{"positions":[{"offset":-1,"weight":2}],"numbers":{"f":1},"slots":[null,null,"do",null,"if"],"checksum":3889518360}`

test "a file that's written by hand" {
  loaded = decode(by_hand)
  expect loaded.find("do") == 2 and loaded.find("if") == 4 and loaded.find("of") is none
  expect encode(loaded) == json.pretty(by_hand) + "\n"
}

test "a table comes back as it was saved" (spellings: Spellings, extra: List<Keyword>) {
  built = table_for(Set.of(samples.list_of(spellings) + extra.first_items(4)).keys())
  loaded = decode(encode(built))
  expect loaded.hash == built.hash and loaded.slots == built.slots
}

test "a file with any bit flipped is refused" {
  file = encode(table_for(["aa", "ab", "ba", "né", "nè", `"\"`]))
  for bit in 0..8 * file.size {
    var damaged = copy file.bytes
    damaged[bit / 8] ^= u8(1) << (bit % 8)
    expect decode(damaged) fails _
  }
}

test "a file that's cut short is refused" {
  for size in 0..by_hand.size { expect decode(by_hand[..size]) fails :unreadable(_) }
}

// Changes the file, and then gives it the right checksum.
fn forged(before: Str, after: Str) -> Text {
  var saved = json.decode_saved<SavedTable>(by_hand.replace(before, after))
  saved.checksum = saved.expected_checksum()
  json.encode(saved)
}

test "a wrong table is refused even with the right checksum" {
  expect decode(by_hand.replace("do", "go")) fails :wrong_checksum
  expect decode(forged(`"f":1`, `"ff":1`)) fails :unknown_character
  expect decode(forged(`"f":1`, each(`"f":0`, `"f":4294967295`))) fails :misplaced_keyword
  expect decode(forged(`null,"do"`, each(`"do",null`, `"do","do"`))) fails :misplaced_keyword
  expect decode(forged("-1", "-9223372036854775808")) fails :misplaced_keyword
}
