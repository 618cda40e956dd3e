import ./samples { Spellings, table_for }

// The checksum was worked out by another program's CRC-32.
const by_hand = `{"positions":[{"offset":-1,"weight":2}],"numbers":{"f":1},"slots":[null,null,"do",null,"if"],"checksum":3889518360}`

test "a file that's written by hand" {
  loaded = decode(by_hand)
  expect loaded.find("do") == 2 and loaded.find("if") == 4 and loaded.find("of") is none
  expect encode(loaded) == json.pretty(by_hand) + "\n"
}

const with_tokens = `{"positions":[{"offset":-1,"weight":2}],"numbers":{"f":1},"slots":[null,null,"do",null,"if"],"tokens":{"do":"T_DO","if":"7"},"checksum":2238502006}`

test "a file with tokens that's written by hand" {
  loaded = decode(with_tokens)
  expect loaded.token_of("do") == "T_DO" and loaded.token_of("if") == "7"
  expect encode(loaded) == json.pretty(with_tokens) + "\n"
}

test "a table whose tokens are lost or changed is refused" {
  field = `"tokens":{"do":"T_DO","if":"7"},`
  expect decode(
    with_tokens.replace(field, each("", `"tokens":{},`, `"tokens":{"if":"7"},`))
  ) fails :wrong_checksum
  expect decode(with_tokens.replace("T_DO", "T_GO")) fails :wrong_checksum
  expect decode(with_tokens.replace(`"7"`, each(`"07"`, `"7;"`, "7", "null"))) fails :unreadable(_)
  expect decode(by_hand.replace(`"checksum"`, `"tokens":null,"checksum"`)) fails :unreadable(_)
}

test "a table comes back as it was saved" (spellings: Spellings, extra: List<Keyword>) {
  built = table_for(samples.list_of(spellings) + extra.first_items(4))
  source = each(built, samples.with_any_tokens(built))
  loaded = decode(encode(source))
  expect loaded.hash == built.hash and loaded.slots == built.slots
  expect loaded.tokens == source.tokens
}

test "a file with any bit flipped is refused" {
  built = table_for(["aa", "ab", "ba", "né", "nè", `"\"`])
  file = encode(each(built, samples.with_any_tokens(built)))
  for bit in 0..8 * file.size {
    var damaged = copy file.bytes
    damaged[bit / 8] ^= u8(1) << (bit % 8)
    expect decode(damaged) fails _
  }
}

test "a file that's cut short is refused" {
  for size in 0..by_hand.size { expect decode(by_hand[..size]) fails :unreadable(_) }
}

// Changes the file, and then gives it the right checksum.
fn forged(before: Str, after: Str) -> Text {
  var saved = json.decode_saved<SavedTable>(by_hand.replace(before, after))
  saved.checksum = saved.expected_checksum()
  json.encode(saved)
}

test "a wrong table is refused even with the right checksum" {
  expect decode(by_hand.replace("do", "go")) fails :wrong_checksum
  expect decode(forged(`"f":1`, `"ff":1`)) fails :unknown_character
  expect decode(forged(`"f":1`, each(`"f":0`, `"f":4294967295`))) fails :misplaced_keyword
  expect decode(forged(`null,"do"`, each(`"do",null`, `"do","do"`))) fails :misplaced_keyword
  expect decode(forged("-1", "-9223372036854775808")) fails :misplaced_keyword
}

test "so are tokens that aren't for just its keywords" {
  given = each(`{}`, `{"do":"A"}`, `{"do":"A","of":"B"}`, `{"do":"A","if":"B","of":"C"}`)
  expect decode(forged(`"checksum"`, `"tokens":` + given + `,"checksum"`)) fails :unmatched_tokens
}
