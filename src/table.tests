import ./hash { Position }
import ./samples

// Adds the first character's number to the length. Only "f" and "i" have numbers.
fn by_first_character() -> Hash {
  var numbers = [u32(0); 256]
  numbers['f'] = 1
  numbers['i'] = 4
  Hash { positions: [Position { offset: 0 }], numbers }
}

test "a word that only looks like a keyword isn't accepted" {
  made = Table.new(by_first_character(), ["do", "for", "if"], 7) else panic("these don't collide")
  expect made.slots == [none, none, "do", none, "for", none, "if"]
  expect made.find("do") == 2 and made.find("for") == 4 and made.find("if") == 6
  expect made.find(each("", "d", "da", "far", "form", "in", "iff", "If", "interface")) is none
}

test "a word with a keyword's slot, length and ends is still compared" {
  made = Table.new(by_first_character(), ["false"], 7) else panic("it fits")
  expect made.find("false") == 6 and made.find("fable") is none
}

test "an empty table accepts nothing" {
  made = Table.new(by_first_character(), [], 0) else panic("it fits")
  expect made.find(each("", "if")) is none
}

test "there's no table if two keywords collide, or one doesn't fit" {
  expect Table.new(by_first_character(), ["else", "for"], 9) is none
  expect Table.new(by_first_character(), ["if"], 6) is none
}

test "tokens have to be for just the table's keywords" {
  made = Table.new(by_first_character(), ["do", "if"], 7) else panic("these don't collide")
  expect made.token_of("if") is none

  given = samples.with_tokens(made, samples.tokens_in("if 1\ndo T_DO"))
  expect given.token_of("if") == "1" and given.token_of("do") == "T_DO"
  expect made.with_tokens(samples.tokens_in(each("if 1", "if 1\nda 2", "if 1\ndo 2\nfor 3")))
    is none
}
