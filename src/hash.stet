// The hash function: a word's length, plus the numbers of its characters at a few positions.

must not panic

import json { Json }

pub type Weight = u32 where it >= 1

// An offset of 0 is a word's first character and 1 is its second, while -1 is its last. The number
// of the character there is counted `weight` times, which lets a sum tell "ab" from "ba".
pub data Position { offset: Int, weight: Weight = 1 }

pub Position is Json

// Returns none if the word is too short to have this position.
pub inline fn Position.character_in(self, word: [u8]) -> u8? {
  word.get(if @offset < 0 { word.size + @offset } else { @offset })
}

// The number that's assigned to each character.
pub type Numbers = [u32; 256]

pub data Hash { positions: List<Position>, numbers: Numbers }

// The sum is exact, whatever a table file holds, because it's made in 128 bits.
pub inline fn Hash.slot_of(self, word: [u8]) -> i128 {
  claim result >= word.size
  claim result == word.size + @positions.sum(position => term(position, @numbers, word))

  var slot = i128(word.size)
  for position in @positions {
    if position.character_in(word) is some(character) {
      slot += u64(@numbers[character]) * u64(position.weight)
    }
  }

  slot
}

// What one position adds to a word's slot.
pub spec fn term(position: Position, numbers: Numbers, word: [u8]) -> Int {
  if 0 <= position.offset < word.size {
    numbers[word[position.offset]] * position.weight
  } else if 1 <= -position.offset <= word.size {
    numbers[word[word.size + position.offset]] * position.weight
  } else {
    0
  }
}

// A character is a byte, so one that's only part of a UTF-8 character is named in hex, as 0xc3.
pub fn name_of(character: u8) -> Text {
  if '!' <= character <= '~' { "{Char(character)}" } else { "0x{character.hex(2)}" }
}

pub fn character_named(name: Str) -> u8? {
  for code in 0..256 {
    if name_of(u8(code)) == name { return u8(code) }
  }

  none
}

// The build tries every character.
const are_names_read_back: Bool = check_names()

fn check_names() -> Bool {
  claim if result {
    every code in 0..256 { character_named(name_of(u8(code))) == u8(code) }
  }

  for code in 0..256 {
    if character_named(name_of(u8(code))) != u8(code) { return false }
  }

  true
}

pub proof fn name_reads_back(character: u8) {
  claim character_named(name_of(character)) == character

  prove are_names_read_back
}

test "each character has a name of its own" (character: u8) {
  expect character_named(name_of(character)) == character
  expect name_of('a') == "a" and name_of(0xC3) == "0xc3" and character_named("ab") is none
}

test "a slot is the length plus the numbers at the positions that the word has" {
  var numbers = [u32(0); 256]
  numbers['a'] = 10
  numbers['b'] = 200
  positions: List<Position> = [Position { offset: 1 }, Position { offset: -3, weight: 2 }]
  hash = Hash { positions, numbers }
  expect hash.slot_of("") == 0
  expect hash.slot_of("ab") == 2 + 200
  expect hash.slot_of("abc") == 3 + 200 + 2 * 10
  expect hash.slot_of("cabcc") == 5 + 10 + 2 * 200
}
