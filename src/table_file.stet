// A table as a JSON file, which other programs can read too. README.md describes its fields.

import crc
import json { Json }
import ./hash { Hash, Numbers, Position }
import ./keywords { Keyword }
import ./table { Table }

// Even the empty slots are listed, so a small file can't ask for a lot of memory.
data SavedTable {
  positions: List<Position>,
  numbers: Map<Text, u32>,  // by the character's name, without those that are 0
  slots: List<Keyword?>,
  checksum: u32,
}

SavedTable is Json { is_saved = true }

pub type Damaged = unreadable(json.Error) | wrong_checksum | unknown_character | misplaced_keyword

pub Damaged is Shown {
  fn text(self) -> LogLine {
    match self {
      :unreadable(reason) => "it isn't a keyword table: {reason}"
      :wrong_checksum => "the table is damaged: its checksum is wrong"
      :unknown_character =>
        "the table is damaged: it has a number for something that isn't a character"
      :misplaced_keyword => "the table is damaged: a keyword isn't in the slot that its sum gives"
    }
  }
}

pub fn encode(source: Table) -> Text {
  var saved = SavedTable {
    positions: source.hash.positions,
    numbers: Map(),
    slots: source.slots,
    checksum: 0,
  }

  for character, number in source.hash.numbers {
    if number != 0 { saved.numbers[hash.name_of(u8(character))] = number }
  }

  saved.checksum = saved.expected_checksum()
  json.pretty(json.encode(saved)) + "\n"
}

pub fn decode(file: [u8]) -> Table fails Damaged {
  saved = json.decode_saved<SavedTable>(file) catch reason { fail :unreadable(reason) }
  if saved.checksum != saved.expected_checksum() { fail :wrong_checksum }

  stored = Hash { positions: saved.positions, numbers: numbers_from(saved.numbers) }
  held = saved.slots.filter_map(slot => slot)
  loaded = Table.new(stored, held, saved.slots.size) else fail :misplaced_keyword
  if loaded.slots != saved.slots { fail :misplaced_keyword }
  loaded
}

// Without this, damage to a letter that the hash doesn't read would turn a keyword into another
// word.
fn SavedTable.expected_checksum(self) -> u32 {
  crc.crc32(0, json.encode((@positions, @numbers, @slots)))
}

fn numbers_from(named: Map<Text, u32>) -> Numbers fails Damaged {
  var numbers: Numbers = [0; 256]
  for name, number in named {
    character = hash.character_named(name) else fail :unknown_character
    numbers[character] = number
  }

  numbers
}
