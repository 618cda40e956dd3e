// A table as a JSON file, which other programs can read too. README.md describes its fields.

import crc
import json { Json }
import ./hash { Hash, Numbers, Position }
import ./keywords { Keyword }
import ./table { Table }
import ./tokens { Token, Tokens }

// Even the empty slots are listed, so a small file can't ask for a lot of memory.
data SavedTable {
  positions: List<Position>,
  numbers: Map<Text, u32>,  // by the character's name, without those that are 0
  slots: List<Keyword?>,
  tokens: Tokens? = none,
  checksum: u32,
}

SavedTable is Json {
  is_saved = true
  null_is_none = false
}

pub type Damaged =
  | unreadable(json.Error)
  | wrong_checksum
  | unknown_character
  | misplaced_keyword
  | unmatched_tokens

pub Damaged is Shown {
  fn text(self) -> LogLine {
    match self {
      :unreadable(reason) => "it isn't a keyword table: {reason}"
      :wrong_checksum => "the table is damaged: its checksum is wrong"
      :unknown_character =>
        "the table is damaged: it has a number for something that isn't a character"
      :misplaced_keyword => "the table is damaged: a keyword isn't in the slot that its sum gives"
      :unmatched_tokens => "the table is damaged: its tokens aren't for just its keywords"
    }
  }
}

// Every table can be loaded again, and is then just as it was.
pub proof fn loads_as_saved(source: Table) {
  claim if encode(source) returns file {
    decode(file) returns loaded and is_same_table(loaded, source)
  }
}

spec fn is_same_table(one: Table, other: Table) -> Bool {
  one.hash == other.hash and one.slots == other.slots and one.tokens == other.tokens
}

pub fn encode(source: Table) -> Text {
  claim is_file_for(result, source)

  json.pretty(json.encode(SavedTable.of(source))) + "\n"
}

pub fn decode(file: [u8]) -> Table fails Damaged {
  claim every source: Table {
    if is_file_for(file, source) { succeeds and is_same_table(result, source) }
  }

  saved = json.decode_saved<SavedTable>(file) catch reason { fail :unreadable(reason) }
  saved.load()
}

spec fn is_file_for(file: [u8], source: Table) -> Bool {
  is_utf8(json.unmarked(file)) and any saved: SavedTable {
    json.means_as_saved(json.unmarked(file), saved) and saved.describes(source)
  }
}

fn SavedTable.of(source: Table) -> SavedTable {
  claim result.describes(source)

  var saved = SavedTable {
    positions: source.hash.positions,
    numbers: by_name(source.hash.numbers),
    slots: source.slots,
    tokens: source.tokens,
    checksum: 0,
  }

  saved.checksum = saved.expected_checksum()
  saved
}

spec fn SavedTable.describes(self, source: Table) -> Bool {
  @positions == source.hash.positions
    and are_named(@numbers, source.hash.numbers)
    and @slots == source.slots
    and @tokens == source.tokens
    and @checksum == @expected_checksum()
}

fn SavedTable.load(self) -> Table fails Damaged {
  claim if succeeds { @checksum == @expected_checksum() }
  claim every source: Table {
    if @describes(source) { succeeds and is_same_table(result, source) }
  }

  if @checksum != @expected_checksum() { fail :wrong_checksum }
  stored = Hash { positions: @positions, numbers: numbers_from(@numbers) }
  loaded = Table.from_slots(stored, @slots) else fail :misplaced_keyword
  given = @tokens else return loaded
  loaded.with_tokens(given) else fail :unmatched_tokens
}

// Without this, damage to a letter that the hash doesn't read would turn a keyword into another
// word, and a table that had lost its tokens would pass for one that never had any.
fn SavedTable.expected_checksum(self) -> u32 {
  checksum_of(@positions, @numbers.entry_list(), @slots, @tokens?.entry_list())
}

// This takes the Maps' entries, so that a proof can see that a copy has the same checksum.
fn checksum_of(
  take positions: List<Position>,
  numbers: [MapEntry<Text, u32>],
  take slots: List<Keyword?>,
  token_entries: List<MapEntry<Keyword, Token>>?,
) -> u32 {
  named = Map.of(numbers, entry => (entry.key, entry.value))
  entries = token_entries else return crc.crc32(0, json.encode((positions, named, slots)))
  by_keyword = Map.of(entries, entry => (entry.key, entry.value))
  crc.crc32(0, json.encode((positions, named, slots, by_keyword)))
}

spec fn are_named(named: Map<Text, u32>, numbers: Numbers) -> Bool {
  (every name, number in named {
    hash.character_named(name) is some(character) and numbers[character] == number
  })
    and (every character in 0..256 {
      numbers[character] == 0
        or any name, _ in named { hash.character_named(name) == u8(character) }
    })
}

fn by_name(numbers: Numbers) -> Map<Text, u32> {
  claim are_named(result, numbers)

  var named = Map<Text, u32>()
  for character, number in numbers {
    proof hash.name_reads_back(u8(character))
    if number != 0 { named[hash.name_of(u8(character))] = number }
  }

  named
}

fn numbers_from(named: Map<Text, u32>) -> Numbers fails Damaged {
  claim every numbers: Numbers {
    if are_named(named, numbers) { succeeds and result == numbers }
  }

  var found: Numbers = [0; 256]
  for name, number in named {
    invariant every numbers: Numbers {
      if are_named(named, numbers) {
        (every c in 0..256 { found[c] == 0 or found[c] == numbers[c] })
          and (every done, _ in named {
            _rest.has(done) or (hash.character_named(done) is some(c) and found[c] == numbers[c])
          })
      }
    }

    character = hash.character_named(name) else fail :unknown_character
    found[character] = number
  }

  found
}
