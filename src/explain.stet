// Describes a table for a person: why each position is there, and how each slot is reached.

import unicode
import ./hash { Hash, Position }
import ./keywords { Keyword }
import ./positions
import ./table { Table }

const numbers_per_line = 10

// A keyword or a token that's wider than this pushes its own sum to the right, and not everyone
// else's.
const max_column_width = 40

// The table's size, its positions and its numbers.
pub fn summary(source: Table) -> Text {
  held = source.keywords().sorted()
  size = "{held.size.with_noun("keyword")} in {source.slots.size.with_noun("slot")}\n"
  if source.hash.positions.is_empty() {
    return "{size}\nA word's slot is just its length, since that tells every keyword apart.\n"
  }

  "{size}\n{positions_section(held, source.hash.positions)}\n{numbers_section(held, source.hash)}"
}

// The sum that gives each keyword's slot, and its token if it has one.
pub fn sums(source: Table) -> Text {
  keyword_width = column_width("Keyword", source.keywords())
  var heading = unicode.pad_end("Keyword", keyword_width), token_width = 0
  if source.tokens is some(given) {
    token_width = column_width("Token", given.values())
    heading.add("  {unicode.pad_end("Token", token_width)}")
  }

  var rows: List<List<Text>> = [["Slot", "{heading}  Sum"]]
  for slot, held in source.slots {
    keyword = held else continue
    var entry = unicode.pad_end(keyword, keyword_width)
    if source.token_of(keyword) is some(token) {
      entry.add("  {unicode.pad_end(token, token_width)}")
    }

    rows.push(["{slot}", "{entry}  {sum_for(keyword, source.hash)}"])
  }

  unicode.format_table(rows, [:right])
}

fn column_width(heading: Str, cells: [Text]) -> Int {
  var width = heading.size
  for cell in cells {
    own_width = unicode.display_width(cell)
    if own_width <= max_column_width { width = max(width, own_width) }
  }

  width
}

fn positions_section(held: [Keyword], chosen: [Position]) -> Text {
  var rows = List<List<Text>>()
  positions.leave_out_each(held, chosen, (position, alike) => {
    rows.push(["  {describe(position)}", "without it, {confusion(held, alike)}"])
  })

  "By length alone, {confusion(held, positions.lookalikes(held, []))}.\n"
    + "So a word's slot is its length plus the numbers of these characters, if it has them:\n"
    + unicode.format_table(rows, [])
}

// Says how many keywords look alike, and names the first pair.
fn confusion(held: [Keyword], alike: [(Int, Int)]) -> Text {
  (second, first) = alike.min_by(((_, earliest)) => earliest) else return "no keywords look alike"
  count = alike.size + Set.of(alike.map(((_, earliest)) => earliest)).size
  pair = "\"{held[first]}\" and \"{held[second]}\""
  if count == 2 {
    "{pair} look alike"
  } else {
    "{count.with_commas()} keywords look alike, such as {pair}"
  }
}

fn describe(position: Position) -> Text {
  place = match position.offset {
    -1 => "the last"
    0 => "the first"
    else => if position.offset > 0 {
      "the {ordinal(i128(position.offset) + 1)}"
    } else {
      "the {ordinal(-i128(position.offset))} from the end"
    }
  }

  match position.weight {
    1 => place
    2 => "{place}, twice"
    else => "{place}, {position.weight} times"
  }
}

fn ordinal(n: i128) -> Text {
  suffix = match n % 10 {
    _ if 11 <= n % 100 <= 13 => "th"
    1 => "st"
    2 => "nd"
    3 => "rd"
    else => "th"
  }

  "{n}{suffix}"
}

fn numbers_section(held: [Keyword], function: Hash) -> Text {
  var is_read = [false; 256]
  for keyword in held {
    for position in function.positions {
      if position.character_in(keyword) is some(character) { is_read[character] = true }
    }
  }

  var cells = List<Text>()
  for character, number in function.numbers {
    if is_read[character] or number != 0 { cells.push("{hash.name_of(u8(character))}={number}") }
  }

  rows = cells.chunks(numbers_per_line).map(row => [Text("")] + row)
  "The numbers, with 0 for any other character:\n{unicode.format_table(rows, [])}"
}

fn sum_for(keyword: Keyword, function: Hash) -> Text {
  var sum = "{keyword.size}"
  for position in function.positions {
    character = position.character_in(keyword) else continue
    times = if position.weight == 1 { "" } else { "{position.weight}*" }
    sum.add(" + {times}{function.numbers[character]} ({hash.name_of(character)})")
  }

  sum
}
