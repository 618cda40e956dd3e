// The keywords, laid out for a lookup's one comparison. They're private here, so that a claim
// can say that a lookup compares them in no other way.

import masks
import ./keywords { Keyword, has_no_marker }
import ./window { Place, Window, separator }

// A *short* word fits in a row with its separator. Longer ones can only be looked up alone.
pub const row_size = 32
type Row = [u8; row_size]

pub type Rows {
  listed: List<Keyword>,

  // Each short keyword with its separator, and then zeros, which no byte of a window equals. The
  // rows of the long keywords, and the last one, have only zeros.
  rows: List<Row>,
} where rows.size == listed.size + 1
  claim every number, row in @rows { is_row_for(row, @listed.get(number)) }

spec fn is_row_for(row: Row, held: read Keyword?) -> Bool {
  every k, byte in row {
    byte
      == if held is some(keyword) and k <= keyword.size < row_size {
        keyword.get(k) else separator
      } else {
        0
      }
  }
}

pub fn Rows.new(take listed: List<Keyword>) -> Rows {
  claim result.keywords() == old listed

  rows = List.filled_by(listed.size + 1, number => row_for(listed.get(number)))
  Rows { listed, rows }
}

fn row_for(held: read Keyword?) -> Row {
  claim is_row_for(result, held)

  var row: Row = [0; row_size]
  if held is some(keyword) and keyword.size < row_size {
    row[..keyword.size].copy_from(keyword)
    row[keyword.size] = separator
  }

  row
}

pub inline fn Rows.keywords(self) -> [Keyword] { @listed }

// Returns a bit for each separator in the row's worth of text from `start` on.
pub inline fn separators_at(text: Window, start: Place) -> u32 {
  claim every k in 0..row_size { has_bit(result, k) == (text.bytes[start + k] == separator) }

  word = text.bytes_at<row_size>(start)
  masks.bitmask_x32(k => word[k] == separator)
}

pub proof fn first_separator(text: Window, start: Place) {
  spec size = separators_at(text, start).trailing_zeros()
  claim (separators_at(text, start) == 0) == (size == row_size) and size <= row_size
  claim size == row_size or text.bytes[start + size] == separator
  claim every k in 0..size { text.bytes[start + k] != separator }
}

// The one full string comparison of a word that's looked up by itself, whatever its length.
pub fn Rows.is_same_word(self, number: Size, word: [u8]) -> Bool {
  @listed.get(number) is some(keyword) and keyword.bytes == word
}

// The one full string comparison of a short word that's looked up in a window.
pub inline fn Rows.is_same_short_word(
  self,
  number: Size,
  text: Window,
  start: Place,
  separators: u32,
) -> Bool {
  proved require number <= @keywords().size
  proved require separators == separators_at(text, start) and separators != 0
  claim result
    == (@keywords().get(number) is some(keyword)
      and keyword.size < row_size
      and text.shows(start, keyword))

  proof first_separator(text, start)
  proof if @listed.get(number) is some(keyword) { has_no_marker(keyword) }
  agree_through_separator(@rows[number], text.bytes_at<row_size>(start), separators)
}

inline fn agree_through_separator(keyword: Row, word: Row, separators: u32) -> Bool {
  proved require separators != 0
  claim result == every k in 0..row_size {
    (word[k] == keyword[k]) == (k <= separators.trailing_zeros())
  }

  through_separator = separators ^ (separators - 1)
  masks.bitmask_x32(k => word[k] == keyword[k]) == through_separator
}
