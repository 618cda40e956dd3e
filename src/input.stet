// Reads the input. A list or a table is read whole. A text is read in pieces, so that it can be any
// size, or still be arriving.

import io
import ./classify { Classifier }
import ./words { Alphabet, Cutter, OwnedPiece, Piece }

part input/large_file, input/stream

// A file ended before the size that it had when it was opened.
pub data Shortened { name: Text }

// Passes on the failure of an `io.Reader`, which says that it's busy if its file has become
// shorter.
fn fail_to_read(cause: io.Error) -> never {
  if cause.reason is :busy { fail Shortened { name: cause.path } }
  fail cause
}

pub fn read_whole(file: Path) -> List<u8> {
  claim before io.reader(path) { path == file }
  claim if succeeds {
    any io.Reader.read_all(_, _) returned contents { contents == result }
  }

  io.reader(file).read_all() catch cause { fail_to_read(cause) }
}

const byte_order_mark = "\u{FEFF}"

pub type PieceSize = Size where it > 0

// A piece of a file fits in a core's own cache, and so do its lines unless their tokens are long.
const usual_piece_size = 64 * 1024

// A text of no more than this many pieces isn't worth starting other cores for.
pub const few_pieces = 8

// A text that's open, but hasn't been read. If it's a file, its end has been fixed.
pub type Input = large_file(LargeFile) | stream(Stream)

// Opens standard input if there's no path.
pub fn open(path: Path?, piece_size: PieceSize = usual_piece_size) -> Input {
  claim if succeeds and result is :large_file(large) {
    any io.File.stat(_) returned found { large.size == found.size }
  }

  opened = if path is some(named) { some(io.open(named)) } else { io.open_stdin() }
  file = take opened else return :stream(standard_input())
  stat = file.stat()
  if stat.kind is :file and stat.size > few_pieces * piece_size {
    :large_file(LargeFile { file, size: stat.size, least_piece_size: piece_size })
  } else {
    :stream(:reader(file.into_reader()))
  }
}
