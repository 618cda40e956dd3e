// Reads a text in pieces, so that it can be any size, or still be arriving.

import io
import ./classify { Classifier }
import ./words { Cutter, OwnedPiece }

const byte_order_mark = "\u{FEFF}"

pub type PieceSize = Size where it > 0

// A text of no more than this many pieces isn't worth starting other cores for.
pub const few_pieces = 8

pub type Input = large_file(LargeFile) | stream(Stream)

// Opens standard input if there's no path.
pub fn open(path: Path?, classifier: Classifier, piece_size: PieceSize) -> Input {
  claim if succeeds and result is :large_file(large) {
    large.overlap == classifier.longest_keyword() + 1
      and large.look_behind == classifier.look_behind()
      and any io.File.stat(_) returned found { large.size == found.size }
  }

  opened = if path is some(named) { some(io.open(named)) } else { io.open_stdin() }
  file = take opened else return :stream(Stream.new(io.stdin(), classifier))
  stat = file.stat()
  own_size = min(piece_size, classifier.max_piece_size())
  if stat.kind is :file and stat.size > few_pieces * own_size {
    :large_file(LargeFile.new(file, stat.size, classifier, own_size))
  } else {
    :stream(Stream.new(file.into_reader(), classifier))
  }
}

// A file whose pieces can be read in any order, by any core.
pub type LargeFile {
  file: io.File,
  start: Size,  // after any byte-order mark
  size: Size,   // when it was opened
  pub readonly piece_size: PieceSize,
  overlap: Size,
  look_behind: Size where it > 0,
}

fn LargeFile.new(
  take file: io.File,
  size: Size,
  classifier: Classifier,
  piece_size: PieceSize,
) -> LargeFile {
  claim if succeeds {
    result.size == size
      and result.overlap == classifier.longest_keyword() + 1
      and result.look_behind == classifier.look_behind()
  }

  has_mark = file.read_exact(0, byte_order_mark.size) == byte_order_mark.bytes
  start = if has_mark { byte_order_mark.size } else { 0 }
  overlap = classifier.longest_keyword() + 1
  look_behind = classifier.look_behind()
  LargeFile { file, start, size, piece_size: max(piece_size, overlap), overlap, look_behind }
}

pub fn LargeFile.piece_count(self) -> Size {
  claim result * @piece_size > @size - @start

  (@size - @start) / @piece_size + 1
}

// Replaces `piece`, whose memory is used again. Fails if the file has become shorter, as a stream
// does.
pub fn LargeFile.read(self, number: Size, edit piece: OwnedPiece) {
  require number < @piece_count()

  // The pieces follow each other, through the file's text and a last newline.
  spec first = number * @piece_size
  claim if succeeds {
    piece.end - piece.start == min(@piece_size, @size - @start + 1 - first)
      and min(first, @look_behind) == piece.start <= piece.end <= piece.text.size
      and piece.text.last() == '\n'
  }

  claim never uses files except [files.read]
  claim every contents: List<u8> {
    if succeeds and io.holds(@file.name, contents) and @start <= @size <= contents.size {
      piece.borrow().is_cut_from(contents[@start..@size] + ['\n'], first - piece.start, @overlap)
    }
  }

  start = @start + number * @piece_size
  end = min(start + @piece_size, @size + 1)
  from = max(start - @look_behind, @start)
  size = min(end + @overlap, @size) - from
  piece.text.grow_to(size + 1, 0)
  piece.text.truncate(size + 1)
  if @file.read_at(from, edit piece.text[..size]) < size { fail @file.error(:busy) }
  piece.text[size] = '\n'
  (piece.start, piece.end) = (start - from, end - from)
}

// A text that's read in order.
pub type Stream { reader: io.Reader, cutter: Cutter, max_piece_size: Size, has_ended: Bool = false }

fn Stream.new(take reader: io.Reader, classifier: Classifier) -> Stream {
  mark = byte_order_mark
  if reader.fill(1) > 0 and reader.buffered()[0] == mark[0] {
    _ = reader.fill(mark.size)
    if reader.buffered().starts_with(mark) { reader.skip(mark.size) }
  }

  Stream { reader, cutter: classifier.cutter(), max_piece_size: classifier.max_piece_size() }
}

// Waits for more of the text, and returns none after its end.
pub fn Stream.next(edit self) -> OwnedPiece? {
  if @has_ended { return none }
  if @reader.fill(1) == 0 {
    @has_ended = true
    return @cutter.finish()
  }

  size = min(@reader.buffered().size, @max_piece_size)
  piece = @cutter.feed(@reader.buffered()[..size])
  @reader.skip(size)
  piece
}
