// Reads a text in pieces, so that it can be any size, or still be arriving.

import io
import ./classify { Classifier }
import ./source { Shortened, Source }
import ./words { Alphabet, Cutter, OwnedPiece, Piece }

const byte_order_mark = "\u{FEFF}"

pub type PieceSize = Size where it > 0

// A text of no more than this many pieces isn't worth starting other cores for.
pub const few_pieces = 8

// A text whose end, if it's a file, has been fixed. It needs no table yet.
pub type Opened = large_file(file: io.File, size: Size, piece_size: PieceSize) | in_order(Source)

// Opens standard input if there's no path.
pub fn open(path: Path?, piece_size: PieceSize) -> Opened {
  claim if succeeds and result is :large_file(_, size, _) {
    any io.File.stat(_) returned found { size == found.size }
  }

  opened = if path is some(named) { some(io.open(named)) } else { io.open_stdin() }
  file = take opened else return :in_order(source.standard_input())
  stat = file.stat()
  if stat.kind is :file and stat.size > few_pieces * piece_size {
    :large_file(file, stat.size, piece_size)
  } else {
    :in_order(:reader(file.into_reader()))
  }
}

pub type Input = large_file(LargeFile) | stream(Stream)

pub fn Input.new(take text: Opened, classifier: Classifier) -> Input {
  claim if succeeds and result is :large_file(large) {
    large.is_for(classifier) and old text is :large_file(_, size, _) and large.size == size
  }

  match take text {
    :large_file(file, size, piece_size) =>
      :large_file(LargeFile.new(file, size, classifier, piece_size))
    :in_order(from) => :stream(Stream.new(from, classifier))
  }
}

// A file whose pieces can be read in any order, by any core.
//
// A piece is read as a stretch of the file, whose last bytes are the next stretch's first. That's
// their seam, and one piece ends and the next begins after its first byte that isn't in a word. A
// seam is longer than any keyword, so if it has no such byte, they meet at its end.
pub type LargeFile {
  file: io.File,
  start: Size,  // after any byte-order mark
  size: Size,   // when it was opened
  alphabet: Alphabet,
  pub readonly piece_size: PieceSize,
  seam_size: Size,
}
  claim 0 < @seam_size <= @piece_size

spec fn LargeFile.is_for(self, classifier: Classifier) -> Bool {
  @alphabet == classifier.alphabet and @seam_size == classifier.longest_keyword() + 1
}

fn LargeFile.new(
  take file: io.File,
  size: Size,
  classifier: Classifier,
  piece_size: PieceSize,
) -> LargeFile {
  claim if succeeds { result.size == size and result.is_for(classifier) }

  has_mark = file.read_exact(0, byte_order_mark.size) == byte_order_mark.bytes
  start = if has_mark { byte_order_mark.size } else { 0 }
  seam_size = classifier.longest_keyword() + 1
  alphabet = classifier.alphabet
  LargeFile { file, start, size, alphabet, piece_size: max(piece_size, seam_size), seam_size }
}

pub fn LargeFile.piece_count(self) -> Size {
  claim result * @piece_size > @size - @start

  (@size - @start) / @piece_size + 1
}

// `whole` is the file's text and a last newline.
spec fn LargeFile.stretch_of(self, whole: [u8], number: Size) -> [u8] {
  whole[number * @piece_size..].first_items(@piece_size + @seam_size)
}

// Replaces `stretch`, whose memory is used again. Fails if the file has become shorter.
pub fn LargeFile.read(self, number: Size, edit stretch: List<u8>) {
  require number < @piece_count()

  claim never uses files except [files.read]
  claim every contents: List<u8> {
    if succeeds and io.holds(@file.name, contents) and @start <= @size <= contents.size {
      stretch == @stretch_of(contents[@start..@size] + ['\n'], number)
    }
  }

  from = @start + number * @piece_size
  size = min(@piece_size + @seam_size, @size - from)
  stretch.grow_to(size, 0)
  stretch.truncate(size)
  if @file.read_at(from, edit stretch[..]) < size { fail Shortened { name: @file.name } }
  if size < @piece_size + @seam_size { stretch.push('\n') }
}

// Where the piece with this number starts. After the last piece, that's the text's end.
spec fn LargeFile.start_in(self, whole: [u8], number: Size) -> Size {
  if number == 0 { 0 } else { @cut_in_seam(whole, min(number * @piece_size, whole.size)) }
}

pub fn LargeFile.cut(self, number: Size, stretch: [u8]) -> Piece {
  spec first = number * @piece_size
  spec longest = @seam_size - 1

  // The pieces of any text follow each other, and each can be classified by itself.
  claim every whole: List<u8> {
    if first < whole.size and whole.last() == '\n' and stretch == @stretch_of(whole, number) {
      first + result.start == @start_in(whole, number)
        and first + result.end == @start_in(whole, number + 1)
        and (first + @piece_size < whole.size or first + result.end == whole.size)
        and result.is_cut_from(whole, first, @seam_size)
        and result.has_enough(@alphabet, longest)
        and (number == 0 or result.has_enough_before(@alphabet, longest))
        and result.splits_no_keyword(@alphabet, longest)
    }
  }

  start = if number == 0 { 0 } else { @cut_in_seam(stretch, 0) }
  Piece { text: stretch, start, end: @cut_in_seam(stretch, min(@piece_size, stretch.size)) }
}

fn LargeFile.cut_in_seam(self, text: [u8], at: Size) -> Size {
  proved require at <= text.size

  at + cut_in(text[at..].first_items(@seam_size), @alphabet)
}

fn cut_in(seam: [u8], alphabet: Alphabet) -> Size { min(alphabet.word_size(seam) + 1, seam.size) }

// Each seam is read twice, and the file may change in between. So the first reading is kept here,
// up to its cut, until it has replaced the second. Two pieces then always agree on where they meet.
pub type Seams {
  alphabet: Alphabet,
  piece_size: PieceSize,
  seam_size: Size,
  read_once: Map<Size, List<u8>> = Map(),  // by the number of the piece that starts there
}

pub fn Seams.new(file: LargeFile) -> Seams {
  Seams { alphabet: file.alphabet, piece_size: file.piece_size, seam_size: file.seam_size }
}

pub fn Seams.share(edit self, number: Size, edit stretch: [u8]) {
  size = stretch.size
  if number > 0 { @share_one(number, edit stretch[..min(@seam_size, size)]) }
  if size > @piece_size { @share_one(number + 1, edit stretch[@piece_size..]) }
}

fn Seams.share_one(edit self, number: Size, edit seam: [u8]) {
  if @read_once.swap_remove(number) is some(earlier) {
    seam[..earlier.size].copy_from(earlier)
  } else {
    @read_once[number] = copy seam[..cut_in(seam, @alphabet)]
  }
}

// A text that's read in order.
pub type Stream {
  from: Source,
  first: List<u8>?,  // what was read in looking for a byte-order mark, until it's passed on
  cutter: Cutter,
  has_ended: Bool = false,
}

fn Stream.new(take from: Source, classifier: Classifier) -> Stream {
  mark = byte_order_mark.bytes
  var first = List<u8>()
  while first.size < mark.size and mark.starts_with(first) { first.append(from.next() else break) }
  Stream { from, first: copy (first.strip_prefix(mark) else first), cutter: classifier.cutter() }
}

// Waits for more of the text, and returns none after its end.
pub fn Stream.next(edit self) -> OwnedPiece? {
  if @has_ended { return none }
  if (@first.take() else @from.next()) is some(arrived) { return @cutter.feed(arrived) }
  @has_ended = true
  @cutter.finish()
}
