// A file whose pieces can be read in any order, by any core.
//
// A piece is read as a stretch of the file, whose last bytes are the next stretch's first. That's
// their seam, and one piece ends and the next begins after its first byte that isn't in a word. A
// seam is longer than any keyword, so if it has no such byte, they meet at its end.

part of input

pub type LargeFile {
  file: io.File,
  size: Size,  // when it was opened
  least_piece_size: PieceSize,
}

// Where a file's stretches and seams lie. That depends on the keywords.
pub type Layout {
  start: Size,  // after any byte-order mark
  pub readonly piece_count: Size,
  pub readonly piece_size: PieceSize,
  seam_size: Size,
  alphabet: Alphabet,
}
  claim 0 < @seam_size <= @piece_size

pub fn LargeFile.lay_out(self, classifier: Classifier) -> Layout {
  claim if succeeds {
    result.alphabet == classifier.alphabet
      and result.seam_size == classifier.longest_keyword() + 1
      and result.piece_count * result.piece_size > @size - result.start
  }

  has_mark = @file.read_exact(0, byte_order_mark.size) == byte_order_mark.bytes
  start = if has_mark { byte_order_mark.size } else { 0 }
  seam_size = classifier.longest_keyword() + 1
  piece_size = max(@least_piece_size, seam_size)
  piece_count = (@size - start) / piece_size + 1
  Layout { start, piece_count, piece_size, seam_size, alphabet: classifier.alphabet }
}

// Replaces `piece`, whose memory is used again. All the cores that read one file need the same
// provider of `Sharing`.
//
// The order of these steps keeps the labels true while the file changes. The stretch is read just
// once, its seams are then made to agree with its neighbors', and only then is it cut. So two
// pieces always meet at the same byte, and each label comes from one reading of its word.
pub fn LargeFile.read_piece(self, layout: Layout, number: Size, edit piece: OwnedPiece) {
  @read_stretch(layout, number, edit piece.text)
  Sharing.share(layout, number, edit piece.text)
  Piece { start, end, .. } = layout.cut(number, piece.text)
  (piece.start, piece.end) = (start, end)
}

// Replaces `stretch`. Fails if the file has become shorter.
fn LargeFile.read_stretch(self, layout: Layout, number: Size, edit stretch: List<u8>) {
  require number < layout.piece_count

  claim never uses files except [files.read]
  claim every contents: List<u8> {
    if succeeds and io.holds(@file.name, contents) and layout.start <= @size <= contents.size {
      stretch == layout.stretch_of(contents[layout.start..@size] + ['\n'], number)
    }
  }

  from = layout.start + number * layout.piece_size
  full_size = layout.piece_size + layout.seam_size
  size = min(full_size, @size - from)
  stretch.grow_to(size, 0)
  stretch.truncate(size)
  if @file.read_at(from, edit stretch[..]) < size { fail Shortened { name: @file.name } }
  if size < full_size { stretch.push('\n') }
}

// Each seam is read twice, and the file may change in between. So the first reading is kept here,
// up to its cut, until it has replaced the second.
pub type Seams {
  read_once: Map<Size, List<u8>> = Map(),  // by the number of the piece that starts there
}

pub locked port Sharing = Seams { share }

pub fn Seams.new() -> Seams { Seams {} }

fn Seams.share(edit self, layout: Layout, number: Size, edit stretch: [u8]) {
  far = layout.far_seam(stretch)
  if number > 0 { @share_one(layout, number, edit stretch) }
  if far < stretch.size { @share_one(layout, number + 1, edit stretch[far..]) }
}

// The seam is at the start of `text`.
fn Seams.share_one(edit self, layout: Layout, number: Size, edit text: [u8]) {
  if @read_once.swap_remove(number) is some(earlier) {
    text[..earlier.size].copy_from(earlier)
  } else {
    @read_once[number] = copy text[..layout.cut_in_seam(text, 0)]
  }
}

fn Layout.cut(self, number: Size, stretch: [u8]) -> Piece {
  spec first = number * @piece_size
  spec longest = @seam_size - 1

  // The pieces of any text follow each other, and each can be classified by itself.
  claim every whole: List<u8> {
    if first < whole.size and whole.last() == '\n' and stretch == @stretch_of(whole, number) {
      first + result.start == @start_in(whole, number)
        and first + result.end == @start_in(whole, number + 1)
        and (first + @piece_size < whole.size or first + result.end == whole.size)
        and result.is_cut_from(whole, first, @seam_size)
        and result.has_enough(@alphabet, longest)
        and (number == 0 or result.has_enough_before(@alphabet, longest))
        and result.splits_no_keyword(@alphabet, longest)
    }
  }

  start = if number == 0 { 0 } else { @cut_in_seam(stretch, 0) }
  Piece { text: stretch, start, end: @cut_in_seam(stretch, @far_seam(stretch)) }
}

// A stretch starts with one seam, and this is where its other starts. The last stretch ends there.
fn Layout.far_seam(self, stretch: [u8]) -> Size { min(@piece_size, stretch.size) }

// Where two pieces meet in the seam that starts `at`.
fn Layout.cut_in_seam(self, text: [u8], at: Size) -> Size {
  proved require at <= text.size

  seam = text[at..].first_items(@seam_size)
  at + min(@alphabet.word_size(seam) + 1, seam.size)
}

// `whole` is the file's text and a last newline.
spec fn Layout.stretch_of(self, whole: [u8], number: Size) -> [u8] {
  whole[number * @piece_size..].first_items(@piece_size + @seam_size)
}

// Where the piece with this number starts. After the last piece, that's the text's end.
spec fn Layout.start_in(self, whole: [u8], number: Size) -> Size {
  if number == 0 { 0 } else { @cut_in_seam(whole, min(number * @piece_size, whole.size)) }
}
