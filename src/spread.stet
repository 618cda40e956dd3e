// Spreads the pieces of a text over the cores.

import cores
import io
import tasks
import ./classify { Classifier, Workspace }
import ./counts { Counts }
import ./input { Input, LargeFile, Layout, Pieces, Seams, Sharing, Shortened, Stream }
import ./labels
import ./lines { Lines }
import ./words { OwnedPiece, Piece }

// Passes the text's lines to `print`, in order.
pub fn label<E: Copy>(
  classifier: Classifier,
  take text: Input,
  print: concurrent fn([u8]) fails E | io.Error | Shortened,
) {
  match take text {
    :large_file(file) => label_file(classifier, file, print)
    :stream(stream) => label_stream(classifier, stream, print)
  }
}

pub fn count(classifier: Classifier, take text: Input) -> Counts {
  match take text {
    :large_file(file) => count_file(classifier, file)
    :stream(stream) => count_stream(classifier, stream)
  }
}

// A piece's lines, which wait for their turn to be printed. If long tokens would make them too
// large for that, the rest of the piece waits in their place.
type Batch { lines: Lines, rest: OwnedPiece? }

// The rest of a piece is labeled on just one core, so this is large enough for all of a 64 KB
// piece's lines, with tokens of up to 200 bytes. It's no larger because a stream's cores may each
// be four batches ahead, and README.md allows 400 MB on four cores, including the buffers' room to
// grow.
const waiting_size = 8 << 20

// The rest's lines are printed as they're made, while they're still in the core's own cache.
const printing_size = 256 << 10

fn Batch.new(
  classifier: Classifier,
  piece: Piece,
  edit space: Workspace,
  take lines: Lines,
) -> Batch {
  claim result.lines.bytes()
    == old lines.bytes()
      + labels.lines_for(classifier, piece.text, piece.start, result.rest?.start else piece.end)
  claim if result.rest is some(rest) {
    rest.text == piece.text and piece.start < rest.start < rest.end and rest.end == piece.end
  }

  if classifier.tokens is none {
    labels.add_without_tokens(classifier, piece, edit space, edit lines)
    return Batch { lines, rest: none }
  }

  start = labels.add_with_tokens(classifier, piece, waiting_size, edit lines)
  if start == piece.end { return Batch { lines, rest: none } }
  Batch { lines, rest: OwnedPiece { text: piece.text, start, end: piece.end } }
}

// Prints all of the piece's lines, and returns their buffer to be used again.
fn Batch.print<E>(take self, classifier: Classifier, print: fn([u8]) fails E) -> Lines {
  var lines = take @lines
  print(lines.bytes())
  var rest = take @rest else return lines
  while rest.start < rest.end {
    lines.clear()
    rest.start = labels.add_with_tokens(classifier, rest.borrow(), printing_size, edit lines)
    print(lines.bytes())
  }

  lines
}

// A fold is the only way that `cores` takes a stream's results in order. The batches are printed
// and not added up, so this one has no total.
fn label_stream<E: Copy>(
  classifier: Classifier,
  take stream: Stream,
  print: concurrent fn([u8]) fails E | io.Error | Shortened,
) {
  fold_stream(
    Pieces.new(stream, classifier),
    (),
    piece => {
      var space = Workspace.new()
      Batch.new(classifier, piece, edit space, Lines.new())
    },
    (edit _, take batch) => { _ = batch.print(classifier, print) },
  )
}

fn count_stream(classifier: Classifier, take stream: Stream) -> Counts {
  fold_stream(
    Pieces.new(stream, classifier),
    Counts.new(classifier),
    piece => {
      var space = Workspace.new(), counts = Counts.new(classifier)
      counts.add(classifier, piece, edit space)
      counts
    },
    (edit total, take counts) => total.merge(counts),
  )
}

// Starts other cores only once the stream has turned out to be long.
inline fn fold_stream<S: Owned, R: Copy + Owned, E: Copy>(
  take pieces: Pieces,
  take total: S,
  work: concurrent fn(Piece) -> R,
  add: concurrent fn(edit S, take R) fails E | io.Error | Shortened,
) -> S {
  for _ in 0..input.few_pieces {
    piece = pieces.next() else return total
    add(edit total, work(piece.borrow()))
  }

  cores.fold_stream(pieces, Pieces.next, :in_order, total, piece => work(piece.borrow()), add).0
}

// Hands out the numbers of a file's pieces in order, each to just one core.
type Dealer { piece_count: Size, dealt: Size = 0 }

fn Dealer.deal(edit self) -> Size? {
  if @dealt == @piece_count { return none }
  @dealt += 1
  @dealt - 1
}

locked port Dealing = Dealer { deal }

// A large file isn't left to `cores.fold`, so that each core can keep its memory from piece to
// piece. That's as quick, and takes half as much of it.
fn count_file(classifier: Classifier, file: LargeFile) -> Counts {
  layout = file.lay_out(classifier)
  with Dealing = Dealer { piece_count: layout.piece_count }, Sharing = Seams.new() {
    shares = cores.map(List.filled(cores.count(), 0), _ => {
      var space = Workspace.new(), piece = OwnedPiece {}, counts = Counts.new(classifier)
      while Dealing.deal() is some(number) {
        file.read_piece(layout, number, edit piece)
        counts.add(classifier, piece.borrow(), edit space)
      }

      counts
    })

    var total = Counts.new(classifier)
    for share in shares { total.merge(share) }
    total
  }
}

// Lines that are made before their turn wait here, and the core that prints the piece before them
// prints them too. So a core only waits if every output buffer is in use.
type Queue {
  dealer: Dealer,
  printed: Size = 0,
  spares: List<Lines>,
  early: List<Batch?>,  // at the piece's number, modulo the number of buffers
}

type Job = piece(Size, Lines) | finished

const has_job = tasks.Notify.new()

fn Queue.new(layout: Layout, buffer_count: Size) -> Queue {
  Queue {
    dealer: Dealer { piece_count: layout.piece_count },
    spares: List.filled_by(buffer_count, _ => Lines.with_room_for_plain_lines(layout.piece_size)),
    early: List<Batch?>.filled(buffer_count, none),
  }
}

// Returns none if there's no buffer to spare yet.
fn Queue.next_job(edit self) -> Job? {
  if @spares.is_empty() { return none }
  number = @dealer.deal() else return :finished
  :piece(number, try @spares.pop())
}

// Gives the batch back if it's its turn to be printed.
fn Queue.hand_in(edit self, number: Size, take batch: Batch) -> Batch? {
  if number == @printed { return batch }
  @early[number % @early.size] = batch
  none
}

// Takes the lines that were just printed, and returns the next piece's if they're ready.
fn Queue.after_printing(edit self, take output: Lines) -> Batch? {
  output.clear()
  @spares.push(output)
  @printed += 1
  if @printed == @dealer.piece_count { has_job.wake_all() } else { has_job.wake_one() }
  @early[@printed % @early.size].take()
}

locked port Printing = Queue { next_job, hand_in, after_printing }

fn label_file<E: Copy>(
  classifier: Classifier,
  file: LargeFile,
  print: concurrent fn([u8]) fails E | io.Error | Shortened,
) {
  layout = file.lay_out(classifier)
  core_count = cores.count()

  // The extra buffers let a core go on while its last lines wait for their turn. On four cores, one
  // buffer each is about a tenth slower, and two each take more memory for little gain.
  buffer_count = core_count + core_count / 2
  with Printing = Queue.new(layout, buffer_count), Sharing = Seams.new() {
    cores.each(core_count, _ => {
      var space = Workspace.new(), piece = OwnedPiece {}
      loop {
        // The wait is only canceled once another core has failed.
        :ok(:piece(number, spare)) = has_job.wait_for_item(() => Printing.next_job()) else break
        file.read_piece(layout, number, edit piece)
        batch = Batch.new(classifier, piece.borrow(), edit space, spare)
        var due = Printing.hand_in(number, batch)
        while due.take() is some(ready) {
          due = Printing.after_printing(ready.print(classifier, print))
        }
      }
    })
  }
}
