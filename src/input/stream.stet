// A text that's read in order: a pipe, a small file, or what's left of a file on standard input.

part of input

pub type Stream = reader(io.Reader) | rest_of_file(RestOfFile)

// For standard input that `io.open_stdin` doesn't open. That may still be a file, if it's partly
// read or open for writing too, and a reader would take it for a pipe.
fn standard_input() -> Stream {
  if RestOfFile.find() is some(rest) { :rest_of_file(rest) } else { :reader(io.stdin()) }
}

// Waits for more of the text, and returns none at its end.
fn Stream.read(edit self) -> List<u8>? {
  match edit self {
    :reader(reader) => reader.next() catch cause { fail_to_read(cause) }
    :rest_of_file(rest) => rest.next()
  }
}

// A stream's pieces, which are cut as it arrives.
pub type Pieces {
  from: Stream,
  first: List<u8>?,  // what was read in looking for a byte-order mark, until it's passed on
  cutter: Cutter,
  has_ended: Bool = false,
}

pub fn Pieces.new(take from: Stream, classifier: Classifier) -> Pieces {
  mark = byte_order_mark.bytes
  var first = List<u8>()
  while first.size < mark.size and mark.starts_with(first) { first.append(from.read() else break) }
  Pieces { from, first: copy (first.strip_prefix(mark) else first), cutter: classifier.cutter() }
}

// Waits for more of the text, and returns none after its end.
pub fn Pieces.next(edit self) -> OwnedPiece? {
  if @has_ended { return none }
  if (@first.take() else @from.read()) is some(arrived) { return @cutter.feed(arrived) }
  @has_ended = true
  @cutter.finish()
}

// The file that's on standard input, from where that's at to where the file ended.
pub type RestOfFile { opened: io.Stat, left: Size }

const stdin_name = "standard input"

fn stat_stdin() -> io.Stat? { io.stat("/dev/stdin") }

fn RestOfFile.find() -> RestOfFile? {
  opened = try stat_stdin()

  // A file in /proc reports a size of 0, whatever it holds.
  if opened.kind is not :file or opened.size == 0 { return none }

  // Only Linux has this file.
  details = io.read_text("/proc/self/fdinfo/0") catch io.Error { reason: :missing, .. } {
    return none
  }

  offset =
    try details.lines().filter_map(line => line.strip_prefix("pos:")?.trim().to_int()).first()
  RestOfFile { opened, left: max(opened.size - offset, 0) }
}

fn RestOfFile.next(edit self) -> List<u8>? {
  if @left == 0 { return none }
  match Stdin.read(@left) {
    :ok(bytes) => {
      @left -= bytes.size
      bytes
    }
    // A file in /sys holds less than it reports, without having changed.
    :closed => if stat_stdin() == @opened { none } else { fail Shortened { name: stdin_name } }
    :failed(reason) => fail io.Error { path: stdin_name, reason }
    :timed_out | :canceled => fail io.Error { path: stdin_name, reason: :canceled }
    :malformed => fail io.Error { path: stdin_name, reason: :other }
  }
}
