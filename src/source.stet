// Where a text's bytes come from, when they're read in order.

import io

// A file ended before the size that it had when it was opened.
pub data Shortened { name: Text }

pub type Source = reader(io.Reader) | rest_of_file(RestOfFile)

// For standard input that `io.open_stdin` doesn't open. That may still be a file, if it's partly
// read or open for writing too, and a reader would take it for a pipe.
pub fn standard_input() -> Source {
  if RestOfFile.find() is some(rest) { :rest_of_file(rest) } else { :reader(io.stdin()) }
}

// Waits for more of the text, and returns none at its end.
pub fn Source.next(edit self) -> List<u8>? {
  match edit self {
    // A reader says that it's busy if its file has become shorter.
    :reader(reader) => reader.next() catch io.Error { reason: :busy, path, .. } {
      fail Shortened { name: path }
    }
    :rest_of_file(rest) => rest.next()
  }
}

// The file that's on standard input, from where that's at to where the file ended.
pub type RestOfFile { opened: io.Stat, left: Size }

const stdin_name = "standard input"

fn stat_stdin() -> io.Stat? { io.stat("/dev/stdin") }

fn RestOfFile.find() -> RestOfFile? {
  opened = try stat_stdin()

  // A file in /proc reports a size of 0, whatever it holds.
  if opened.kind is not :file or opened.size == 0 { return none }

  // Only Linux has this file.
  details = io.read_text("/proc/self/fdinfo/0") catch io.Error { reason: :missing, .. } {
    return none
  }

  offset =
    try details.lines().filter_map(line => line.strip_prefix("pos:")?.trim().to_int()).first()
  RestOfFile { opened, left: max(opened.size - offset, 0) }
}

fn RestOfFile.next(edit self) -> List<u8>? {
  if @left == 0 { return none }
  match Stdin.read(@left) {
    :ok(bytes) => {
      @left -= bytes.size
      bytes
    }
    // A file in /sys holds less than it reports, without having changed.
    :closed => if stat_stdin() == @opened { none } else { fail Shortened { name: stdin_name } }
    :failed(reason) => fail io.Error { path: stdin_name, reason }
    :timed_out | :canceled => fail io.Error { path: stdin_name, reason: :canceled }
    :malformed => fail io.Error { path: stdin_name, reason: :other }
  }
}
