// Writes to standard output, and to the file that --out names.
//
// All that's public here fails with a Failure, so that main can take any `io.Error` for one in
// reading.

import file_details
import io
import ./failure { Failure, bad_input, write_failed }

pub fn standard_output() -> Path { "/dev/stdout" }
fn standard_error() -> Path { "/dev/stderr" }

pub fn print(text: [u8]) fails Failure {
  io.with_stdout(add => add(text)) catch e {
    fail write_failed("the output is incomplete: {e.unquoted()}")
  }
}

// Keeps a command from writing over its own input, by any name.
pub fn check_is_not_input(out: Path, source: Path, source_name: Str) fails Failure {
  if is_same_file(source, out) { fail bad_input("--out is {source_name}") }
}

pub fn is_standard_output(path: Path) -> Bool fails Failure {
  is_same_file(path, standard_output())
}

pub fn save(path: Path, contents: [u8]) fails Failure {
  {
    if is_descriptor_of_file(path) {
      fail write_failed(
        "{path.display()}: it's a descriptor that's open on a file, so name the file or use /dev/stdout"
      )
    }

    io.save(path, contents)
  } catch io.Error(e) {
    fail write_failed(e.unquoted())
  }
}

// A save writes through standard output and standard error, but would open any other descriptor's
// file again and empty it. A descriptor is a link that a save doesn't resolve to a file's own name.
fn is_descriptor_of_file(path: Path) -> Bool {
  io.stat(path)?.kind is :file
    and io.stat_no_follow(file_details.resolve_link(path))?.kind is :link
    and not is_standard_output(path)
    and not is_same_file(path, standard_error())
}

fn is_same_file(first: Path, second: Path) -> Bool {
  io.is_same_file(first, second) catch e { fail write_failed(e.unquoted()) }
}
