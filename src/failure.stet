// Why a command failed, as a message and an exit code.

import io
import ./input { Shortened }
import ./search { Unseparated }

pub table Exit  | code: u8 {
  out_of_effort | 1
  bad_input     | 2
  write_failed  | 3
}

pub data Failure { exit: Exit, message: Text }

pub fn bad_input(take message: Text) -> Failure { Failure { exit: :bad_input, message } }

pub fn write_failed(take message: Text) -> Failure { Failure { exit: :write_failed, message } }

// The file could be read, but it isn't a good list or table.
pub fn bad_file<E: Shown>(name: Str, problem: E) -> Failure { bad_input("{name}: {problem}") }

pub fn unreadable(cause: io.Error) -> Failure { bad_input(cause.unquoted()) }

pub fn shortened(cause: Shortened) -> Failure {
  bad_input("{cause.name}: it became shorter while it was read")
}

pub fn out_of_effort(cause: Unseparated) -> Failure {
  var message = "the search ran out of effort, so no table was written. Try a higher --effort.\n"
  message.add("The keywords on each line couldn't be separated:")
  for group in cause.groups { message.add("\n  {group.join(" ")}") }
  Failure { exit: :out_of_effort, message }
}
