// The command line. This is the only module that writes anything.

import cli
import file_details
import io
import ./c_source
import ./classify { Classifier }
import ./explain
import ./input { Shortened }
import ./keyword_list { KeywordList }
import ./search
import ./spread
import ./table { Table }
import ./table_file

// A file is only saved where the command line says, and if that isn't the command's own input.
// Nothing is ever written but the table for the list that was read, or the lookup for the table.
claim before io.save(path, file, _) {
  (any cli.read<Command>(_, _, _, _, _) returned :build(list_file, options) {
    path == options.out.path()
      and io.is_same_file(list_file.path(), path) returned false
      and (any input.read_whole(from) returned source {
        from == list_file.path() and is_table_for(file, source, options)
      })
  })
    or (any cli.read<Command>(_, _, _, _, _) returned :emit(saved_file, options) {
      path == options.out.path()
        and io.is_same_file(saved_file.path(), path) returned false
        and (any input.read_whole(from) returned source {
          from == saved_file.path() and is_lookup_for(file, source, options.name)
        })
    })
}

claim never uses files except [files.read, io.save]

spec fn is_table_for(file: [u8], source: [u8], options: Build) -> Bool {
  any keyword_list.parse(parsed, chosen) returned list {
    parsed == source
      and chosen.tokens == options.tokens
      and chosen.case_variants == options.case_variants
      and (any search.build(searched, steps) returned built {
        searched == list.keywords
          and steps == options.effort
          and if list.tokens is some(given) {
            built.with_tokens(given) is some(made) and file == table_file.encode(made).bytes
          } else {
            file == table_file.encode(built).bytes
          }
      })
  }
}

spec fn is_lookup_for(file: [u8], source: [u8], name: c_source.Name) -> Bool {
  any table_file.decode(decoded) returned saved {
    decoded == source
      and (any c_source.lookup_for(emitted, called) returned code {
        identical(emitted, saved) and called == name and file == code.bytes
      })
  }
}

// Builds a small collision-free table from a list of keywords.
type Command =
  | build(list: cli.File, Build)  // search for a table, given one keyword on each line
  | explain(table: cli.File)  // show why each position was chosen, and each keyword's sum
  | classify(table: cli.File, Classify)  // say which words of a text are keywords
  | emit(table: cli.File, Emit)  // write the table's lookup as a source file in C

data Build {
  out: cli.File,                 // where to write the table
  effort: Size = 1_000_000_000,  // how many steps the search may take
  tokens: Bool,                  // each keyword is followed by its token, a name or a number
  case_variants: Bool,           // also accept each keyword as in select, SELECT and Select
}

data Classify {
  text: cli.FileOrDash?,  // the text, which is standard input by default
  count: Bool,            // print how often each keyword occurs, in place of a line for each word
}

data Emit {
  out: cli.File,                           // where to write the source file
  name: c_source.Name = "keyword_lookup",  // what to call the lookup
}

Command is cli.Cli
Build is cli.Cli { out as "-o --out TABLE", effort as "--effort STEPS" }
Classify is cli.Cli { text as "TEXT", count as "-c --count" }
Emit is cli.Cli { out as "-o --out FILE", name as "--name NAME" }

table Exit      | code: u8 {
  out_of_effort | 1
  bad_input     | 2
  write_failed  | 3
}

data Failure { exit: Exit, message: Text }

fn unreadable(cause: io.Error) -> Failure {
  Failure { exit: :bad_input, message: cause.unquoted() }
}

fn shortened(name: Str) -> Failure {
  Failure { exit: :bad_input, message: "{name}: it became shorter while it was read" }
}

fn read_whole(file: cli.File) -> List<u8> {
  input.read_whole(file.path()) catch e {
    fail match e {
      io.Error(cause) => unreadable(cause)
      Shortened(cause) => shortened(cause.name)
    }
  }
}

fn read_list(file: cli.File, options: Build) -> KeywordList {
  source = read_whole(file)
  chosen = keyword_list.Options { tokens: options.tokens, case_variants: options.case_variants }
  keyword_list.parse(source, chosen) catch e {
    fail Failure { exit: :bad_input, message: "{file.text()}: {e}" }
  }
}

fn read_table(file: cli.File) -> Table {
  source = read_whole(file)
  table_file.decode(source) catch e {
    fail Failure { exit: :bad_input, message: "{file.text()}: {e}" }
  }
}

fn standard_output() -> Path { "/dev/stdout" }
fn standard_error() -> Path { "/dev/stderr" }

fn print(output: [u8]) {
  io.with_stdout(add => add(output)) catch e {
    fail Failure { exit: :write_failed, message: "the output is incomplete: {e.unquoted()}" }
  }
}

fn build(list_file: cli.File, options: Build) {
  claim if succeeds { io.save returned _ }

  // Nothing is printed to the place that the table goes to.
  claim before print(_) {
    io.is_same_file(options.out.path(), standard_output()) returned false
  }

  claim never uses Stdout except [print]
  claim never uses Console except [print]

  list = read_list(list_file, options)
  if is_same_file(list_file.path(), options.out.path()) {
    fail Failure { exit: :bad_input, message: "--out is the keyword list" }
  }

  is_to_stdout = is_same_file(options.out.path(), standard_output())

  var built = search.build(list.keywords, options.effort) catch unseparated {
    fail Failure { exit: :out_of_effort, message: out_of_effort_message(unseparated) }
  }

  if list.tokens is some(by_keyword) {
    built = built.with_tokens(by_keyword) else panic("the table has just the list's keywords")
  }

  save(options.out.path(), table_file.encode(built))

  summary = explain.summary(built)
  if is_to_stdout { io.print_error(summary.trim_end()) } else { print(summary) }
}

fn emit(saved_file: cli.File, options: Emit) {
  claim if succeeds { io.save returned _ }
  claim never uses Stdout
  claim never uses Console

  saved = read_table(saved_file)
  if is_same_file(saved_file.path(), options.out.path()) {
    fail Failure { exit: :bad_input, message: "--out is the table" }
  }

  code = c_source.lookup_for(saved, options.name) catch _ {
    message = "{options.name} is one of the table's tokens, so choose another --name"
    fail Failure { exit: :bad_input, message }
  }

  save(options.out.path(), code)
}

fn save(path: Path, contents: [u8]) {
  {
    if is_descriptor_of_file(path) {
      message = "{path.display()}: it's a descriptor that's open on a file, so name the file or use /dev/stdout"
      fail Failure { exit: :write_failed, message }
    }

    io.save(path, contents)
  } catch io.Error(e) {
    fail Failure { exit: :write_failed, message: e.unquoted() }
  }
}

// A save writes through standard output and standard error, but would open any other descriptor's
// file again and empty it. A descriptor is a link that a save doesn't resolve to a file's own name.
fn is_descriptor_of_file(path: Path) -> Bool {
  io.stat(path)?.kind is :file
    and io.stat_no_follow(file_details.resolve_link(path))?.kind is :link
    and not is_same_file(path, standard_output())
    and not is_same_file(path, standard_error())
}

fn is_same_file(first: Path, second: Path) -> Bool {
  io.is_same_file(first, second) catch e {
    fail Failure { exit: :write_failed, message: e.unquoted() }
  }
}

fn out_of_effort_message(unseparated: search.Unseparated) -> Text {
  var message = "the search ran out of effort, so no table was written. Try a higher --effort.\n"
  message.add("The keywords on each line couldn't be separated:")
  for group in unseparated.groups { message.add("\n  {group.join(" ")}") }
  message
}

fn classify_text(saved_file: cli.File, options: Classify) {
  // The text may change while a large table loads, so it's opened first.
  text = input.open(options.text?.path()) catch e {
    _ = read_table(saved_file)  // If both are at fault, the table is the one that's named.
    fail unreadable(e)
  }

  classifier = Classifier.new(read_table(saved_file))
  {
    if options.count {
      print(spread.count(classifier, text).report(classifier))
    } else {
      spread.label(classifier, text, print)
    }
  } catch e {
    fail match e {
      io.Error(cause) => unreadable(cause)
      Shortened(cause) => shortened(cause.name)
      Failure(failure) => failure
    }
  }
}

fn main() -> u8 {
  command = cli.read<Command>("kwtable") catch e { return cli.report(e) }
  run(command) catch failure {
    io.print_error("kwtable: {failure.message}")
    return failure.exit.code
  }

  0
}

fn run(command: Command) {
  match command {
    :build(list, options) => build(list, options)
    :explain(file) => {
      saved = read_table(file)
      print("{explain.summary(saved)}\n{explain.sums(saved)}")
    }
    :classify(file, options) => classify_text(file, options)
    :emit(file, options) => emit(file, options)
  }
}
