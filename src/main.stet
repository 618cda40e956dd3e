// The command line, and the steps of each command.

import cli
import io
import ./c_source
import ./classify { Classifier }
import ./explain
import ./failure { Failure }
import ./input { Shortened }
import ./keyword_list { KeywordList }
import ./output
import ./search { Unseparated }
import ./spread
import ./table { Table }
import ./table_file

// Builds a small collision-free table from a list of keywords.
type Command =
  | build(list: cli.File, Build)  // search for a table, given one keyword on each line
  | explain(table: cli.File)  // show why each position was chosen, and each keyword's sum
  | classify(table: cli.File, Classify)  // say which words of a text are keywords
  | emit(table: cli.File, Emit)  // write the table's lookup as a source file in C

data Build {
  out: cli.File,                 // where to write the table
  effort: Size = 1_000_000_000,  // how many steps the search may take
  tokens: Bool,                  // each keyword is followed by its token, a name or a number
  case_variants: Bool,           // also accept each keyword as in select, SELECT and Select
}

data Classify {
  text: cli.FileOrDash?,  // the text, which is standard input by default
  count: Bool,            // print how often each keyword occurs, in place of a line for each word
}

data Emit {
  out: cli.File,                           // where to write the source file
  name: c_source.Name = "keyword_lookup",  // what to call the lookup
}

Command is cli.Cli
Build is cli.Cli { out as "-o --out TABLE", effort as "--effort STEPS" }
Classify is cli.Cli { text as "TEXT", count as "-c --count" }
Emit is cli.Cli { out as "-o --out FILE", name as "--name NAME" }

fn main() -> u8 {
  command = cli.read<Command>("kwtable") catch e { return cli.report(e) }
  run(command) catch e {
    reason = match e {
      Failure(own) => own
      io.Error(cause) => failure.unreadable(cause)
      Shortened(cause) => failure.shortened(cause)
      Unseparated(cause) => failure.out_of_effort(cause)
    }

    io.print_error("kwtable: {reason.message}")
    return reason.exit.code
  }

  0
}

fn run(command: Command) {
  match command {
    :build(list, options) => build(list, options)
    :explain(file) => {
      saved = read_table(file)
      output.print("{explain.summary(saved)}\n{explain.sums(saved)}")
    }
    :classify(file, options) => classify_text(file, options)
    :emit(file, options) => emit(file, options)
  }
}

fn build(list_file: cli.File, options: Build) {
  claim if succeeds { io.save returned _ }

  // Nothing is printed to the place that the table goes to.
  claim before output.print(_) {
    io.is_same_file(options.out.path(), output.standard_output()) returned false
  }

  claim never uses Stdout except [output.print]
  claim never uses Console except [output.print]

  list = read_list(list_file, options)
  output.check_is_not_input(options.out.path(), list_file.path(), "the keyword list")
  is_to_stdout = output.is_standard_output(options.out.path())

  var built = search.build(list.keywords, options.effort)
  if list.tokens is some(given) {
    built = built.with_tokens(given) else panic("the table has just the list's keywords")
  }

  output.save(options.out.path(), table_file.encode(built))

  summary = explain.summary(built)
  if is_to_stdout { io.print_error(summary.trim_end()) } else { output.print(summary) }
}

fn classify_text(saved_file: cli.File, options: Classify) {
  // The text may change while a large table loads, so it's opened first.
  text = input.open(options.text?.path()) catch e {
    _ = read_table(saved_file)  // If both are at fault, the table is the one that's named.
    fail e
  }

  classifier = Classifier.new(read_table(saved_file))
  if options.count {
    output.print(spread.count(classifier, text).report(classifier))
  } else {
    spread.label(classifier, text, output.print)
  }
}

fn emit(saved_file: cli.File, options: Emit) {
  claim if succeeds { io.save returned _ }
  claim never uses Stdout
  claim never uses Console

  saved = read_table(saved_file)
  output.check_is_not_input(options.out.path(), saved_file.path(), "the table")
  code = c_source.lookup_for(saved, options.name) catch _ {
    fail failure.bad_input("{options.name} is one of the table's tokens, so choose another --name")
  }

  output.save(options.out.path(), code)
}

fn read_list(file: cli.File, options: Build) -> KeywordList {
  source = input.read_whole(file.path())
  chosen = keyword_list.Options { tokens: options.tokens, case_variants: options.case_variants }
  keyword_list.parse(source, chosen) catch e { fail failure.bad_file(file.text(), e) }
}

fn read_table(file: cli.File) -> Table {
  source = input.read_whole(file.path())
  table_file.decode(source) catch e { fail failure.bad_file(file.text(), e) }
}

// A file is only saved where the command line says, and if that isn't the command's own input.
// Nothing is ever written but the table for the list that was read, or the lookup for the table.
claim before io.save(path, file, _) {
  (any cli.read<Command>(_, _, _, _, _) returned :build(list_file, options) {
    path == options.out.path()
      and io.is_same_file(list_file.path(), path) returned false
      and (any input.read_whole(from) returned source {
        from == list_file.path() and is_table_for(file, source, options)
      })
  })
    or (any cli.read<Command>(_, _, _, _, _) returned :emit(saved_file, options) {
      path == options.out.path()
        and io.is_same_file(saved_file.path(), path) returned false
        and (any input.read_whole(from) returned source {
          from == saved_file.path() and is_lookup_for(file, source, options.name)
        })
    })
}

claim never uses files except [files.read, io.save]

spec fn is_table_for(file: [u8], source: [u8], options: Build) -> Bool {
  any keyword_list.parse(parsed, chosen) returned list {
    parsed == source
      and chosen.tokens == options.tokens
      and chosen.case_variants == options.case_variants
      and (any search.build(searched, steps) returned built {
        searched == list.keywords
          and steps == options.effort
          and if list.tokens is some(given) {
            built.with_tokens(given) is some(made) and file == table_file.encode(made).bytes
          } else {
            file == table_file.encode(built).bytes
          }
      })
  }
}

spec fn is_lookup_for(file: [u8], source: [u8], name: c_source.Name) -> Bool {
  any table_file.decode(decoded) returned saved {
    decoded == source
      and (any c_source.lookup_for(emitted, called) returned code {
        identical(emitted, saved) and called == name and file == code.bytes
      })
  }
}
