// These tests run the real main on a simulated machine. So do those in commands/, with these
// helpers.
import server/scenarios { CommandResult, check_concurrent, read_file, run_command, write_file }

pub const word_list = "do\nfor\nif\nint\n"

pub fn with_tool(scene: fn()) {
  scenarios.run(main, autostart: false, files: [("words", word_list), ("more", "a\nb\n")], scene)
}

pub fn refusal(exit_code: u8, message: Str) -> CommandResult {
  CommandResult { exit_code, stderr: "kwtable: {message}\n" }
}

pub const token_list =
  "while  T_LOOP\r\nif T_IF\n\n for\tT_LOOP \nelse\u{A0}2147483647\nif T_IF\nreturn 0\n"

pub fn saved_table(path: Str) -> Table {
  table_file.decode(read_file(path) else panic("no table was written"))
}

// The checksum is right for these tokens.
pub const mixed_table = `{"positions":[{"offset":1,"weight":1},{"offset":-2,"weight":2}],"numbers":{"b":1},"slots":[null,"c","aa","ab","ba"],"tokens":{"c":"0","aa":"T_PAIR","ab":"T_MIXED","ba":"T_MIXED"},"checksum":2844196325}`

test "build and explain tell the same story" with scenarios {
  summary = """
    2 keywords in 4 slots

    A word's slot is just its length, since that tells every keyword apart.

    """
  sums = "Slot  Keyword  Sum\n   2  if       2\n   3  for      3\n"
  with_tool(() => {
    write_file("two", "for\nif\n")
    expect run_command("build two -o table") == CommandResult { stdout: summary }
    expect run_command("explain table") == CommandResult { stdout: "{summary}\n{sums}" }
  })
}

test "a damaged table is refused" with scenarios {
  with_tool(() => {
    expect run_command("build words -o table").exit_code == 0
    write_file(
      "table",
      (read_file("table") else panic("no table was written")).replace("for", "fur"),
    )
    expect run_command("explain table")
      == refusal(2, "table: the table is damaged: its checksum is wrong")
    expect run_command("classify table", input: "fur") == run_command("explain table")
    expect run_command("classify table gone") == run_command("explain table")
    expect run_command("explain words").stderr
      .starts_with("kwtable: words: it isn't a keyword table")
  })
}

table Concurrent | arguments: Str {
  build_words    | "build words -o table"
  build_more     | "build more -o table"
  explain        | "explain table"
  emit           | "emit table -o lookup"
}

test "two commands at once act as if one ran after the other" (
  first: Concurrent,
  second: Concurrent,
) with scenarios {
  with_tool(() => {
    expect run_command("build more -o table").exit_code == 0
    check_concurrent(first.arguments, second.arguments)
  })
}

test "explain shows a table's weights and tokens together" with scenarios {
  explanation = """
    4 keywords in 5 slots

    By length alone, 3 keywords look alike, such as "aa" and "ab".
    So a word's slot is its length plus the numbers of these characters, if it has them:
      the 2nd                      without it, "aa" and "ab" look alike
      the 2nd from the end, twice  without it, "aa" and "ba" look alike

    The numbers, with 0 for any other character:
      a=0  b=1

    Slot  Keyword  Token    Sum
       1  c        0        1
       2  aa       T_PAIR   2 + 0 (a) + 2*0 (a)
       3  ab       T_MIXED  2 + 1 (b) + 2*0 (a)
       4  ba       T_MIXED  2 + 0 (a) + 2*1 (b)

    """
  with_tool(() => {
    write_file("table", mixed_table)
    expect run_command("explain table") == CommandResult { stdout: explanation }
  })
}

test "a damaged token is named ahead of a missing text" with scenarios {
  with_tool(() => {
    write_file("table", mixed_table.replace("T_PAIR", "T_PEAR"))
    expect run_command("classify table gone")
      == refusal(2, "table: the table is damaged: its checksum is wrong")
  })
}
