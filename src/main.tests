// These tests run the real main on a simulated machine.
import codec
import server/scenarios {
  CommandResult, check_all_or_nothing, check_concurrent, read_file, run_command, write_file,
}

import ./samples { MixedCase, Spelling, Spellings }
import ./variants

const word_list = "do\nfor\nif\nint\n"

fn with_tool(scene: fn()) {
  scenarios.run(main, autostart: false, files: [("words", word_list), ("more", "a\nb\n")], scene)
}

fn refusal(exit_code: u8, message: Str) -> CommandResult {
  CommandResult { exit_code, stderr: "kwtable: {message}\n" }
}

test "build writes a table" with scenarios {
  with_tool(() => {
    expect run_command("build words -o table").exit_code == 0
    saved = table_file.decode(read_file("table") else panic("no table was written"))
    expect saved.keywords().sorted() == ["do", "for", "if", "int"]
  })
}

test "build and explain tell the same story" with scenarios {
  summary = """
    2 keywords in 4 slots

    A word's slot is just its length, since that tells every keyword apart.

    """
  sums = "Slot  Keyword  Sum\n   2  if       2\n   3  for      3\n"
  with_tool(() => {
    write_file("two", "for\nif\n")
    expect run_command("build two -o table") == CommandResult { stdout: summary }
    expect run_command("explain table") == CommandResult { stdout: "{summary}\n{sums}" }
  })
}

test "classify labels each word, or counts the keywords" with scenarios {
  text = "\u{FEFF}if (in) for(int If; fur;)\r\nint"
  lines =
    "keyword\tif\nother\tin\nkeyword\tfor\nkeyword\tint\nother\tIf\nother\tfur\nkeyword\tint\n"
  with_tool(() => {
    write_file("text", text)
    expect run_command("build words -o table").exit_code == 0
    expect run_command("classify table text") == CommandResult { stdout: lines }
    expect run_command("classify table -", input: text) == CommandResult { stdout: lines }
    expect run_command("classify table") == CommandResult {}
    expect run_command("classify table --count", input: text)
      == CommandResult { stdout: "2\tint\n1\tfor\n1\tif\n4 keywords and 3 other words\n" }
    expect run_command("classify table gone") == refusal(2, "gone: no such file or folder")
  })
}

test "a saved table classifies as a look through the list does" (
  first: Spelling,
  rest: Spellings,
  text: List<Spelling>,
) with scenarios {
  list = [samples.spell(first)] + rest.map(samples.spell)
  spelled = text.map(samples.spell) + list
  lines = spelled.map(word => if list.has(word) { "keyword\t{word}\n" } else { "other\t{word}\n" })
  with_tool(() => {
    write_file("list", list.join("\n"))
    expect run_command("build list -o table --effort 300000").exit_code == 0
    expect run_command("classify table", input: spelled.join(", "))
      == CommandResult { stdout: lines.join("") }
  })
}

test "--count prints what counting through the text does" (
  first: Spelling,
  rest: Spellings,
  others: List<Spelling>,
  repeats: List<u8>,
) with scenarios {
  list = Set.of(([first] + rest).map(samples.spell)).keys().sorted()
  spelled = others.map(samples.spell) + repeats.map(pick => list[pick % list.size])
  var report = ""
  for count in reverse 1..=spelled.size {
    for keyword in list {
      if spelled.count(word => word == keyword) == count { report.add("{count}\t{keyword}\n") }
    }
  }

  found = spelled.count(word => list.has(word))
  report.add("{found.with_noun("keyword")} and {(spelled.size - found).with_noun("other word")}\n")
  with_tool(() => {
    write_file("list", list.join("\n"))
    expect run_command("build list -o table --effort 300000").exit_code == 0
    expect run_command("classify table --count", input: spelled.join(" "))
      == CommandResult { stdout: report }
  })
}

test "a damaged table is refused" with scenarios {
  with_tool(() => {
    expect run_command("build words -o table").exit_code == 0
    write_file(
      "table",
      (read_file("table") else panic("no table was written")).replace("for", "fur"),
    )
    expect run_command("explain table")
      == refusal(2, "table: the table is damaged: its checksum is wrong")
    expect run_command("classify table", input: "fur") == run_command("explain table")
    expect run_command("classify table gone") == run_command("explain table")
    expect run_command("explain words").stderr
      .starts_with("kwtable: words: it isn't a keyword table")
  })
}

test "out of effort, it names the keywords and writes nothing" with scenarios {
  message = """
    the search ran out of effort, so no table was written. Try a higher --effort.
    The keywords on each line couldn't be separated:
      do if
      for int
    """
  with_tool(() => {
    expect run_command("build words -o table --effort 1") == refusal(1, message)
    expect read_file("table") is none

    write_file("table", "an older table")
    expect run_command("build words -o table --effort 1") == refusal(1, message)
    expect read_file("table") == "an older table"
  })
}

test "build refuses bad input" with scenarios {
  with_tool(() => {
    write_file("bad", "if\nend if\n")
    write_file("blank", "\n")
    expect run_command("build bad -o table")
      == refusal(2, "bad: line 2 has a space or a control character inside its keyword")
    expect run_command("build blank -o table") == refusal(2, "blank: there are no keywords")
    expect run_command("build gone -o table") == refusal(2, "gone: no such file or folder")
    expect run_command("build words -o table --effort -1").exit_code == 2
    expect read_file("table") is none

    expect run_command("build words -o gone/table")
      == refusal(3, "gone/table: no such file or folder")
    expect run_command("build words -o ./words") == refusal(2, "--out is the keyword list")
    expect read_file("words") == word_list
  })
}

const token_list =
  "while  T_LOOP\r\nif T_IF\n\n for\tT_LOOP \nelse\u{A0}2147483647\nif T_IF\nreturn 0\n"

fn saved_table(path: Str) -> Table {
  table_file.decode(read_file(path) else panic("no table was written"))
}

test "build --tokens saves each keyword's token" with scenarios {
  summary = """
    5 keywords in 7 slots

    A word's slot is just its length, since that tells every keyword apart.

    """
  with_tool(() => {
    write_file("list", token_list)
    expect run_command("build list -o table --tokens") == CommandResult { stdout: summary }
    saved = saved_table("table")
    expect saved.keywords().map(keyword => "{keyword}={saved.token_of(keyword) else "none"}")
      == ["if=T_IF", "for=T_LOOP", "else=2147483647", "while=T_LOOP", "return=0"]
  })
}

test "classify ends each keyword's line with its token, and --count is as without them"
    with scenarios {
  text = "if (iff) for T_IF; else while If return 0\nfor"
  lines = """
    keyword\tif\tT_IF
    other\tiff
    keyword\tfor\tT_LOOP
    other\tT_IF
    keyword\telse\t2147483647
    keyword\twhile\tT_LOOP
    other\tIf
    keyword\treturn\t0
    other\t0
    keyword\tfor\tT_LOOP

    """
  counts = "2\tfor\n1\telse\n1\tif\n1\treturn\n1\twhile\n6 keywords and 4 other words\n"
  with_tool(() => {
    write_file("list", token_list)
    expect run_command("build list -o table --tokens").exit_code == 0
    expect run_command("classify table", input: text) == CommandResult { stdout: lines }
    expect run_command("classify table --count", input: text) == CommandResult { stdout: counts }
  })
}

test "a word that's spliced from two keywords is neither" with scenarios {
  summary = """
    2 keywords in 4 slots

    By length alone, "do" and "if" look alike.
    So a word's slot is its length plus the numbers of these characters, if it has them:
      the first  without it, "do" and "if" look alike

    The numbers, with 0 for any other character:
      d=0  i=1

    """
  lines = """
    keyword\tif\t1
    other\tio
    keyword\tdo\t2
    other\tdf
    other\tife
    other\ti
    keyword\tdo\t2

    """
  with_tool(() => {
    write_file("list", "if 1\ndo 2\n")
    write_file("text", "if io do df\nife i do")
    expect run_command("build list -o table --tokens") == CommandResult { stdout: summary }
    expect run_command("classify table text") == CommandResult { stdout: lines }
    expect run_command("classify table --count", input: "if\nio\ndo\nif\ni")
      == CommandResult { stdout: "2\tif\n1\tdo\n3 keywords and 2 other words\n" }
  })
}

test "a long token and a long keyword are printed whole" with scenarios {
  (token, keyword) = ("T".repeat(300), "k".repeat(2000))
  summary = """
    2 keywords in 2,001 slots

    A word's slot is just its length, since that tells every keyword apart.

    """
  lines = """
    keyword\ta\t{token}
    keyword\t{keyword}\t1
    other\t{keyword}k
    other\tb
    keyword\ta\t{token}

    """
  with_tool(() => {
    write_file("list", "a {token}\n{keyword} 1\n")
    write_file("text", "a {keyword} {keyword}k b a\n")
    expect run_command("build list -o table --tokens") == CommandResult { stdout: summary }
    expect run_command("classify table text") == CommandResult { stdout: lines }
  })
}

test "tokens change nothing else about a build, and nor does the order of their lines" (
  first: Spelling,
  rest: Spellings,
) with scenarios {
  list = [samples.spell(first)] + rest.map(samples.spell)
  lines = list.map(keyword => "{keyword} T_{keyword.bytes.reversed().utf8_lossy()}")
  with_tool(() => {
    write_file("plain", list.join("\n"))
    write_file("list", lines.join("\n"))
    write_file("reversed", lines.reversed().join("\n"))
    expected = run_command("build plain -o without --effort 300000")
    expect run_command("build list -o table --effort 300000 --tokens") == expected
    expect run_command("build reversed -o again --effort 300000 --tokens") == expected
    expect read_file("again") == read_file("table")
    (saved, without) = (saved_table("table"), saved_table("without"))
    expect saved.hash == without.hash and saved.slots == without.slots and without.tokens is none
  })
}

test "build --tokens refuses a bad list, and writes nothing" with scenarios {
  (list, message) = each(
    ("typedef T_TYPE\nif T_IF\ntypedef T_DEF\n", "line 1 and line 3 give typedef different tokens"),
    (
      "if 7\nelse 010\n",
      "line 2 has a token that isn't a name, or a number from 0 to 2147483647 with no leading zeros",
    ),
    ("if 7\nelse\n", "line 2 has no token after its keyword"),
    ("if 7\nelse 8 9\n", "line 2 has more than a keyword and a token"),
    ("\n", "there are no keywords"),
  )
  with_tool(() => {
    write_file("list", list)
    expect run_command("build list -o table --tokens") == refusal(2, "list: {message}")
    expect read_file("table") is none
  })
}

test "build --case-variants adds each keyword's spellings, with its token" with scenarios {
  summary = """
    10 keywords in 16 slots

    By length alone, 10 keywords look alike, such as "CURRENT_DATE" and "Current_Date".
    So a word's slot is its length plus the numbers of these characters, if it has them:
      the first             without it, 4 keywords look alike, such as "Current_date" and "current_date"
      the 4th from the end  without it, "Current_Date" and "Current_date" look alike
      the last              without it, 4 keywords look alike, such as "CURRENT_DATE" and "Current_Date"

    The numbers, with 0 for any other character:
      C=0  D=0  E=2  F=0  L=0  M=1  S=0  T=1  c=2  d=1
      e=0  f=2  l=0  m=0  s=3  t=0

    """
  text = """
    select SELECT Select sElect from From FROM FRom
    current_date CURRENT_DATE Current_date Current_Date current_Date select
    """
  lines = """
    keyword\tselect\tT_SELECT
    keyword\tSELECT\tT_SELECT
    keyword\tSelect\tT_SELECT
    other\tsElect
    keyword\tfrom\tT_FROM
    keyword\tFrom\tT_FROM
    keyword\tFROM\tT_FROM
    other\tFRom
    keyword\tcurrent_date\t7
    keyword\tCURRENT_DATE\t7
    keyword\tCurrent_date\t7
    keyword\tCurrent_Date\t7
    other\tcurrent_Date
    keyword\tselect\tT_SELECT

    """
  counts = """
    2\tselect
    1\tCURRENT_DATE
    1\tCurrent_Date
    1\tCurrent_date
    1\tFROM
    1\tFrom
    1\tSELECT
    1\tSelect
    1\tcurrent_date
    1\tfrom
    11 keywords and 3 other words

    """
  with_tool(() => {
    write_file("list", "select T_SELECT\nFROM T_FROM\nCurrent_Date 7\n")
    expect run_command("build list -o table --tokens --case-variants")
      == CommandResult { stdout: summary }
    expect run_command("classify table", input: text) == CommandResult { stdout: lines }
    expect run_command("classify table --count", input: text) == CommandResult { stdout: counts }
    expect run_command("emit table -o lookup.inc") == CommandResult {}
  })
}

test "build --case-variants only changes the ASCII letters" with scenarios {
  summary = """
    10 keywords in 11 slots

    By length alone, 9 keywords look alike, such as ".NAN" and ".NaN".
    So a word's slot is its length plus the numbers of these characters, if it has them:
      the first             without it, "Für" and "für" look alike
      the 2nd               without it, ".Nan" and ".nan" look alike
      the 2nd from the end  without it, ".NAN" and ".NaN" look alike
      the last              without it, 4 keywords look alike, such as ".NaN" and ".Nan"

    The numbers, with 0 for any other character:
      +=0  .=0  ==0  A=4     F=0     N=0  R=5  X=0  a=0  f=3
      n=1  r=3  x=1  0xbc=0  0xc3=0

    """
  text = ".NaN .nan .NAN .Nan .nAn x X += für Für FüR FÜR"
  lines = """
    keyword\t.NaN
    keyword\t.nan
    keyword\t.NAN
    keyword\t.Nan
    other\t.nAn
    keyword\tx
    keyword\tX
    keyword\t+=
    keyword\tfür
    keyword\tFür
    keyword\tFüR
    other\tFÜR

    """
  with_tool(() => {
    write_file("list", ".NaN\nx\n+=\nfür\n")
    expect run_command("build list -o table --case-variants") == CommandResult { stdout: summary }
    expect run_command("classify table", input: text) == CommandResult { stdout: lines }
  })
}

test "without --case-variants, no spelling is added" with scenarios {
  summary = """
    2 keywords in 7 slots

    A word's slot is just its length, since that tells every keyword apart.

    """
  with_tool(() => {
    write_file("list", "select\nFROM\n")
    expect run_command("build list -o table") == CommandResult { stdout: summary }
  })
}

test "--case-variants builds just what a list of all the spellings does" (
  first: MixedCase,
  rest: List<MixedCase>,
) with scenarios {
  set_time_limit(120s)
  (option, has_tokens) = each(("", false), (" --tokens", true))
  var listed = "", written_out = ""
  for keyword in ([first] + rest).map(samples.spell_mixed) {
    token = if has_tokens { " T_{codec.hex(keyword.lower_ascii())}" } else { "" }
    listed.add("{keyword}{token}\n")
    for word in variants.spellings(keyword) { written_out.add("{word}{token}\n") }
  }

  with_tool(() => {
    write_file("listed", listed)
    write_file("written_out", written_out)
    expected = run_command("build written_out -o expected --effort 3000000{option}")
    expect expected.exit_code == 0
    expect run_command("build listed -o table --effort 3000000{option} --case-variants") == expected
    expect read_file("table") == read_file("expected")
  })
}

test "build --case-variants names the lines of the list as it was written" with scenarios {
  (option, list, message) = each(
    (" --tokens", "if 1\nelse 2\nwhile\n", "line 3 has no token after its keyword"),
    (" --tokens", "if 1\nnull 2\n\nNULL 3\n", "line 2 and line 4 give NULL different tokens"),
    (" --tokens", "null T_NULL\nNULL T_MACRO\n", "line 1 and line 2 give NULL different tokens"),
    ("", "if\nelse\nend if\n", "line 3 has a space or a control character inside its keyword"),
  )
  with_tool(() => {
    write_file("list", list)
    expect run_command("build list -o table --case-variants{option}")
      == refusal(2, "list: {message}")
    expect read_file("table") is none
  })
}

test "whatever fails, the table is the old one or the new one" with scenarios {
  with_tool(() => {
    expect run_command("build more -o table").exit_code == 0
    check_all_or_nothing("build words -o table")
  })
}

test "emit writes the lookup, and prints nothing" with scenarios {
  with_tool(() => {
    write_file("list", token_list)
    expect run_command("build list -o table --tokens").exit_code == 0
    saved = read_file("table")
    expect run_command("emit table -o lookup.inc --name my_keyword") == CommandResult {}
    expect read_file("lookup.inc") == c_source.lookup_for(saved_table("table"), "my_keyword")
    expect run_command("emit table -o lookup.inc") == CommandResult {}
    expect read_file("lookup.inc") == c_source.lookup_for(saved_table("table"), "keyword_lookup")
    expect read_file("table") == saved
  })
}

test "a table from before there were tokens is built as it was, and can be emitted" with scenarios {
  older = """
    \{
      "positions": [],
      "numbers": \{},
      "slots": [
        null,
        null,
        "if",
        "for",
        "else"
      ],
      "checksum": 1549595014
    }

    """
  with_tool(() => {
    write_file("list", "else\nif\nfor\n")
    expect run_command("build list -o table").exit_code == 0
    expect read_file("table") == older
    expect run_command("emit table -o lookup.inc") == CommandResult {}
  })
}

test "emit refuses bad input, and leaves the table and an older file alone" with scenarios {
  with_tool(() => {
    write_file("list", token_list)
    expect run_command("build list -o table --tokens").exit_code == 0
    saved = read_file("table") else panic("no table was written")
    write_file("damaged", saved.replace("T_IF", "T_OF"))
    write_file("lookup", "an older lookup")

    expect run_command("emit table -o ./table") == refusal(2, "--out is the table")
    expect run_command("emit damaged -o lookup")
      == refusal(2, "damaged: the table is damaged: its checksum is wrong")
    expect run_command("emit gone -o lookup") == refusal(2, "gone: no such file or folder")
    expect run_command("emit table -o lookup --name T_IF")
      == refusal(2, "T_IF is one of the table's tokens, so choose another --name")
    for name in ["", "7", "a-b", "é", "int"] {
      refused = run_command("emit table -o lookup --name={name}")
      expect refused.exit_code == 2 and refused.stdout == "" and refused.stderr.contains("--name")
    }

    expect run_command("emit table -o gone/lookup")
      == refusal(3, "gone/lookup: no such file or folder")
    expect read_file("table") == saved and read_file("lookup") == "an older lookup"
  })
}

test "whatever fails, the lookup is the old one or the new one" with scenarios {
  with_tool(() => {
    expect run_command("build words -o table").exit_code == 0
    expect run_command("emit table -o lookup --name older").exit_code == 0
    check_all_or_nothing("emit table -o lookup")
  })
}

table Concurrent | arguments: Str {
  build_words    | "build words -o table"
  build_more     | "build more -o table"
  explain        | "explain table"
  emit           | "emit table -o lookup"
}

test "two commands at once act as if one ran after the other" (
  first: Concurrent,
  second: Concurrent,
) with scenarios {
  with_tool(() => {
    expect run_command("build more -o table").exit_code == 0
    check_concurrent(first.arguments, second.arguments)
  })
}

// The checksum is right for these tokens.
const mixed_table = `{"positions":[{"offset":1,"weight":1},{"offset":-2,"weight":2}],"numbers":{"b":1},"slots":[null,"c","aa","ab","ba"],"tokens":{"c":"0","aa":"T_PAIR","ab":"T_MIXED","ba":"T_MIXED"},"checksum":2844196325}`

test "explain shows a table's weights and tokens together" with scenarios {
  explanation = """
    4 keywords in 5 slots

    By length alone, 3 keywords look alike, such as "aa" and "ab".
    So a word's slot is its length plus the numbers of these characters, if it has them:
      the 2nd                      without it, "aa" and "ab" look alike
      the 2nd from the end, twice  without it, "aa" and "ba" look alike

    The numbers, with 0 for any other character:
      a=0  b=1

    Slot  Keyword  Token    Sum
       1  c        0        1
       2  aa       T_PAIR   2 + 0 (a) + 2*0 (a)
       3  ab       T_MIXED  2 + 1 (b) + 2*0 (a)
       4  ba       T_MIXED  2 + 0 (a) + 2*1 (b)

    """
  with_tool(() => {
    write_file("table", mixed_table)
    expect run_command("explain table") == CommandResult { stdout: explanation }
  })
}

test "classify uses a table's weights and tokens, and skips only the first byte-order mark"
    with scenarios {
  lines = """
    keyword\tab\tT_MIXED
    other\tbb
    other\tzb
    other\t\u{FEFF}c
    keyword\tba\tT_MIXED
    keyword\tc\t0

    """
  with_tool(() => {
    write_file("table", mixed_table)
    expect run_command("classify table -", input: "\u{FEFF}ab,bb\r\nzb \u{FEFF}c ba\tc")
      == CommandResult { stdout: lines }
  })
}

test "emit writes no file if its name is a token" with scenarios {
  with_tool(() => {
    write_file("table", mixed_table)
    expect run_command("emit table -o lookup.inc --name T_PAIR")
      == refusal(2, "T_PAIR is one of the table's tokens, so choose another --name")
    expect read_file("lookup.inc") is none
  })
}

test "a damaged token is named ahead of a missing text" with scenarios {
  with_tool(() => {
    write_file("table", mixed_table.replace("T_PAIR", "T_PEAR"))
    expect run_command("classify table gone")
      == refusal(2, "table: the table is damaged: its checksum is wrong")
  })
}

test "with no effort at all, there's no table to explain" with scenarios {
  with_tool(() => {
    write_file("list", "while\nint\nif\nfor\ndo\n")
    built = run_command("build list -o table --effort 0")
    expect built.exit_code == 1 and built.stdout == ""
    expect built.stderr.ends_with("separated:\n  do if\n  for int\n")
    expect run_command("explain table") == refusal(2, "table: no such file or folder")
  })
}

test "a padded list's punctuation becomes part of a text's words" with scenarios {
  summary = """
    3 keywords in 10 slots

    A word's slot is just its length, since that tells every keyword apart.

    """
  lines = "keyword\t#if\nkeyword\ta\nother\ta-b\nkeyword\tfont-size\nother\tfont-sizes\nother\tif\n"
  with_tool(() => {
    write_file("list", "\u{FEFF}font-size\r\n\r\n  #if\u{A0}\r\na\r\n#if")
    expect run_command("build list -o table") == CommandResult { stdout: summary }
    expect run_command("classify table", input: "#if(a) a-b font-size:font-sizes if\n")
      == CommandResult { stdout: lines }
  })
}
