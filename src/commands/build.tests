// These tests run `build` on a simulated machine.
import codec
import server/scenarios { CommandResult, check_all_or_nothing, read_file, run_command, write_file }
import /src/main { refusal, saved_table, token_list, with_tool, word_list }
import /src/samples { MixedCase, Spelling, Spellings }
import /src/table_file
import /src/variants

test "build writes a table" with scenarios {
  with_tool(() => {
    expect run_command("build words -o table").exit_code == 0
    saved = table_file.decode(read_file("table") else panic("no table was written"))
    expect saved.keywords().sorted() == ["do", "for", "if", "int"]
  })
}

test "out of effort, it names the keywords and writes nothing" with scenarios {
  message = """
    the search ran out of effort, so no table was written. Try a higher --effort.
    The keywords on each line couldn't be separated:
      do if
      for int
    """
  with_tool(() => {
    expect run_command("build words -o table --effort 1") == refusal(1, message)
    expect read_file("table") is none

    write_file("table", "an older table")
    expect run_command("build words -o table --effort 1") == refusal(1, message)
    expect read_file("table") == "an older table"
  })
}

test "build refuses bad input" with scenarios {
  with_tool(() => {
    write_file("bad", "if\nend if\n")
    write_file("blank", "\n")
    expect run_command("build bad -o table")
      == refusal(2, "bad: line 2 has a space or a control character inside its keyword")
    expect run_command("build blank -o table") == refusal(2, "blank: there are no keywords")
    expect run_command("build gone -o table") == refusal(2, "gone: no such file or folder")
    expect run_command("build words -o table --effort -1").exit_code == 2
    expect read_file("table") is none

    expect run_command("build words -o gone/table")
      == refusal(3, "gone/table: no such file or folder")
    expect run_command("build words -o ./words") == refusal(2, "--out is the keyword list")
    expect read_file("words") == word_list
  })
}

test "build --tokens saves each keyword's token" with scenarios {
  summary = """
    5 keywords in 7 slots

    A word's slot is just its length, since that tells every keyword apart.

    """
  with_tool(() => {
    write_file("list", token_list)
    expect run_command("build list -o table --tokens") == CommandResult { stdout: summary }
    saved = saved_table("table")
    expect saved.keywords().map(keyword => "{keyword}={saved.token_of(keyword) else "none"}")
      == ["if=T_IF", "for=T_LOOP", "else=2147483647", "while=T_LOOP", "return=0"]
  })
}

test "tokens change nothing else about a build, and nor does the order of their lines" (
  first: Spelling,
  rest: Spellings,
) with scenarios {
  list = [samples.spell(first)] + rest.map(samples.spell)
  lines = list.map(keyword => "{keyword} T_{keyword.bytes.reversed().utf8_lossy()}")
  with_tool(() => {
    write_file("plain", list.join("\n"))
    write_file("list", lines.join("\n"))
    write_file("reversed", lines.reversed().join("\n"))
    expected = run_command("build plain -o without --effort 300000")
    expect run_command("build list -o table --effort 300000 --tokens") == expected
    expect run_command("build reversed -o again --effort 300000 --tokens") == expected
    expect read_file("again") == read_file("table")
    (saved, without) = (saved_table("table"), saved_table("without"))
    expect saved.hash == without.hash and saved.slots == without.slots and without.tokens is none
  })
}

test "build --tokens refuses a bad list, and writes nothing" with scenarios {
  (list, message) = each(
    ("typedef T_TYPE\nif T_IF\ntypedef T_DEF\n", "line 1 and line 3 give typedef different tokens"),
    (
      "if 7\nelse 010\n",
      "line 2 has a token that isn't a name, or a number from 0 to 2147483647 with no leading zeros",
    ),
    ("if 7\nelse\n", "line 2 has no token after its keyword"),
    ("if 7\nelse 8 9\n", "line 2 has more than a keyword and a token"),
    ("\n", "there are no keywords"),
  )
  with_tool(() => {
    write_file("list", list)
    expect run_command("build list -o table --tokens") == refusal(2, "list: {message}")
    expect read_file("table") is none
  })
}

test "build --case-variants adds each keyword's spellings, with its token" with scenarios {
  summary = """
    10 keywords in 16 slots

    By length alone, 10 keywords look alike, such as "CURRENT_DATE" and "Current_Date".
    So a word's slot is its length plus the numbers of these characters, if it has them:
      the first             without it, 4 keywords look alike, such as "Current_date" and "current_date"
      the 4th from the end  without it, "Current_Date" and "Current_date" look alike
      the last              without it, 4 keywords look alike, such as "CURRENT_DATE" and "Current_Date"

    The numbers, with 0 for any other character:
      C=0  D=0  E=2  F=0  L=0  M=1  S=0  T=1  c=2  d=1
      e=0  f=2  l=0  m=0  s=3  t=0

    """
  text = """
    select SELECT Select sElect from From FROM FRom
    current_date CURRENT_DATE Current_date Current_Date current_Date select
    """
  lines = """
    keyword\tselect\tT_SELECT
    keyword\tSELECT\tT_SELECT
    keyword\tSelect\tT_SELECT
    other\tsElect
    keyword\tfrom\tT_FROM
    keyword\tFrom\tT_FROM
    keyword\tFROM\tT_FROM
    other\tFRom
    keyword\tcurrent_date\t7
    keyword\tCURRENT_DATE\t7
    keyword\tCurrent_date\t7
    keyword\tCurrent_Date\t7
    other\tcurrent_Date
    keyword\tselect\tT_SELECT

    """
  counts = """
    2\tselect
    1\tCURRENT_DATE
    1\tCurrent_Date
    1\tCurrent_date
    1\tFROM
    1\tFrom
    1\tSELECT
    1\tSelect
    1\tcurrent_date
    1\tfrom
    11 keywords and 3 other words

    """
  with_tool(() => {
    write_file("list", "select T_SELECT\nFROM T_FROM\nCurrent_Date 7\n")
    expect run_command("build list -o table --tokens --case-variants")
      == CommandResult { stdout: summary }
    expect run_command("classify table", input: text) == CommandResult { stdout: lines }
    expect run_command("classify table --count", input: text) == CommandResult { stdout: counts }
    expect run_command("emit table -o lookup.inc") == CommandResult {}
  })
}

test "build --case-variants only changes the ASCII letters" with scenarios {
  summary = """
    10 keywords in 11 slots

    By length alone, 9 keywords look alike, such as ".NAN" and ".NaN".
    So a word's slot is its length plus the numbers of these characters, if it has them:
      the first             without it, "Für" and "für" look alike
      the 2nd               without it, ".Nan" and ".nan" look alike
      the 2nd from the end  without it, ".NAN" and ".NaN" look alike
      the last              without it, 4 keywords look alike, such as ".NaN" and ".Nan"

    The numbers, with 0 for any other character:
      +=0  .=0  ==0  A=4     F=0     N=0  R=5  X=0  a=0  f=3
      n=1  r=3  x=1  0xbc=0  0xc3=0

    """
  text = ".NaN .nan .NAN .Nan .nAn x X += für Für FüR FÜR"
  lines = """
    keyword\t.NaN
    keyword\t.nan
    keyword\t.NAN
    keyword\t.Nan
    other\t.nAn
    keyword\tx
    keyword\tX
    keyword\t+=
    keyword\tfür
    keyword\tFür
    keyword\tFüR
    other\tFÜR

    """
  with_tool(() => {
    write_file("list", ".NaN\nx\n+=\nfür\n")
    expect run_command("build list -o table --case-variants") == CommandResult { stdout: summary }
    expect run_command("classify table", input: text) == CommandResult { stdout: lines }
  })
}

test "without --case-variants, no spelling is added" with scenarios {
  summary = """
    2 keywords in 7 slots

    A word's slot is just its length, since that tells every keyword apart.

    """
  with_tool(() => {
    write_file("list", "select\nFROM\n")
    expect run_command("build list -o table") == CommandResult { stdout: summary }
  })
}

test "--case-variants builds just what a list of all the spellings does" (
  first: MixedCase,
  rest: List<MixedCase>,
) with scenarios {
  set_time_limit(120s)
  (option, has_tokens) = each(("", false), (" --tokens", true))
  var listed = "", written_out = ""
  for keyword in ([first] + rest).map(samples.spell_mixed) {
    token = if has_tokens { " T_{codec.hex(keyword.lower_ascii())}" } else { "" }
    listed.add("{keyword}{token}\n")
    for word in variants.spellings(keyword) { written_out.add("{word}{token}\n") }
  }

  with_tool(() => {
    write_file("listed", listed)
    write_file("written_out", written_out)
    expected = run_command("build written_out -o expected --effort 3000000{option}")
    expect expected.exit_code == 0
    expect run_command("build listed -o table --effort 3000000{option} --case-variants") == expected
    expect read_file("table") == read_file("expected")
  })
}

test "build --case-variants names the lines of the list as it was written" with scenarios {
  (option, list, message) = each(
    (" --tokens", "if 1\nelse 2\nwhile\n", "line 3 has no token after its keyword"),
    (" --tokens", "if 1\nnull 2\n\nNULL 3\n", "line 2 and line 4 give NULL different tokens"),
    (" --tokens", "null T_NULL\nNULL T_MACRO\n", "line 1 and line 2 give NULL different tokens"),
    ("", "if\nelse\nend if\n", "line 3 has a space or a control character inside its keyword"),
  )
  with_tool(() => {
    write_file("list", list)
    expect run_command("build list -o table --case-variants{option}")
      == refusal(2, "list: {message}")
    expect read_file("table") is none
  })
}

test "whatever fails, the table is the old one or the new one" with scenarios {
  with_tool(() => {
    expect run_command("build more -o table").exit_code == 0
    check_all_or_nothing("build words -o table")
  })
}

test "with no effort at all, there's no table to explain" with scenarios {
  with_tool(() => {
    write_file("list", "while\nint\nif\nfor\ndo\n")
    built = run_command("build list -o table --effort 0")
    expect built.exit_code == 1 and built.stdout == ""
    expect built.stderr.ends_with("separated:\n  do if\n  for int\n")
    expect run_command("explain table") == refusal(2, "table: no such file or folder")
  })
}
