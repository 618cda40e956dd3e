// These tests run `classify` on a simulated machine.
import server/scenarios { CommandResult, run_command, write_file }
import /src/main { mixed_table, refusal, token_list, with_tool }
import /src/samples { Spelling, Spellings }

test "classify labels each word, or counts the keywords" with scenarios {
  text = "\u{FEFF}if (in) for(int If; fur;)\r\nint"
  lines =
    "keyword\tif\nother\tin\nkeyword\tfor\nkeyword\tint\nother\tIf\nother\tfur\nkeyword\tint\n"
  with_tool(() => {
    write_file("text", text)
    expect run_command("build words -o table").exit_code == 0
    expect run_command("classify table text") == CommandResult { stdout: lines }
    expect run_command("classify table -", input: text) == CommandResult { stdout: lines }
    expect run_command("classify table") == CommandResult {}
    expect run_command("classify table --count", input: text)
      == CommandResult { stdout: "2\tint\n1\tfor\n1\tif\n4 keywords and 3 other words\n" }
    expect run_command("classify table gone") == refusal(2, "gone: no such file or folder")
  })
}

test "a saved table classifies as a look through the list does" (
  first: Spelling,
  rest: Spellings,
  text: List<Spelling>,
) with scenarios {
  list = [samples.spell(first)] + rest.map(samples.spell)
  spelled = text.map(samples.spell) + list
  lines = spelled.map(word => if list.has(word) { "keyword\t{word}\n" } else { "other\t{word}\n" })
  with_tool(() => {
    write_file("list", list.join("\n"))
    expect run_command("build list -o table --effort 300000").exit_code == 0
    expect run_command("classify table", input: spelled.join(", "))
      == CommandResult { stdout: lines.join("") }
  })
}

test "--count prints what counting through the text does" (
  first: Spelling,
  rest: Spellings,
  others: List<Spelling>,
  repeats: List<u8>,
) with scenarios {
  list = Set.of(([first] + rest).map(samples.spell)).keys().sorted()
  spelled = others.map(samples.spell) + repeats.map(pick => list[pick % list.size])
  var report = ""
  for count in reverse 1..=spelled.size {
    for keyword in list {
      if spelled.count(word => word == keyword) == count { report.add("{count}\t{keyword}\n") }
    }
  }

  found = spelled.count(word => list.has(word))
  report.add("{found.with_noun("keyword")} and {(spelled.size - found).with_noun("other word")}\n")
  with_tool(() => {
    write_file("list", list.join("\n"))
    expect run_command("build list -o table --effort 300000").exit_code == 0
    expect run_command("classify table --count", input: spelled.join(" "))
      == CommandResult { stdout: report }
  })
}

test "classify ends each keyword's line with its token, and --count is as without them"
    with scenarios {
  text = "if (iff) for T_IF; else while If return 0\nfor"
  lines = """
    keyword\tif\tT_IF
    other\tiff
    keyword\tfor\tT_LOOP
    other\tT_IF
    keyword\telse\t2147483647
    keyword\twhile\tT_LOOP
    other\tIf
    keyword\treturn\t0
    other\t0
    keyword\tfor\tT_LOOP

    """
  counts = "2\tfor\n1\telse\n1\tif\n1\treturn\n1\twhile\n6 keywords and 4 other words\n"
  with_tool(() => {
    write_file("list", token_list)
    expect run_command("build list -o table --tokens").exit_code == 0
    expect run_command("classify table", input: text) == CommandResult { stdout: lines }
    expect run_command("classify table --count", input: text) == CommandResult { stdout: counts }
  })
}

test "a word that's spliced from two keywords is neither" with scenarios {
  summary = """
    2 keywords in 4 slots

    By length alone, "do" and "if" look alike.
    So a word's slot is its length plus the numbers of these characters, if it has them:
      the first  without it, "do" and "if" look alike

    The numbers, with 0 for any other character:
      d=0  i=1

    """
  lines = """
    keyword\tif\t1
    other\tio
    keyword\tdo\t2
    other\tdf
    other\tife
    other\ti
    keyword\tdo\t2

    """
  with_tool(() => {
    write_file("list", "if 1\ndo 2\n")
    write_file("text", "if io do df\nife i do")
    expect run_command("build list -o table --tokens") == CommandResult { stdout: summary }
    expect run_command("classify table text") == CommandResult { stdout: lines }
    expect run_command("classify table --count", input: "if\nio\ndo\nif\ni")
      == CommandResult { stdout: "2\tif\n1\tdo\n3 keywords and 2 other words\n" }
  })
}

test "a long token and a long keyword are printed whole" with scenarios {
  (token, keyword) = ("T".repeat(300), "k".repeat(2000))
  summary = """
    2 keywords in 2,001 slots

    A word's slot is just its length, since that tells every keyword apart.

    """
  lines = """
    keyword\ta\t{token}
    keyword\t{keyword}\t1
    other\t{keyword}k
    other\tb
    keyword\ta\t{token}

    """
  with_tool(() => {
    write_file("list", "a {token}\n{keyword} 1\n")
    write_file("text", "a {keyword} {keyword}k b a\n")
    expect run_command("build list -o table --tokens") == CommandResult { stdout: summary }
    expect run_command("classify table text") == CommandResult { stdout: lines }
  })
}

test "classify uses a table's weights and tokens, and skips only the first byte-order mark"
    with scenarios {
  lines = """
    keyword\tab\tT_MIXED
    other\tbb
    other\tzb
    other\t\u{FEFF}c
    keyword\tba\tT_MIXED
    keyword\tc\t0

    """
  with_tool(() => {
    write_file("table", mixed_table)
    expect run_command("classify table -", input: "\u{FEFF}ab,bb\r\nzb \u{FEFF}c ba\tc")
      == CommandResult { stdout: lines }
  })
}

test "a padded list's punctuation becomes part of a text's words" with scenarios {
  summary = """
    3 keywords in 10 slots

    A word's slot is just its length, since that tells every keyword apart.

    """
  lines = "keyword\t#if\nkeyword\ta\nother\ta-b\nkeyword\tfont-size\nother\tfont-sizes\nother\tif\n"
  with_tool(() => {
    write_file("list", "\u{FEFF}font-size\r\n\r\n  #if\u{A0}\r\na\r\n#if")
    expect run_command("build list -o table") == CommandResult { stdout: summary }
    expect run_command("classify table", input: "#if(a) a-b font-size:font-sizes if\n")
      == CommandResult { stdout: lines }
  })
}
