// These tests run `emit` on a simulated machine.
import server/scenarios { CommandResult, check_all_or_nothing, read_file, run_command, write_file }
import /src/c_source
import /src/main { mixed_table, refusal, saved_table, token_list, with_tool }

test "emit writes the lookup, and prints nothing" with scenarios {
  with_tool(() => {
    write_file("list", token_list)
    expect run_command("build list -o table --tokens").exit_code == 0
    saved = read_file("table")
    expect run_command("emit table -o lookup.inc --name my_keyword") == CommandResult {}
    expect read_file("lookup.inc") == c_source.lookup_for(saved_table("table"), "my_keyword")
    expect run_command("emit table -o lookup.inc") == CommandResult {}
    expect read_file("lookup.inc") == c_source.lookup_for(saved_table("table"), "keyword_lookup")
    expect read_file("table") == saved
  })
}

test "a table from before there were tokens is built as it was, and can be emitted" with scenarios {
  older = """
    \{
      "positions": [],
      "numbers": \{},
      "slots": [
        null,
        null,
        "if",
        "for",
        "else"
      ],
      "checksum": 1549595014
    }

    """
  with_tool(() => {
    write_file("list", "else\nif\nfor\n")
    expect run_command("build list -o table").exit_code == 0
    expect read_file("table") == older
    expect run_command("emit table -o lookup.inc") == CommandResult {}
  })
}

test "emit refuses bad input, and leaves the table and an older file alone" with scenarios {
  with_tool(() => {
    write_file("list", token_list)
    expect run_command("build list -o table --tokens").exit_code == 0
    saved = read_file("table") else panic("no table was written")
    write_file("damaged", saved.replace("T_IF", "T_OF"))
    write_file("lookup", "an older lookup")

    expect run_command("emit table -o ./table") == refusal(2, "--out is the table")
    expect run_command("emit damaged -o lookup")
      == refusal(2, "damaged: the table is damaged: its checksum is wrong")
    expect run_command("emit gone -o lookup") == refusal(2, "gone: no such file or folder")
    expect run_command("emit table -o lookup --name T_IF")
      == refusal(2, "T_IF is one of the table's tokens, so choose another --name")
    for name in ["", "7", "a-b", "é", "int"] {
      refused = run_command("emit table -o lookup --name={name}")
      expect refused.exit_code == 2 and refused.stdout == "" and refused.stderr.contains("--name")
    }

    expect run_command("emit table -o gone/lookup")
      == refusal(3, "gone/lookup: no such file or folder")
    expect read_file("table") == saved and read_file("lookup") == "an older lookup"
  })
}

test "whatever fails, the lookup is the old one or the new one" with scenarios {
  with_tool(() => {
    expect run_command("build words -o table").exit_code == 0
    expect run_command("emit table -o lookup --name older").exit_code == 0
    check_all_or_nothing("emit table -o lookup")
  })
}

test "emit writes no file if its name is a token" with scenarios {
  with_tool(() => {
    write_file("table", mixed_table)
    expect run_command("emit table -o lookup.inc --name T_PAIR")
      == refusal(2, "T_PAIR is one of the table's tokens, so choose another --name")
    expect read_file("lookup.inc") is none
  })
}
