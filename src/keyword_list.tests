import ./samples { MixedCase, Spelling, tokens_in }

fn keywords_in(source: [u8]) -> List<Keyword> { parse(source).keywords }

test "a list is sorted, without its blank lines, padding and repeats" {
  expect keywords_in("while\r\n\n  if\t\nwhile\n#define") == ["#define", "if", "while"]
  expect keywords_in("\u{FEFF}für\nIf\nif\n") == ["If", "für", "if"]
}

test "a bad list is refused" {
  expect keywords_in("if\n\nend if\n") fails :bad_line(3, :not_one_word)
  expect keywords_in([u8('a'), 0, 'b']) fails :bad_line(1, :not_one_word)
  expect keywords_in([u8('a'), 0x7F]) fails :bad_line(1, :not_one_word)
  expect keywords_in(each("a\u{9B}2J", "a\u{202E}b")) fails :bad_line(1, :not_one_word)
  expect keywords_in([u8('a'), '\n', 0xFF]) fails :bad_line(2, :not_utf8)
  expect keywords_in(" \n\n") fails :empty
}

test "a space that isn't ASCII is padding too, and is refused inside a keyword" {
  expect keywords_in("if\u{A0}\n\u{3000}do\n\u{A0}\n") == ["do", "if"]
  expect keywords_in("if\nend\u{A0}if\n") fails :bad_line(2, :not_one_word)
}

// These have no width either, but some words of Persian and some emoji are spelled with them.
const joiners = "\u{200C}\u{200D}"

test "a joiner is part of a keyword" { expect keywords_in("a{joiners}b") == ["a{joiners}b"] }

test "every kind of space is ignored around a keyword, and refused inside one" {
  for code in 0..=0xFFFF {
    space = Char.of(u32(code)) else continue
    if not "{space}".is_blank() or space == '\n' or joiners.contains("{space}") { continue }
    expect keywords_in("{space}if{space}{space}\n{space}\nif\nà{space}") == ["if", "à"]
    expect keywords_in("if\nend{space}if") fails :bad_line(2, :not_one_word)
  }
}

test "a byte-order mark or a zero-width space isn't part of a keyword" {
  expect keywords_in("\u{FEFF}if\n" + "\u{FEFF}do\n") == ["do", "if"]
  expect keywords_in("if\u{200B}\n\u{200B}\ndo\n") == ["do", "if"]
  expect keywords_in("\u{FEFF}if" + "\u{FEFF}do") fails :bad_line(1, :not_one_word)
}

test "joining two lists, in either order, gives the keywords of both" (
  first: Keyword,
  second: Keyword,
) {
  one = "{each("", "\u{FEFF}")}{first}\n"
  other = "{each("", "\u{FEFF}")}{second}\r\n"
  both = (keywords_in(one) + keywords_in(other)) catch _ { return }
  expect keywords_in(each(one + other, other + one)) == Set.of(both).keys().sorted()
}

fn pairs_in(source: [u8], case_variants: Bool = false) -> List<Text> {
  tokens_in(source, case_variants).map((keyword, token) => "{keyword}={token}").sorted()
}

test "a list has a keyword and a token on each line, and blank lines and repeats are skipped" {
  list = "while  T_LOOP\r\nif T_IF\n\n for\tT_LOOP \nelse\u{A0}2147483647\nif T_IF\nreturn 0\n"
  expect pairs_in(list) == ["else=2147483647", "for=T_LOOP", "if=T_IF", "return=0", "while=T_LOOP"]
}

test "a token is a name or a number" {
  token = each("_", "a", "Z", "T_1", "_9", "if", "0", "7", "10", "2147483647")
  expect pairs_in("if {token}") == ["if={token}"]
}

test "nothing else is a token" {
  token = each(
    "00",
    "010",
    "-1",
    "+1",
    "-0",
    "2147483648",
    "99999999999999999999",
    "1_000",
    "0x10",
    "1.0",
    "1a",
    "a-b",
    "T::IF",
    "a;",
    "$",
    "é",
    "aé",
    "٣",
    "a\u{AD}",
    "a\0",
  )
  expect tokens_in("if 7\nelse {token}\n") fails :bad_line(2, :bad_token)
}

test "a bad list with tokens is refused" {
  expect tokens_in("if A\n\nelse \n") fails :bad_line(3, :no_token)
  expect tokens_in(each("end if A", "if A B", "if A\rdo B")) fails :bad_line(1, :third_field)
  expect tokens_in(each("a\0b A", "a\u{202E}b A")) fails :bad_line(1, :bad_keyword)
  expect tokens_in(concat(["if A\n", [u8(0xFF)], " B"])) fails :bad_line(2, :not_utf8)
  expect tokens_in(each("", " \n\u{FEFF}\n")) fails :empty
}

test "a keyword with two tokens is named with its first line, and the first that disagrees" {
  expect tokens_in("do B\nif A\n\nif A\nif B\nif C\ndo A") fails :two_tokens("if", 2, 5)
  expect "{ListError.two_tokens(`"é\`, 1, 1000)}"
    == `line 1 and line 1000 give "é\ different tokens`
}

test "the spaces are just those of a list without tokens" {
  for code in 0..=0xFFFF {
    character = Char.of(u32(code)) else continue
    if character == '\n' { continue }
    is_ignored = (keywords_in("if{character}") == ["if"]) catch _ { false }
    if is_ignored {
      expect pairs_in("{character}if{character}{character}A{character}\n{character}") == ["if=A"]
    } else {
      expect tokens_in("if{character}A") fails :bad_line(1, :no_token)
    }
  }
}

test "a list is accepted unless two of its lines disagree" (
  first: (Spelling, Bool),
  rest: List<(Spelling, Bool)>,
) {
  lines = ([first] + rest).map(((word, is_one)) => (samples.spell(word), Int(is_one)))
  list = lines.map(((keyword, token)) => "{keyword} {token}").join("\n")
  if lines.any(((keyword, token)) => lines.has((keyword, 1 - token))) {
    expect tokens_in(list) fails :two_tokens(_, _, _)
  } else {
    expect pairs_in(list) == Set.of(lines.map(((word, token)) => "{word}={token}")).keys().sorted()
  }
}

test "with case variants, each spelling has its keyword's token, whose own case is kept" {
  expect pairs_in("iF t_If\n+= 7\nx X\nIF t_If", case_variants: true)
    == ["+==7", "IF=t_If", "If=t_If", "X=X", "iF=t_If", "if=t_If", "x=X"]
}

test "keywords that differ only in case can have different tokens, unless they share spellings" {
  (list, shared) = each(
    ("null A\n\nNULL B", "NULL"),
    ("NULL A\n\nnull B", "null"),
    ("x A\n\nX B", "X"),
    ("nUll A\n\nnuLl B", "null"),
  )
  expect pairs_in(list).size == 2
  expect tokens_in(list, case_variants: true) fails :two_tokens(keyword, 1, 3) and keyword == shared
}

test "with case variants, the first line that's at fault is still the one that's named" {
  expect tokens_in("if A\nIF B\ndo", case_variants: true) fails :two_tokens("IF", 1, 2)
  expect tokens_in("if A\ndo\nIF B", case_variants: true) fails :bad_line(2, :no_token)
  expect tokens_in("do A\nif A\nIf A\nIF B\nDO B", case_variants: true) fails :two_tokens(
    "IF",
    2,
    4,
  )
}

test "with case variants, a list is accepted unless two lines that differ only in case disagree" (
  first: (MixedCase, Bool),
  rest: List<(MixedCase, Bool)>,
) {
  lines = ([first] + rest).map(((word, is_one)) => (samples.spell_mixed(word), Int(is_one)))
  list = lines.map(((keyword, token)) => "{keyword} {token}").join("\n")
  folded = lines.map(((keyword, token)) => (keyword.lower_ascii(), token))
  if folded.any(((keyword, token)) => folded.has((keyword, 1 - token))) {
    expect tokens_in(list, case_variants: true) fails :two_tokens(_, _, _)
  } else {
    pairs = lines.flat_map(((listed, token)) => {
      variants.spellings(listed).map(word => "{word}={token}")
    })

    expect pairs_in(list, case_variants: true) == Set.of(pairs).keys().sorted()
  }
}
