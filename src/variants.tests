import ./samples

test "a keyword is kept, and gets three spellings" {
  expect expand(["select"]) == ["SELECT", "Select", "select"]
  expect expand(["sElect"]) == ["SELECT", "Select", "sElect", "select"]
  expect expand(["Current_Date"])
    == ["CURRENT_DATE", "Current_Date", "Current_date", "current_date"]
}

test "the capital goes to the first letter, wherever that is" {
  expect expand([".NaN"]) == [".NAN", ".NaN", ".Nan", ".nan"]
  expect expand(["_1ab"]) == ["_1AB", "_1Ab", "_1ab"]
  expect expand(["élan"]) == ["éLAN", "éLan", "élan"]
}

test "only the ASCII letters change" {
  expect expand(["für"]) == ["FüR", "Für", "für"]
  expect expand(["aÉ"]) == ["AÉ", "aÉ"]

  // The first four are next to the letters in ASCII, and Unicode maps the last three to letters.
  other = Keyword(each("@", "[", "`", "\{", "ß", "ı", "\u{212A}"))
  expect expand([other]) == [other]
}

test "spellings that come out the same count once" {
  expect expand(["x"]) == ["X", "x"]
  expect expand(["+="]) == ["+="]
  expect expand(["if", "IF", "iF"]) == ["IF", "If", "iF", "if"]
  expect expand(samples.sql()).size == 3 * 147
}

test "any keyword is spelled as it would be a character at a time" (
  listed: Keyword,
  letters: samples.Spelling,
) {
  keyword = Keyword(each("{listed}", "{listed}{samples.spell(letters).upper_ascii()}{listed}"))
  var small = "", capitals = "", one_capital = "", is_first = true
  for character in keyword.chars {
    is_letter = character is 'a'..='z' | 'A'..='Z'
    lower = if is_letter { Char(u8(Int(character)) | 0x20) } else { character }
    upper = if is_letter { Char(u8(Int(character)) & 0xDF) } else { character }
    small.push_char(lower)
    capitals.push_char(upper)
    one_capital.push_char(if is_first { upper } else { lower })
    if is_letter { is_first = false }
  }

  expect spellings(keyword) == [keyword, small, capitals, one_capital]
}
