// test/emit.sh compiles the lookups and runs them. These tests only read them.
import ./hash { Hash }
import ./keywords { Keyword }
import ./samples { table_for, table_with_tokens }

test "a lookup has a line for each position that a keyword could have" {
  var numbers = [u32(0); 256]
  numbers['f'] = 1
  offsets = [0, -1, 2, -3, 3, -4, Int.min_value(), Int.max_value()]
  positions = offsets.map(offset => Position { offset, weight: if offset == -1 { 4 } else { 1 } })
  source = Table.new(Hash { positions, numbers }, ["if", "for"], 7) else panic("they don't collide")
  expect lookup_for(source, "find").lines().filter(line => line.contains("+=")).join("\n") == """
        if (kwt_length >= 1) kwt_slot += kwt_numbers[(unsigned char)kwt_word[0]];
        if (kwt_length >= 1) kwt_slot += 4UL * kwt_numbers[(unsigned char)kwt_word[kwt_length - 1]];
        if (kwt_length >= 3) kwt_slot += kwt_numbers[(unsigned char)kwt_word[2]];
        if (kwt_length >= 3) kwt_slot += kwt_numbers[(unsigned char)kwt_word[kwt_length - 3]];
    """
}

test "a lookup returns the token, or the slot if there are none" {
  expect lookup_for(table_with_tokens("else 7\nif T_IF"), "find")
    .contains("    case 1: return T_IF;\n    case 2: return 7;\n")
  expect lookup_for(table_for(["if"]), "find").contains("    return (int)kwt_slot;\n")
}

test "an array's type is the smallest that holds its numbers" {
  (largest, item_type) = each((255, "char"), (256, "short"), (65535, "short"), (65536, "int"))
  expect number_array("a", [0, largest, 1])
    .starts_with("    static const unsigned {item_type} a[3]")
}

test "a keyword's characters are never part of the file's syntax" (extra: Keyword) {
  file = lookup_for(table_for([Keyword(`"'\??/*/é`), extra]), "find")
  expect file.is_ascii() and not file.contains("?") and not file.contains("\\")
  expect file.count(`"`) == 2 and file.count("/*") == file.count("*/")
}

test "the file's own names stay clear of the tokens and the lookup's name" {
  expect lookup_for(table_with_tokens("a kwt_word\nbb kwt2_"), "kwt3_slot")
    .contains("int kwt3_slot(const char *kwt4_word, kwt4_size_t kwt4_length)")
  expect lookup_for(table_with_tokens("a A\nbb find"), "find") fails NameIsToken {}
}

test "a name has the form of a token's, and isn't one of C's own words" {
  expect Name.of(each("a", "_", "_9", "Int", "in", "keyword_lookup")) is not none
  expect Name.of(each("", "7", "9a", "a-b", "a b", "é", "int", "while", "_Bool", "main")) is none
}
