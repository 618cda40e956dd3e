// A table's lookup as one function in C. It's C89, and also compiles as C++.

import ./hash { Position }
import ./packed { Packed }
import ./table { Table }
import ./tokens

pub type Name = Text
  where tokens.is_name(it),
    "must be a letter or an underscore, and then any letters, digits and underscores",
    not reserved_words.words().has(it), "already has a meaning in C"

const reserved_words = """
  _Alignas _Alignof _Atomic _BitInt _Bool _Complex _Decimal128 _Decimal32 _Decimal64 _Generic
  _Imaginary _Noreturn _Pragma _Static_assert _Thread_local alignas alignof asm auto bool break case
  char const constexpr continue default do double else enum extern false float for goto if inline
  int long main nullptr register restrict return short signed sizeof static static_assert struct
  switch thread_local true typedef typeof typeof_unqual union unsigned void volatile while
  """

// The function would hide the constant of the same name, or be renamed by its macro.
pub data NameIsToken {}

const items_per_line = 12

pub fn lookup_for(source: Table, name: Name) -> Text fails NameIsToken {
  claim fails == (source.tokens is some(given) and any _, token in given { token == name })

  if source.tokens is some(given) and given.any((_, token) => token == name) { fail NameIsToken {} }

  laid_out = Packed.of(source)
  own = unused_prefix(laid_out.tokens + [Text(name)])
  signature = "int {name}(const char *{own}word, {own}size_t {own}length)"
  about = if source.tokens is none {
    "Returns the word's slot, or -1 if it isn't a keyword."
  } else {
    "Returns the word's token, or -1 if it isn't a keyword.\n"
      + " * Define the tokens' names, and then include this file."
  }

  """
    /* This was written by kwtable. To change it, change the list and emit it again.
     *
     *     int {name}(const char *word, size_t length);
     *
     * {about}
     */

    /* A header is a last resort, since its names, such as NULL, may be tokens. */
    #ifdef __SIZE_TYPE__
    #define {own}size_t __SIZE_TYPE__
    #else
    #include <stddef.h>
    #define {own}size_t size_t
    #endif

    #ifdef __cplusplus
    extern "C"
    #endif
    {signature};

    {signature}
    \{
    {body(source, laid_out, own)}
    }

    #undef {own}size_t

    """
}

// Every name that the file makes up starts with this, so that it can't hide a token's constant, or
// be replaced by its macro.
fn unused_prefix(names: [Text]) -> Text {
  claim every name in names { not name.starts_with(result) }

  var prefix = "kwt_", tries = 1
  while names.any(name => name.starts_with(prefix)) {
    tries += 1
    prefix = "kwt{tries}_"
  }

  prefix
}

fn body(source: Table, laid_out: Packed, own: Str) -> Text {
  // C has no empty arrays.
  longest = source.keywords().map(keyword => keyword.size).max()
    else return "    (void){own}word;\n    (void){own}length;\n    return -1;"

  // A word that's no longer than the longest keyword has none of the other positions.
  terms = source.hash.positions
    .filter(position => -longest <= position.offset < longest)
    .map(position => term(position, own))
  numbers = if terms.is_empty() {
    ""
  } else {
    "    /* Each character's number. */\n"
      + number_array("{own}numbers", source.hash.numbers.map(number => Int(number)))
      + "\n"
  }

  """
    {numbers}    /* Each slot's keyword, counting from 1, or 0 if it has none. */
    {number_array("{own}entries", laid_out.entries)}
        /* Where each keyword ends in the text. */
    {number_array("{own}ends", laid_out.ends)}
    {array("unsigned char", "{own}text", laid_out.text.map(character))}
        {own}size_t {own}slot = {own}length, {own}entry, {own}start, {own}at;

        if ({own}length > {longest}) return -1;

        /* Only the sum of a word that isn't a keyword can wrap around, and it then fails below. */
    {terms.join("")}    if ({own}slot >= {laid_out.entries.size}) return -1;

        {own}entry = {own}entries[{own}slot];
        if ({own}entry == 0) return -1;
        {own}start = {own}ends[{own}entry - 1];
        if ({own}ends[{own}entry] - {own}start != {own}length) return -1;
        for ({own}at = 0; {own}at < {own}length; {own}at++) \{
            if ((unsigned char){own}word[{own}at] != {own}text[{own}start + {own}at]) return -1;
        }

    {if source.tokens is none { "    return (int){own}slot;" } else { switch(laid_out.tokens, own) }}
    """
}

// The line that adds a position's number to the slot, if the word has that position.
fn term(position: Position, own: Str) -> Text {
  (needed, index) = if position.offset < 0 {
    (-position.offset, "{own}length - {-position.offset}")
  } else {
    (position.offset + 1, "{position.offset}")
  }

  times = if position.weight == 1 { "" } else { "{position.weight}UL * " }
  number = "{own}numbers[(unsigned char){own}word[{index}]]"
  "    if ({own}length >= {needed}) {own}slot += {times}{number};\n"
}

// Unlike an array's items, these may be constants of any kind, even a `const int`.
fn switch(by_entry: [Text], own: Str) -> Text {
  var cases = ""
  for index, token in by_entry { cases.add("    case {index + 1}: return {token};\n") }
  "    switch ({own}entry) \{\n{cases}    default: return -1;\n    }"
}

fn number_array(name: Str, numbers: [Int]) -> Text {
  if numbers.all(number => number <= 0xFF) {
    array("unsigned char", name, numbers.map(number => "{number}"))
  } else if numbers.all(number => number <= 0xFFFF) {
    array("unsigned short", name, numbers.map(number => "{number}"))
  } else {
    array("unsigned int", name, numbers.map(number => "{number}U"))
  }
}

fn array(item_type: Str, name: Str, items: [Text]) -> Text {
  var declaration = "    static const {item_type} {name}[{items.size}] = \{\n"
  for row in items.chunks(items_per_line) { declaration.add("        {row.join(", ")},\n") }
  declaration + "    };\n"
}

// A keyword is never put in a string or a comment, so nothing in it needs an escape, and C's limit
// on a string's length doesn't apply.
fn character(byte: u8) -> Text {
  if byte is 'a'..='z' | 'A'..='Z' | '0'..='9' | '_' { "'{Char(byte)}'" } else { "0x{byte.hex(2)}" }
}
