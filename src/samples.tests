// Keyword lists and tables that several modules' tests use.
import ./classify { Classifier }
import ./keyword_list { Options }
import ./keywords { Keyword }
import ./search
import ./table { Table }
import ./tokens { Token, Tokens }

const c_list: [u8] = embed "../samples/c.txt"
const python_list: [u8] = embed "../samples/python.txt"
const sql_list: [u8] = embed "../samples/sql.txt"

pub fn c() -> List<Keyword> { keyword_list.parse(c_list).keywords }
pub fn python() -> List<Keyword> { keyword_list.parse(python_list).keywords }
pub fn sql() -> List<Keyword> { keyword_list.parse(sql_list).keywords }

// Short words of only three letters, so that generated lists are full of anagrams and prefixes.
pub type Letter = a | b | c
pub type Spelling = List<Letter> where 1 <= it.size <= 5
pub type Spellings = List<Spelling> where it.size <= 24

pub fn spell(spelling: Spelling) -> Keyword { spelling.map(letter => letter.name).join("") }

pub fn list_of(spellings: Spellings) -> List<Keyword> { Set.of(spellings.map(spell)).keys() }

// Short words in both cases, so that generated lists have keywords that share their case variants.
pub table Mixed | written: Str {
  small_a       | "a"
  capital_a     | "A"
  small_z       | "z"
  capital_z     | "Z"
  dot           | "."
  accented      | "é"
}

pub type MixedCase = List<Mixed> where 1 <= it.size <= 4

pub fn spell_mixed(word: MixedCase) -> Keyword { word.map(part => part.written).join("") }

// Every word of this length that's made of 0 and 1, which is as many anagrams as a list can have.
pub fn binary(length: Size) -> List<Keyword> {
  List.filled_by(1 << length, n => Keyword(n.to_radix(2, length)))
}

pub fn tokens_in(list: [u8], case_variants: Bool = false) -> Tokens {
  keyword_list.parse(list, Options { tokens: true, case_variants }).tokens
    else panic("it was asked for tokens")
}

// Small enough that a short text is a large file.
pub type SmallPieceSize = Int where 1 <= it <= 12

// The list may have repeats.
pub fn table_for(list: [Keyword]) -> Table { search.build(Set.of(list).keys(), 2_000_000) }

pub fn classifier_for(list: [Keyword]) -> Classifier { Classifier.new(table_for(list)) }

// The list has a keyword and its token on each line.
pub fn table_with_tokens(list: Str) -> Table {
  given = tokens_in(list)
  with_tokens(table_for(given.keys()), given)
}

pub fn with_tokens(source: Table, given: Tokens) -> Table {
  source.with_tokens(given) else panic("the tokens are for just the table's keywords")
}

// Gives each keyword a token of its own, which is by turns a number and a name.
pub fn with_any_tokens(source: Table) -> Table {
  var given = Tokens()
  for n, keyword in source.keywords().sorted() {
    given[keyword] = Token(if n % 2 == 0 { "{n}" } else { "T_{n}" })
  }

  with_tokens(source, given)
}
