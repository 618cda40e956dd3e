import sim
import ./counts { Counts }
import ./hash { Hash, Position }
import ./keywords { Keyword }
import ./labels
import ./lines { Lines }
import ./samples { table_for }
import ./search
import ./tokens

type ArrivalSize = Int where 1 <= it <= 200

// The plain version splits a byte at a time, and looks through the list.
fn plain_split(list: [Keyword], text: [u8]) -> List<List<u8>> {
  extra = Set.of(list.flat_map(keyword => copy keyword.bytes))
  var found: List<List<u8>> = [[]]
  for byte in text {
    if byte is 'a'..='z' | 'A'..='Z' | '0'..='9' | '_' | 128..=255 or extra.has(byte) {
      found[found.size - 1].push(byte)
    } else {
      found.push([])
    }
  }

  found.filter(word => not word.is_empty())
}

fn plain_lines(list: [Keyword], text: [u8], given: tokens.Tokens? = none) -> List<u8> {
  listed = Map.of(list, keyword => (copy keyword.bytes, keyword))
  plain_split(list, text).flat_map(word => {
    keyword = listed.get(word) else return concat(["other\t", word, "\n"])
    concat(["keyword\t", word, if given is some(all) { "\t{all[keyword]}\n" } else { "\n" }])
  })
}

// With tokens, this has the lines made in parts of about 100 bytes.
fn label(classifier: Classifier, piece: Piece, edit space: Workspace, edit output: Lines) {
  if classifier.tokens is none {
    return labels.add_without_tokens(classifier, piece, edit space, edit output)
  }

  var rest = piece
  while rest.start < rest.end {
    rest.start = labels.add_with_tokens(classifier, rest, output.bytes().size + 100, edit output)
  }
}

// Classifies the text as it would arrive in parts of this size.
fn classify_all(reserved: Table, text: [u8], arrival_size: Size) -> (List<u8>, Counts) {
  classifier = Classifier.new(reserved)
  var cutter = classifier.cutter(), space = Workspace.new()
  var output = Lines.new(), counts = Counts.new(classifier)
  for piece in text.chunks(arrival_size).map(arrived => cutter.feed(arrived)) + [cutter.finish()] {
    label(classifier, piece.borrow(), edit space, edit output)
    counts.add(classifier, piece.borrow(), edit space)
  }

  (output.bytes(), counts)
}

// Tries the table as it is, and with tokens.
fn expect_plain_answers(reserved: Table, text: [u8], arrival_size: Size) {
  (output, counts) = classify_all(reserved, text, arrival_size)
  list = reserved.keywords()
  split = plain_split(list, text)
  expect output == plain_lines(list, text)
  expect counts.words == split.size
  expect counts.by_number == list.map(keyword => split.count(word => word == keyword.bytes)) + [0]

  tokened = samples.with_any_tokens(reserved)
  expect classify_all(tokened, text, arrival_size)
    == (plain_lines(list, text, tokened.tokens), counts)
}

const source_code: [u8] = embed "lookup.stet"

test "real source code is classified as the plain version does" {
  commonest = plain_split([], source_code).filter_map(word => Keyword.of(try word.utf8()))
  list = each(samples.c(), samples.python(), commonest.first_items(300).list())
  expect_plain_answers(table_for(list), source_code, each(1000, source_code.size))
}

test "so is any text" (list: List<Keyword>, runs: List<(u8, u8)>, arrival_size: ArrivalSize) {
  some_keywords = list.first_items(6)
  var text = List<u8>()
  for (byte, count) in runs {
    text.grow_by(1 + Int(count) % 20, byte)
    if some_keywords.get(count % 8) is some(keyword) { text.extend(keyword) }
  }

  expect_plain_answers(table_for(some_keywords), text, arrival_size)
}

// The keywords differ from one word in a letter or two, so they need many positions, and the text
// has many words that they almost match.
test "so are near misses, of any length" (length: ArrivalSize, arrival_size: ArrivalSize) {
  base = "m".repeat(1 + length % 40)
  list = List.filled_by(1 + Sim.below(20), _ => near(base))
  text = List.filled_by(60, _ => sim.one_of([near(base), sim.one_of(list), near(sim.one_of(list))]))
  expect_plain_answers(table_for(list), text.join(sim.one_of([" ", "\0", "\n\n"])), arrival_size)
}

fn near(word: Str) -> Keyword {
  at = Sim.below(word.size)
  Keyword("{word[..at]}{sim.one_of(["a", "b", "ab", "-"])}{word[at + 1..]}")
}

test "punctuation is part of a word only if a keyword has it" {
  text = "if(a-b_2)\{ für;font-size }"
  expect classify_all(table_for(["if"]), text, each(1, 5, 99)).0
    == "keyword\tif\nother\ta\nother\tb_2\nother\tfür\nother\tfont\nother\tsize\n".bytes
  expect classify_all(table_for(["font-size"]), text, 99).0
    == "other\tif\nother\ta-b_2\nother\tfür\nkeyword\tfont-size\n".bytes
}

test "every byte is treated as the plain version treats it" {
  text = List.filled_by(512, i => if i % 2 == 0 { u8(i / 2) } else { ' ' })
  expect_plain_answers(table_for([each("if", "#!~")]), text, each(1, 200))
}

test "a word may start and end anywhere in a block or a piece" {
  ending = each("", " ", " y")
  for gap in [0, 1, 63, 64, 65] {
    for length in [1, 63, 64, 65, 128, 129] {
      text = " ".repeat(gap) + "x".repeat(length) + ending
      for size in [1, 64, 65, 200] { expect_plain_answers(table_for([]), text, size) }
    }
  }
}

// Each arrangement of eight bytes is tried, both after a word's byte and after a space.
test "every pattern of words and keywords makes the right lines" {
  before = each("       a", "        ")
  var text = ""
  for code in 0..Int(3).pow(8) {
    text.add(before)
    for digit in code.to_radix(3, 8).bytes { text.push(" ab"[digit - '0']) }
  }

  list = List.filled_by(8, n => Keyword("b".repeat(n + 1)))
  expect classify_all(table_for(list), text, text.size).0 == plain_lines(list, text)
}

test "a text may be cut into two pieces anywhere" {
  text = "a b if, x iff(do) if\n"
  list: List<Keyword> = ["b", "do", "if"]
  reserved = each(table_for(list), samples.with_any_tokens(table_for(list)))
  classifier = Classifier.new(reserved)
  var space = Workspace.new()
  for cut in 0..=text.size {
    var output = Lines.new()
    label(classifier, Piece { text, start: 0, end: cut }, edit space, edit output)
    label(classifier, Piece { text, start: cut, end: text.size }, edit space, edit output)
    expect output.bytes() == plain_lines(list, text, reserved.tokens)
  }
}

test "a keyword may lie anywhere across the end of a block or a window" {
  length = each(1, 4, 31, 32, 33, 70)
  keyword = Keyword("k".repeat(length))
  reserved = table_for([keyword])
  for edge in [window.block_size, window.max_size] {
    for before in [0, 1, 2, 3, length - 1, length, length + 1] {
      text = " ".repeat(max(edge - before, 0)) + keyword
      for ending in ["", "k", " k"] { expect_plain_answers(reserved, text + ending, 5000) }
    }
  }
}

test "a window may be full of words, or lie inside one" {
  reserved = table_for(["a", "xx"])
  expect_plain_answers(reserved, each("a ", "a b ", "x").repeat(window.max_size + 1), 20_000)
}

test "a table from elsewhere may have positions and numbers that a search never gives" {
  var numbers = [u32.max_value(); 256]
  numbers['a'] = 0
  numbers['b'] = 1
  var positions = List.filled_by(80, i => Position { offset: i - 40 })
  positions.extend([Position { offset: 1, weight: 3 }, Position { offset: Int.min_value() }])
  positions.push(Position { offset: 4, weight: u32.max_value() })
  reserved = Table.new(Hash { positions, numbers }, ["a", "ab", "ba", "bbaaaab"], 30)
    else panic("these don't collide")
  expect_plain_answers(reserved, "a b ab ba aa z az bbaaaab bbaabab zzzzzzz", 100)
}

test "an empty table has no keywords" { expect_plain_answers(search.build([], 0), "if x", 100) }
