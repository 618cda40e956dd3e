import sim
import system { FakeDisk, FakeStdin, FakeStdout }
import ./keywords { Keyword }
import ./samples { table_for, table_with_tokens }
import ./table { Table }

type PieceSize = Int where 1 <= it <= 12
type Word = keyword | other | long_keyword | longer

const long_keyword: Keyword = Keyword("k".repeat(33))

fn spell(word: Word) -> Text {
  match word {
    :keyword => "if"
    :other => "iff"
    :long_keyword => long_keyword
    :longer => "{long_keyword}k"
  }
}

with Fs, Disk, FileInfo, FileControl = FakeDisk.new(), Stdin = FakeStdin.new("")

locked type Printed { bytes: List<u8> = [] }

port Printer {
  print(bytes: [u8])
  printed() -> List<u8>
}

Printed is Printer {
  fn print(edit self, bytes: [u8]) { @bytes.extend(bytes) }
  fn printed(self) -> List<u8> { @bytes }
}

fn lines_of(classifier: Classifier, take text: Input) -> List<u8> {
  with Printer = Printed {} {
    label(classifier, text, bytes => Printer.print(bytes))
    Printer.printed()
  }
}

fn classifier_for(list: [Keyword]) -> Classifier { Classifier.new(table_for(list)) }

test "the cores print a large file's lines in order, and count each word once" (
  more: List<Word>,
  piece_size: PieceSize,
  has_long_keyword: Bool,
  has_mark: Bool,
  ends_in_word: Bool,
) {
  list: List<Keyword> = if has_long_keyword { ["if", long_keyword] } else { ["if"] }
  spelled = (Word.all.list() + more.first_items(8) + Word.all).map(spell)
  text = (if has_mark { "\u{FEFF}" } else { "" })
    + spelled.join(" ")
    + (if ends_in_word { "" } else { ";" })
  Fs.files["text"] = text.bytes
  classifier = classifier_for(list)
  lines = spelled.map(word => if list.has(word) { "keyword\t{word}\n" } else { "other\t{word}\n" })
  found = spelled.count(word => list.has(word))
  totals = "{found} keywords and {spelled.size - found} other words\n"
  rows = list.map(keyword => "{spelled.count(word => word == keyword)}\t{keyword}")
  simulate(only: [], () => {
    expect input.open("text", piece_size) is :large_file(_)
    expect lines_of(classifier, input.open("text", piece_size)) == lines.join("").bytes
    counts = count(classifier, input.open("text", piece_size))
    expect counts.report(classifier).ends_with(totals)
    expect counts.report(classifier).lines().map(line => copy line).sorted()
      == (rows + [totals.trim()]).sorted()
  })
}

test "a keyword gets its token wherever a file is cut, and a word that ends like it gets none" {
  classifier = Classifier.new(samples.with_any_tokens(table_for(["if", "else"])))
  gap = " ".repeat(each(0..7))
  Fs.files["text"] = (each("", "\u{FEFF}") + gap + "else xelse if xxxxxxif;".repeat(4) + "if").bytes
  lines = "keyword\telse\t0\nother\txelse\nkeyword\tif\tT_1\nother\txxxxxxif\n".repeat(4)
  text = input.open("text", each(1, 6, 7))
  expect text is :large_file(_)
  expect lines_of(classifier, text) == "{lines}keyword\tif\tT_1\n".bytes
}

test "a piece whose tokens fill several batches has each of its lines printed once" {
  long = "T".repeat(1 << 20)
  classifier = Classifier.new(table_with_tokens("a {long}"))
  repeats = each(8, 9, 40)
  text = "bb ".repeat(1000) + "bb a ".repeat(repeats).trim()
  Fs.files["text"] = text.bytes
  Stdin.after(1s, text)
  lines = "other\tbb\n".repeat(1000) + "other\tbb\nkeyword\ta\t{long}\n".repeat(repeats)
  expect lines_of(classifier, input.open("text", 100)) == lines.bytes
  expect lines_of(classifier, input.open(none, 100)) == lines.bytes
}

fn arrive_slowly() {
  for second in 1..=3 * input.few_pieces { Stdin.after(1s * second, "f {second} i") }
}

test "so they do for a long stream" {
  classifier = classifier_for(["if"])
  arrive_slowly()
  var lines = "other\tf\nother\t1\n"
  for second in 2..=3 * input.few_pieces { lines.add("keyword\tif\nother\t{second}\n") }
  simulate(only: [], () => {
    expect lines_of(classifier, input.open(none, 4)) == "{lines}other\ti\n".bytes
  })
}

test "a long stream is counted" {
  classifier = classifier_for(["if"])
  arrive_slowly()
  simulate(only: [], () => {
    expect count(classifier, input.open(none, 4)).report(classifier)
      == "23\tif\n23 keywords and 26 other words\n"
  })
}

test "a byte-order mark is skipped even if it arrives in parts, but only at the start" {
  classifier = classifier_for(["if"])
  text = "\u{FEFF}if \u{FEFF}if"
  for index, part in text.bytes.chunks(each(1, 2, 3, 6)).list() {
    Stdin.after(1s * (index + 1), part)
  }

  expect lines_of(classifier, input.open(none, 4)) == "keyword\tif\nother\t\u{FEFF}if\n".bytes
}

test "a file that becomes shorter fails, and one that grows is read as far as it went" {
  classifier = classifier_for(["if"])
  Fs.files["text"] = "if ".repeat(20).bytes
  (first, second) = (input.open("text", 4), input.open("text", 4))
  third = input.open("text", 4)
  io.open_to_write("text").add("if if ")
  expect lines_of(classifier, first) == "keyword\tif\n".repeat(20).bytes
  io.open_to_write("text").resize(30)
  expect lines_of(classifier, second) fails Shortened { name: "text" }
  expect count(classifier, third) fails Shortened { name: "text" }
}

// Writes over the text in place, so that it's never shorter than it was.
fn overwrite(text: [u8]) { io.open_to_write("text").write_at(0, text) }

test "a word that's rewritten between two pieces isn't taken for a keyword" {
  classifier = Classifier.new(table_with_tokens("if 1\ndo 2"))
  gap = " ".repeat(each(0..3))
  Fs.files["text"] = (gap + "if\n".repeat(100)).bytes
  with Printer = Printed {} {
    label(classifier, input.open("text", 4), bytes => {
      Printer.print(bytes)
      overwrite(gap + "do\n".repeat(100))
    })

    lines = Printer.printed().utf8_lossy().lines().map(line => copy line)
    expect lines.size == 100
    for line in lines {
      expect line is "keyword\tif\t1" | "keyword\tdo\t2" | "other\tio" | "other\tdf"
    }
  }
}

test "a word keeps its label and its end if a long one comes or goes between two pieces" {
  classifier = classifier_for(["if"])
  (gaps, word) = (" ".repeat(120), "i".repeat(120))
  (before, after) = each((gaps, word), (word, gaps))
  Fs.files["text"] = before.bytes
  with Printer = Printed {} {
    label(classifier, input.open("text", 4), bytes => {
      Printer.print(bytes)
      overwrite(after)
    })

    size = Printer.printed().count(byte => byte == 'i')
    expect Printer.printed() == "other\t{"i".repeat(size)}\n".bytes
  }
}

// Words that can be spliced into each other, and into keywords.
table Part | written: Str {
  short    | "if "
  alike    | "do\n"
  long     | "while "
  longer   | "whilewhile"
  letter   | "i"
  gap      | " "
}

type Version = List<Part> where 1 <= it.size <= 6

fn text_of(version: Version, size: Size) -> List<u8> {
  version.map(part => part.written).join("").repeat(size).bytes[..size]
}

fn changing_table(has_tokens: Bool) -> Table {
  built = table_for(["do", "if", "while"])
  if has_tokens { samples.with_any_tokens(built) } else { built }
}

fn expect_true_line(reserved: Table, line: Str) {
  word = line.split('\t').get(1) else panic("{line} shows no word")
  keyword = Keyword.of(word) else panic("{line} shows no word")
  token = if reserved.token_of(keyword) is some(own) { "\t{own}" } else { "" }
  expect line
    == if reserved.keywords().has(keyword) { "keyword\t{word}{token}" } else { "other\t{word}" }
}

test "however a text is rewritten, each line has the label and the token of the word that it shows" (
  first: Version,
  later: List<Version>,
  piece_size: PieceSize,
  has_tokens: Bool,
) {
  reserved = changing_table(has_tokens)
  classifier = Classifier.new(reserved)
  versions = ([first] + later).map(version => text_of(version, 120))
  Fs.files["text"] = versions[0]
  simulate(only: [], () => {
    with Printer = Printed {} {
      label(classifier, input.open("text", piece_size), bytes => {
        Printer.print(bytes)
        overwrite(sim.one_of(versions))
      })

      output = Printer.printed().utf8_lossy()
      expect output.is_empty() or output.ends_with("\n")
      for line in output.lines() { expect_true_line(reserved, line) }
    }
  })
}

test "a text that's emptied doesn't leave half a keyword's line" {
  classifier = classifier_for(["if"])
  Fs.files["text"] = (" ".repeat(each(0..3)) + "if\n".repeat(100)).bytes
  with Printer = Printed {} {
    expect label(classifier, input.open("text", 4), bytes => {
      Printer.print(bytes)
      io.open_to_write("text").resize(0)
    }) fails Shortened { name: "text" }

    expect Printer.printed().ends_with("keyword\tif\n")
  }
}

test "wherever a text is cut short, it fails, and only a long word's line is unfinished" (
  version: Version,
  piece_size: PieceSize,
  kept_percent: u8,
  has_tokens: Bool,
  is_read_in_order: Bool,
) {
  classifier = Classifier.new(changing_table(has_tokens))
  (size, own_size) = if is_read_in_order { (5000, 1000) } else { (120, piece_size) }
  Fs.files["text"] = text_of(version, size)
  whole = lines_of(classifier, input.open("text", own_size))
  simulate(only: [], () => {
    with Printer = Printed {} {
      expect label(classifier, input.open("text", own_size), bytes => {
        Printer.print(bytes)
        io.open_to_write("text").resize(size * (kept_percent % 100) / 100)
      }) fails Shortened { name: "text" }

      output = Printer.printed()
      unfinished = output[(output.find_last('\n') else -1) + 1..]
      expect whole.starts_with(output)
      expect unfinished.is_empty()
        or (unfinished.strip_prefix("other\t") is some(word) and word.size > "while".size)
    }
  })
}

locked type Sizes { all: List<Size> = [] }

port Meter {
  add(size: Size)
  sizes() -> List<Size>
}

Sizes is Meter {
  fn add(edit self, size: Size) { @all.push(size) }
  fn sizes(self) -> List<Size> { @all }
}

// The most that's printed at once, of a text that has the keyword "a" until its tokens take 100 MB.
fn largest_batch(token_size: Size, other_keyword_size: Size, is_file: Bool) -> Size {
  list = "a {"T".repeat(token_size)}\n{"k".repeat(other_keyword_size)} 1"
  classifier = Classifier.new(table_with_tokens(list))
  repeats = 100_000_000 / token_size
  text = "a\n".repeat(repeats) + " ".repeat(input.few_pieces << 16)
  if is_file { Fs.files["text"] = text.bytes } else { Stdin.after(1s, text) }
  path: Path? = if is_file { some("text") } else { none }
  with Meter = Sizes {} {
    label(classifier, input.open(path, 1 << 16), bytes => Meter.add(bytes.size))
    expect Meter.sizes().sum() == repeats * ("keyword\ta\t\n".size + token_size)
    Meter.sizes().max() else panic("something was printed")
  }
}

test "a long keyword doesn't make a long token take more memory" {
  expect largest_batch(1_000_000, 2000, is_file: true) <= largest_batch(1_000_000, 1, is_file: true)
}

// README.md allows 400 MB on four cores, and a stream's cores may each be four batches ahead.
test "whatever the sizes of the tokens and keywords, the lines are printed in small batches" {
  (token_size, keyword_size) = (each(1000, 10_000, 1_000_000), each(1, 2000, 100_000))
  expect largest_batch(token_size, keyword_size, is_file: each(true, false)) <= 400_000_000 / 16
}
