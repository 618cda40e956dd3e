// These tests label a text that starts with a byte-order mark, or that changes while it's read.
import sim
import system { FakeDisk, FakeStdin }
import ./keywords { Keyword }
import ./printer { Printed, Printer, label_while, lines_of, take_printed }
import ./samples { SmallPieceSize, classifier_for, table_for, table_with_tokens }
import ./spread
import ./table { Table }

with Fs, Disk, FileInfo, FileControl = FakeDisk.new(),
  Stdin = FakeStdin.new(""),
  Printer = Printed.new()

test "a byte-order mark is skipped even if it arrives in parts, but only at the start" {
  classifier = classifier_for(["if"])
  text = "\u{FEFF}if \u{FEFF}if"
  for index, part in text.bytes.chunks(each(1, 2, 3, 6)).list() {
    Stdin.after(1s * (index + 1), part)
  }

  expect lines_of(classifier, open(none, 4)) == "keyword\tif\nother\t\u{FEFF}if\n".bytes
}

// Writes over the text in place, so that it's never shorter than it was.
fn overwrite(text: [u8]) { io.open_to_write("text").write_at(0, text) }

fn shorten(size: Size) { io.open_to_write("text").resize(size) }

test "a file that becomes shorter fails, and one that grows is read as far as it went" {
  classifier = classifier_for(["if"])
  Fs.files["text"] = "if ".repeat(20).bytes
  (first, second) = (open("text", 4), open("text", 4))
  third = open("text", 4)
  io.open_to_write("text").add("if if ")
  expect lines_of(classifier, first) == "keyword\tif\n".repeat(20).bytes
  shorten(30)
  expect lines_of(classifier, second) fails Shortened { name: "text" }
  expect spread.count(classifier, third) fails Shortened { name: "text" }
}

test "a word that's rewritten between two pieces isn't taken for a keyword" {
  classifier = Classifier.new(table_with_tokens("if 1\ndo 2"))
  gap = " ".repeat(each(0..3))
  Fs.files["text"] = (gap + "if\n".repeat(100)).bytes
  label_while(classifier, open("text", 4), () => overwrite(gap + "do\n".repeat(100)))

  lines = take_printed().utf8_lossy().lines().map(line => copy line)
  expect lines.size == 100
  for line in lines {
    expect line is "keyword\tif\t1" | "keyword\tdo\t2" | "other\tio" | "other\tdf"
  }
}

test "a word keeps its label and its end if a long one comes or goes between two pieces" {
  classifier = classifier_for(["if"])
  (gaps, word) = (" ".repeat(120), "i".repeat(120))
  (before, after) = each((gaps, word), (word, gaps))
  Fs.files["text"] = before.bytes
  label_while(classifier, open("text", 4), () => overwrite(after))

  output = take_printed()
  size = output.count(byte => byte == 'i')
  expect output == "other\t{"i".repeat(size)}\n".bytes
}

// Words that can be spliced into each other, and into keywords.
table Part | written: Str {
  short    | "if "
  alike    | "do\n"
  long     | "while "
  longer   | "whilewhile"
  letter   | "i"
  gap      | " "
}

type Version = List<Part> where 1 <= it.size <= 6

fn text_of(version: Version, size: Size) -> List<u8> {
  version.map(part => part.written).join("").repeat(size).bytes[..size]
}

fn changing_table(has_tokens: Bool) -> Table {
  built = table_for(["do", "if", "while"])
  if has_tokens { samples.with_any_tokens(built) } else { built }
}

fn expect_true_line(reserved: Table, line: Str) {
  word = line.split('\t').get(1) else panic("{line} shows no word")
  keyword = Keyword.of(word) else panic("{line} shows no word")
  token = if reserved.token_of(keyword) is some(own) { "\t{own}" } else { "" }
  expect line
    == if reserved.keywords().has(keyword) { "keyword\t{word}{token}" } else { "other\t{word}" }
}

test "however a text is rewritten, each line has the label and the token of the word that it shows" (
  first: Version,
  later: List<Version>,
  piece_size: SmallPieceSize,
  has_tokens: Bool,
) {
  reserved = changing_table(has_tokens)
  classifier = Classifier.new(reserved)
  versions = ([first] + later).map(version => text_of(version, 120))
  Fs.files["text"] = versions[0]
  simulate(only: [], () => {
    label_while(classifier, open("text", piece_size), () => overwrite(sim.one_of(versions)))

    output = take_printed().utf8_lossy()
    expect output.is_empty() or output.ends_with("\n")
    for line in output.lines() { expect_true_line(reserved, line) }
  })
}

test "a text that's emptied doesn't leave half a keyword's line" {
  classifier = classifier_for(["if"])
  Fs.files["text"] = (" ".repeat(each(0..3)) + "if\n".repeat(100)).bytes
  expect label_while(classifier, open("text", 4), () => shorten(0)) fails Shortened { name: "text" }

  expect take_printed().ends_with("keyword\tif\n")
}

test "wherever a text is cut short, it fails, and only a long word's line is unfinished" (
  version: Version,
  piece_size: SmallPieceSize,
  kept_percent: u8,
  has_tokens: Bool,
  is_read_in_order: Bool,
) {
  classifier = Classifier.new(changing_table(has_tokens))
  (size, own_size) = if is_read_in_order { (5000, 1000) } else { (120, piece_size) }
  Fs.files["text"] = text_of(version, size)
  whole = lines_of(classifier, open("text", own_size))
  simulate(only: [], () => {
    expect label_while(
      classifier,
      open("text", own_size),
      () => shorten(size * (kept_percent % 100) / 100),
    ) fails Shortened { name: "text" }

    output = take_printed()
    unfinished = output[(output.find_last('\n') else -1) + 1..]
    expect whole.starts_with(output)
    expect unfinished.is_empty()
      or (unfinished.strip_prefix("other\t") is some(word) and word.size > "while".size)
  })
}
