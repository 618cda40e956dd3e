import system { FakeDisk, FakeStdin }
import ./keywords { Keyword }
import ./printer { batches_of, lines_of }
import ./samples { SmallPieceSize, classifier_for, table_for, table_with_tokens }

type Word = keyword | other | long_keyword | longer

const long_keyword: Keyword = Keyword("k".repeat(33))

fn spell(word: Word) -> Text {
  match word {
    :keyword => "if"
    :other => "iff"
    :long_keyword => long_keyword
    :longer => "{long_keyword}k"
  }
}

with Fs, Disk, FileInfo, FileControl = FakeDisk.new(), Stdin = FakeStdin.new("")

test "the cores print a large file's lines in order, and count each word once" (
  more: List<Word>,
  piece_size: SmallPieceSize,
  has_long_keyword: Bool,
  has_mark: Bool,
  ends_in_word: Bool,
) {
  list: List<Keyword> = if has_long_keyword { ["if", long_keyword] } else { ["if"] }
  spelled = (Word.all.list() + more.first_items(8) + Word.all).map(spell)
  text = (if has_mark { "\u{FEFF}" } else { "" })
    + spelled.join(" ")
    + (if ends_in_word { "" } else { ";" })
  Fs.files["text"] = text.bytes
  classifier = classifier_for(list)
  lines = spelled.map(word => if list.has(word) { "keyword\t{word}\n" } else { "other\t{word}\n" })
  found = spelled.count(word => list.has(word))
  totals = "{found} keywords and {spelled.size - found} other words\n"
  rows = list.map(keyword => "{spelled.count(word => word == keyword)}\t{keyword}")
  simulate(only: [], () => {
    expect input.open("text", piece_size) is :large_file(_)
    expect lines_of(classifier, input.open("text", piece_size)) == lines.join("").bytes
    counts = count(classifier, input.open("text", piece_size))
    expect counts.report(classifier).ends_with(totals)
    expect counts.report(classifier).lines().map(line => copy line).sorted()
      == (rows + [totals.trim()]).sorted()
  })
}

test "a keyword gets its token wherever a file is cut, and a word that ends like it gets none" {
  classifier = Classifier.new(samples.with_any_tokens(table_for(["if", "else"])))
  gap = " ".repeat(each(0..7))
  Fs.files["text"] = (each("", "\u{FEFF}") + gap + "else xelse if xxxxxxif;".repeat(4) + "if").bytes
  lines = "keyword\telse\t0\nother\txelse\nkeyword\tif\tT_1\nother\txxxxxxif\n".repeat(4)
  text = input.open("text", each(1, 6, 7))
  expect text is :large_file(_)
  expect lines_of(classifier, text) == "{lines}keyword\tif\tT_1\n".bytes
}

test "a piece whose tokens fill several batches has each of its lines printed once" {
  long = "T".repeat(1 << 20)
  classifier = Classifier.new(table_with_tokens("a {long}"))
  repeats = each(8, 9, 40)
  text = "bb ".repeat(1000) + "bb a ".repeat(repeats).trim()
  Fs.files["text"] = text.bytes
  Stdin.after(1s, text)
  lines = "other\tbb\n".repeat(1000) + "other\tbb\nkeyword\ta\t{long}\n".repeat(repeats)
  expect lines_of(classifier, input.open("text", 100)) == lines.bytes
  expect lines_of(classifier, input.open(none, 100)) == lines.bytes
}

fn arrive_slowly() {
  for second in 1..=3 * input.few_pieces { Stdin.after(1s * second, "f {second} i") }
}

test "the cores print a long stream's lines in order" {
  classifier = classifier_for(["if"])
  arrive_slowly()
  var lines = "other\tf\nother\t1\n"
  for second in 2..=3 * input.few_pieces { lines.add("keyword\tif\nother\t{second}\n") }
  simulate(only: [], () => {
    expect lines_of(classifier, input.open(none, 4)) == "{lines}other\ti\n".bytes
  })
}

test "a long stream is counted" {
  classifier = classifier_for(["if"])
  arrive_slowly()
  simulate(only: [], () => {
    expect count(classifier, input.open(none, 4)).report(classifier)
      == "23\tif\n23 keywords and 26 other words\n"
  })
}

// The most that's printed at once, of a text that has the keyword "a" until its tokens take 100 MB.
fn largest_batch(token_size: Size, other_keyword_size: Size, is_file: Bool) -> Size {
  list = "a {"T".repeat(token_size)}\n{"k".repeat(other_keyword_size)} 1"
  classifier = Classifier.new(table_with_tokens(list))
  repeats = 100_000_000 / token_size
  text = "a\n".repeat(repeats) + " ".repeat(input.few_pieces << 16)
  if is_file { Fs.files["text"] = text.bytes } else { Stdin.after(1s, text) }
  path: Path? = if is_file { some("text") } else { none }
  sizes = batches_of(classifier, input.open(path, 1 << 16)).map(batch => batch.size)
  expect sizes.sum() == repeats * ("keyword\ta\t\n".size + token_size)
  sizes.max() else panic("something was printed")
}

test "a long keyword doesn't make a long token take more memory" {
  expect largest_batch(1_000_000, 2000, is_file: true) <= largest_batch(1_000_000, 1, is_file: true)
}

// README.md allows 400 MB on four cores, and a stream's cores may each be four batches ahead.
test "whatever the sizes of the tokens and keywords, the lines are printed in small batches" {
  (token_size, keyword_size) = (each(1000, 10_000, 1_000_000), each(1, 2000, 100_000))
  expect largest_batch(token_size, keyword_size, is_file: each(true, false)) <= 400_000_000 / 16
}
