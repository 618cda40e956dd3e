type PieceSize = Int where 1 <= it <= 200

fn split(keywords: [Keyword], text: [u8], piece_size: PieceSize) -> List<List<u8>> {
  var splitter = Splitter.new(keywords), found = List<List<u8>>()
  for piece in text.chunks(piece_size) { splitter.feed(piece, word => found.push(word)) }
  splitter.finish(word => found.push(word))
  found
}

fn plain_split(keywords: [Keyword], text: [u8]) -> List<List<u8>> {
  var found: List<List<u8>> = [[]]
  for byte in text {
    is_usual = byte is 'a'..='z' | 'A'..='Z' | '0'..='9' | '_' | 128..=255
    if is_usual or keywords.any(keyword => keyword.bytes.has(byte)) {
      found[found.size - 1].push(byte)
    } else {
      found.push([])
    }
  }

  found.filter(word => not word.is_empty())
}

test "punctuation is part of a word only if a keyword has it" {
  text = "if(a-b_2)\{ für;font-size }"
  expect split(["if"], text, each(1, 5, 99)).join(" ") == "if a b_2 für font size".bytes
  expect split(["font-size"], text, 99).join(" ") == "if a-b_2 für font-size".bytes
}

test "every byte is treated as the plain version treats it" {
  text = List.filled_by(512, i => if i % 2 == 0 { u8(i / 2) } else { ' ' })
  keywords: List<Keyword> = [each("if", "#!~")]
  expect split(keywords, text, 200) == plain_split(keywords, text)
}

test "a word may start and end anywhere in a block or a piece" {
  ending = each("", " ", " y")
  for gap in [0, 1, 63, 64, 65] {
    for length in [1, 63, 64, 65, 128, 129] {
      text = " ".repeat(gap) + "x".repeat(length) + ending
      for size in [1, 64, 65, 200] { expect split([], text, size) == plain_split([], text) }
    }
  }
}

test "any text is split as the plain version splits it" (
  keywords: List<Keyword>,
  runs: List<(u8, u8)>,
  piece_size: PieceSize,
) {
  text = runs.flat_map(((byte, count)) => List.filled(1 + Int(count) % 20, byte))
  expect split(keywords, text, piece_size) == plain_split(keywords, text)
}
