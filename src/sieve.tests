import ./samples
import ./words { Alphabet, Piece }

fn passing(list: [Keyword], text: Str) -> List<Int> {
  var loaded = Window.new(), candidates = Places.new()
  loaded.load(Alphabet.new(list), Piece { text, start: 0, end: text.size }, 0)
  Sieve.new(list).sift(loaded, edit candidates)
  candidates.all().map(place => Int(place))
}

test "every keyword passes, whatever follows it" (
  first: Keyword,
  more: List<Keyword>,
  after: Text,
) {
  for keyword in [first] + more { expect passing([first] + more, "{keyword} {after}\n").has(0) }
}

test "most other words don't" {
  expect passing(samples.python(), "self.items = [x for x in range(size) if x]\n") == [16, 22, 37]
}
