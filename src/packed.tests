import ./samples
import ./search

test "the keywords are packed in the order of their slots" {
  source = search.build(["else", "if", "für!"], 0)
  plain = Packed { entries: [0, 0, 1, 0, 2, 3], ends: [0, 2, 6, 11], text: "ifelsefür!".bytes }
  expect Packed.of(source) == plain

  given = samples.with_tokens(source, samples.tokens_in("else A\nfür! 7\nif A"))
  expect Packed.of(given) == Packed { ..plain, tokens: ["A", "A", "7"] }
}
