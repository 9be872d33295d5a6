import ./generators { Dotted, Piece }
import ./model
import ./syntax

// The number of names decides which exclusions are expanded, and which are matched.
test "the same names get through however the exclusions are kept" (
  wanted: [List<Piece>],
  unwanted: [List<Piece>],
  wanted_dotted: [Dotted],
  unwanted_dotted: [Dotted],
  is_short: Bool,
) {
  exclusions = generators.patterns_from(unwanted) + generators.dotted_from(unwanted_dotted)
  patterns = generators.patterns_from(wanted) + generators.dotted_from(wanted_dotted) + exclusions
  var sieve =
    Sieve(exclusions.map(text => syntax.parse(text)), is_short, name_count: each(0, 30, 1_000_000))
  var output = ""
  for name in patterns.flat_map(pattern => model.expanded(pattern)) {
    if sieve.sift(name) is some(shown) { output.add("{shown}\n") }
  }

  expect output == model.output(patterns, exclusions, is_short)
}
