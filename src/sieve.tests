import ./model { Piece }
import ./syntax

// The number of names decides which exclusions are expanded, and which are matched.
test "the same names get through however the exclusions are kept" (
  wanted: [List<Piece>],
  unwanted: [List<Piece>],
) {
  exclusions = model.patterns_from(unwanted)
  patterns = model.patterns_from(wanted) + exclusions
  var sieve = Sieve(exclusions.map(text => syntax.parse(text)), name_count: each(0, 30, 1_000_000))
  var output = ""
  for name in patterns.flat_map(pattern => model.expanded(pattern)) {
    if sieve.admit(name) { output.add("{name}\n") }
  }

  expect output == model.output(patterns, exclusions)
}
