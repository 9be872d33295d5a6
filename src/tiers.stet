// Matches a name against a few patterns first, and then against more and more of them. A matcher
// follows all of its patterns together, so in a single one, a name that an early pattern stands for
// would wait for all the later ones, however slow they are.
import ./matcher { Matcher }
import ./meaning { any_stands_for }
import ./syntax { Node }

// The first tier has this many patterns, and each other has this many times as many as the last.
const tier_factor = 16

pub type Tiers { pub readonly patterns: ProofOnly<List<Node>>, matchers: List<Matcher> }
  claim every name: List<u8> {
    any_stands_for(@patterns, name)
      == any matcher in @matchers { any_stands_for(matcher.patterns, name) }
  }

pub fn Tiers.new(patterns: [Node]) -> Tiers {
  claim identical(result.patterns, patterns)

  var matchers = List<Matcher>(), start = 0
  while start < patterns.size {
    end = min(tier_factor * (start + 1), patterns.size)
    matchers.push(Matcher(patterns[start..end]))
    start = end
  }

  Tiers { patterns: proof_only(patterns), matchers }
}

pub fn Tiers.matches(edit self, name: Str) -> Bool {
  claim result == any_stands_for(@patterns, name)
  claim identical(@patterns, old @patterns)

  for at in 0..@matchers.size {
    invariant every tried in (old @matchers)[..at] { not any_stands_for(tried.patterns, name) }

    if @matchers[at].matches(name) { return true }
  }

  false
}
