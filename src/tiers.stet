// Matches a name against a few patterns first, and then against more and more of them. A matcher
// follows all of its patterns together, so in a single one, a name that an early pattern stands for
// would wait for all the later ones, however slow they are.
import ./matcher { Matcher, any_stands_for }
import ./syntax { Node }

const growth = 16

pub type Tiers { matchers: List<Matcher> }

pub spec fn Tiers.stand_for(self, name: [u8]) -> Bool { any_covers(@matchers, name) }

spec fn any_covers(matchers: [Matcher], name: [u8]) -> Bool {
  any matcher in matchers { any_stands_for(matcher.patterns, name) }
}

pub fn Tiers.new(patterns: [Node]) -> Tiers {
  claim every name: List<u8> { result.stand_for(name) == any_stands_for(patterns, name) }

  var matchers = List<Matcher>(), start = 0
  while start < patterns.size {
    end = min(growth * (start + 1), patterns.size)
    matchers.push(Matcher(patterns[start..end]))
    start = end
  }

  Tiers { matchers }
}

pub fn Tiers.any_matches(edit self, name: Str) -> Bool {
  claim result == @stand_for(name)
  claim every other: List<u8> { @stand_for(other) == (old self).stand_for(other) }

  for at in 0..@matchers.size {
    invariant not any_covers((old @matchers)[..at], name)

    if @matchers[at].matches(name) { return true }
  }

  false
}
