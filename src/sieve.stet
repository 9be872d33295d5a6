// Decides which names are printed. As in DNS, names that differ only in case are the same machine.
import ./matching
import ./syntax { Node }

pub type Sieve {
  // The names that have been admitted, in lower case. The exclusions that have no bracket start out
  // here too, so that a long list of them costs one lookup for each name.
  spent: Set<Text> = Set(),
  exclusions: List<Node> = [],
}

pub fn Sieve.new(exclusions: [Node]) -> Sieve {
  var sieve = Sieve {}
  for exclusion in exclusions {
    if exclusion is :sequence([:text(name)]) {
      sieve.spent.put(name.lower_ascii())
    } else {
      sieve.exclusions.push(exclusion)
    }
  }

  sieve
}

// Returns true the first time that it's given a name, unless that name is excluded.
pub fn Sieve.admit(edit self, name: Str) -> Bool {
  key = name.lower_ascii()
  if @exclusions.any(exclusion => matching.matches(exclusion, key)) { return false }
  @spent.put(key)
}
