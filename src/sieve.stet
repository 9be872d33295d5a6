// Decides which names are printed. As in DNS, names that differ only in case are the same machine.
import ./matching
import ./syntax { Node }

pub type Sieve {
  // The names that have been admitted, in lower case. The exclusions that have no bracket start out
  // here too, so that a long list of them costs one lookup for each name.
  spent: Set<Text> = Set(),
  exclusions: List<Node> = [],
}

pub spec fn is_excluded(name: Str, exclusions: [Node]) -> Bool {
  any exclusion in exclusions { matching.stands_for(exclusion, name.lower_ascii().bytes) }
}

pub spec fn Sieve.blocks(self, name: Str) -> Bool {
  @spent.has(name.lower_ascii()) or is_excluded(name, @exclusions)
}

pub fn Sieve.new(exclusions: [Node]) -> Sieve {
  claim every name: Text { result.blocks(name) == is_excluded(name, exclusions) }

  var sieve = Sieve {}
  for at, exclusion in exclusions {
    invariant every name: Text { sieve.blocks(name) == is_excluded(name, exclusions[..at]) }

    if exclusion is :sequence([:text(text)]) {
      prove every name: Text {
        matching.stands_for(exclusion, name.lower_ascii().bytes)
          == (name.lower_ascii() == text.lower_ascii())
      } by {
        matching.text_stands_for_itself(exclusion, text, name)
      }

      sieve.spent.put(text.lower_ascii())
    } else {
      sieve.exclusions.push(exclusion)
    }
  }

  sieve
}

// Returns true the first time that it's given a name, unless that name is excluded.
pub fn Sieve.admit(edit self, name: Str) -> Bool {
  claim result == not (old self).blocks(name)
  claim every other: Text {
    @blocks(other) == ((old self).blocks(other) or other.lower_ascii() == name.lower_ascii())
  }

  key = name.lower_ascii()
  if @exclusions.any(exclusion => matching.matches(exclusion, key)) { return false }
  @spent.put(key)
}
