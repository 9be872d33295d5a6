// Decides which names are printed. As in DNS, names that differ only in case are the same machine.
import ./expansion { all_names, has_in_any_case, names_of }
import ./matching
import ./syntax { Node }

pub type Sieve {
  // The names that have been admitted, in lower case. The exclusions that have no bracket start out
  // here too, so that a long list of them costs one lookup for each name.
  spent: Set<Text> = Set(),
  exclusions: List<Node> = [],
}

pub spec fn is_excluded(name: [u8], exclusions: [Node]) -> Bool {
  any exclusion in exclusions { matching.stands_for(exclusion, name.lower_ascii()) }
}

// The names that should be printed: each one where it first comes up, unless it's excluded.
pub spec fn sifted(names: [List<u8>], exclusions: [Node]) -> [List<u8>] {
  claim result.size <= names.size

  name = names.last() else return []
  earlier = names[..names.size - 1]
  is_dropped = is_excluded(name, exclusions) or has_in_any_case(earlier, name)
  sifted(earlier, exclusions) + if is_dropped { [] } else { [name] }
}

pub spec fn Sieve.blocks(self, name: Str) -> Bool {
  @spent.has(name.lower_ascii()) or is_excluded(name, @exclusions)
}

// Whether the sieve is just as it should be after it has been given these names.
pub spec fn Sieve.has_seen(self, names: [List<u8>], exclusions: [Node]) -> Bool {
  every name: Text {
    @blocks(name) == (is_excluded(name, exclusions) or has_in_any_case(names, name))
  }
}

pub fn Sieve.new(exclusions: [Node]) -> Sieve {
  claim every name: Text { result.blocks(name) == is_excluded(name, exclusions) }

  var sieve = Sieve {}
  for at, exclusion in exclusions {
    invariant every name: Text { sieve.blocks(name) == is_excluded(name, exclusions[..at]) }

    if exclusion is :sequence([:text(text)]) {
      prove every name: Text {
        matching.stands_for(exclusion, name.lower_ascii().bytes)
          == (name.lower_ascii() == text.lower_ascii())
      } by {
        matching.text_stands_for_itself(exclusion, text, name)
      }

      sieve.spent.put(text.lower_ascii())
    } else {
      sieve.exclusions.push(exclusion)
    }
  }

  sieve
}

// Returns true the first time that it's given a name, unless that name is excluded.
pub fn Sieve.admit(edit self, name: Str) -> Bool {
  claim result == not (old self).blocks(name)
  claim every other: Text {
    @blocks(other) == ((old self).blocks(other) or other.lower_ascii() == name.lower_ascii())
  }

  key = name.lower_ascii()
  if @exclusions.any(exclusion => matching.matches(exclusion, key)) { return false }
  @spent.put(key)
}

// Sifting leaves just the names that a pattern matches and no exclusion does.
pub proof fn sifted_has(patterns: [Node], exclusions: [Node], name: [u8]) {
  spec lower = name.lower_ascii()
  claim has_in_any_case(sifted(all_names(patterns), exclusions), name)
    == (not is_excluded(name, exclusions)
      and any pattern in patterns { matching.stands_for(pattern, lower) })

  only_exclusions_drop(all_names(patterns), exclusions, name)
  prove every listed in all_names(patterns) {
    name.equals_no_case_ascii(listed) == lower.equals_no_case_ascii(listed)
  }

  prove every pattern in patterns {
    matching.stands_for(pattern, lower) == has_in_any_case(names_of(pattern), lower)
  } by {
    expansion.matches_its_names(pattern, lower)
  }
}

proof fn only_exclusions_drop(names: [List<u8>], exclusions: [Node], name: [u8]) {
  claim has_in_any_case(sifted(names, exclusions), name)
    == (has_in_any_case(names, name) and not is_excluded(name, exclusions))

  if names.last() is some(last) {
    only_exclusions_drop(names[..names.size - 1], exclusions, name)
    prove name.equals_no_case_ascii(last) == (name.lower_ascii() == last.lower_ascii())
  }
}
