// Decides which names are printed. As in DNS, names that differ only in case are the same machine.
part proofs/sieve

import ./expansion { has_in_any_case, names_of }
import ./listing
import ./meaning { any_stands_for, stands_for }
import ./odometer { Odometer }
import ./selection { candidates, names_to_print }
import ./shortening { short_of, shorten }
import ./syntax { Node }
import ./tiers { Tiers }

pub type Sieve {
  // The names that have been admitted, in lower case. The names of the smaller exclusions start
  // out here too, so that a long list of them costs one lookup for each name.
  spent: Set<Text>,
  unlisted: Tiers,  // The other exclusions.
}

pub spec fn Sieve.blocks(self, name: Str) -> Bool {
  @spent.has(name.lower_ascii()) or any_stands_for(@unlisted.patterns, name)
}

// Whether the sieve is just as it should be after it has been given these names.
pub spec fn Sieve.has_seen(self, names: [List<u8>], exclusions: [Node]) -> Bool {
  every name: Text {
    @blocks(name) == (any_stands_for(exclusions, name) or has_in_any_case(names, name))
  }
}

pub spec fn shown_as(name: Str, is_short: Bool) -> Str {
  if is_short { shorten(name) } else { name }
}

pub spec fn Sieve.lets_pass(self, name: Str, is_short: Bool) -> Bool {
  not @blocks(name) and not @blocks(shown_as(name, is_short))
}

// Whether this is the earlier sieve after it has sifted the name.
pub spec fn Sieve.follows(self, earlier: Sieve, name: Str, is_short: Bool) -> Bool {
  key = shown_as(name, is_short).lower_ascii()
  every other: Text {
    @blocks(other)
      == (earlier.blocks(other)
        or (earlier.lets_pass(name, is_short) and other.lower_ascii() == key))
  }
}

// `name_count` is how many names it will be given, and only affects its speed.
pub fn Sieve.new(exclusions: [Node], name_count: Int) -> Sieve {
  claim every name: Text { result.blocks(name) == any_stands_for(exclusions, name) }

  to_list = listing.choose(exclusions, name_count)
  var spent = Set<Text>(), unlisted = List<Node>()
  for at, exclusion in exclusions {
    // An exclusion blocks the same names whichever way it's kept.
    invariant every name: Text {
      (spent.has(name.lower_ascii()) or any_stands_for(unlisted, name))
        == any_stands_for(exclusions[..at], name)
    }

    if to_list.has(at) { add_names(exclusion, edit spent) } else { unlisted.push(exclusion) }
  }

  Sieve { spent, unlisted: Tiers(unlisted) }
}

fn add_names(exclusion: Node, edit spent: Set<Text>) {
  claim every name: Text {
    spent.has(name.lower_ascii())
      == ((old spent).has(name.lower_ascii()) or stands_for(exclusion, name))
  }

  spec var made = List<List<u8>>()
  for listed in Odometer(exclusion) {
    invariant made + _rest.remaining() == names_of(exclusion)
    invariant every name: Text {
      spent.has(name.lower_ascii())
        == ((old spent).has(name.lower_ascii()) or has_in_any_case(made, name))
    }

    prove every name: Text {
      name.equals_no_case_ascii(listed) == (name.lower_ascii() == listed.lower_ascii())
    }

    spent.put(listed.lower_ascii())
    spec made += [listed.bytes]
  }

  prove every name: Text { stands_for(exclusion, name) == has_in_any_case(made, name) } by {
    expansion.matches_its_names(exclusion, name)
  }
}

// Returns what to print for the name, if anything. A short name has to get through as well as its
// full name, since it may be a repeat or be excluded itself.
pub fn Sieve.sift(edit self, take name: Text, is_short: Bool) -> Text? {
  claim @follows(old self, old name, is_short)
  claim (result is not none) == (old self).lets_pass(old name, is_short)
  claim if result is some(text) { text == shown_as(old name, is_short) }

  if is_short and @would_refuse(name) { return none }
  shown: Text = if is_short { shorten(name) } else { name }
  if @admit(shown) { shown } else { none }
}

fn Sieve.would_refuse(edit self, name: Str) -> Bool {
  claim result == @blocks(name)
  claim every other: Text { @blocks(other) == (old self).blocks(other) }

  proof expansion.case_is_ignored(@unlisted.patterns, name)
  key = name.lower_ascii()
  @spent.has(key) or @unlisted.matches(key)
}

// Returns true the first time that it's given a name, unless that name is excluded.
fn Sieve.admit(edit self, name: Str) -> Bool {
  claim result == not (old self).blocks(name)
  claim every other: Text {
    @blocks(other) == ((old self).blocks(other) or other.lower_ascii() == name.lower_ascii())
  }

  proof expansion.case_is_ignored(@unlisted.patterns, name)
  key = name.lower_ascii()
  if @unlisted.matches(key) { return false }
  @spent.put(key)
}
