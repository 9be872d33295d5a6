// Decides which names are printed. As in DNS, names that differ only in case are the same machine.
import ./expansion { all_names, has_in_any_case, names_of }
import ./listing
import ./meaning { any_stands_for, stands_for }
import ./odometer { Odometer }
import ./shortening { short_of, shorten }
import ./syntax { Node }
import ./tiers { Tiers }

pub type Sieve {
  // The names that have been admitted, in lower case. The names of the smaller exclusions start
  // out here too, so that a long list of them costs one lookup for each name.
  spent: Set<Text>,
  unlisted: Tiers,  // The other exclusions.
}

// The names that should be printed: each one where it first comes up, unless it's excluded.
pub spec fn sifted(names: [List<u8>], exclusions: [Node]) -> [List<u8>] {
  claim result.size <= names.size

  name = names.last() else return []
  earlier = names[..names.size - 1]
  is_dropped = any_stands_for(exclusions, name) or has_in_any_case(earlier, name)
  sifted(earlier, exclusions) + if is_dropped { [] } else { [name] }
}

// The names that are sifted. With --short, those are the short names of all that aren't excluded.
pub spec fn offered(names: [List<u8>], exclusions: [Node], is_short: Bool) -> [List<u8>] {
  claim result.size <= names.size

  if not is_short { return names }
  names.filter(name => not any_stands_for(exclusions, name)).map(name => short_of(name))
}

// What's printed for these names.
pub spec fn passed(names: [List<u8>], exclusions: [Node], is_short: Bool) -> [List<u8>] {
  sifted(offered(names, exclusions, is_short), exclusions)
}

// Whether this is short for one of the names, and neither it nor that name is excluded.
pub spec fn is_wanted_short(short: [u8], names: [List<u8>], exclusions: [Node]) -> Bool {
  not any_stands_for(exclusions, short) and any full in names {
    short.equals_no_case_ascii(short_of(full)) and not any_stands_for(exclusions, full)
  }
}

pub spec fn Sieve.blocks(self, name: Str) -> Bool {
  @spent.has(name.lower_ascii()) or any_stands_for(@unlisted.patterns, name)
}

// Whether the sieve is just as it should be after it has been given these names.
pub spec fn Sieve.has_seen(self, names: [List<u8>], exclusions: [Node]) -> Bool {
  every name: Text {
    @blocks(name) == (any_stands_for(exclusions, name) or has_in_any_case(names, name))
  }
}

pub spec fn shown_as(name: Str, is_short: Bool) -> Str {
  if is_short { shorten(name) } else { name }
}

pub spec fn Sieve.lets_pass(self, name: Str, is_short: Bool) -> Bool {
  not @blocks(name) and not @blocks(shown_as(name, is_short))
}

// Whether this is the earlier sieve after it has sifted the name.
pub spec fn Sieve.follows(self, earlier: Sieve, name: Str, is_short: Bool) -> Bool {
  key = shown_as(name, is_short).lower_ascii()
  every other: Text {
    @blocks(other)
      == (earlier.blocks(other)
        or (earlier.lets_pass(name, is_short) and other.lower_ascii() == key))
  }
}

// `name_count` is how many names it will be given, and only affects its speed.
pub fn Sieve.new(exclusions: [Node], name_count: Int) -> Sieve {
  claim every name: Text { result.blocks(name) == any_stands_for(exclusions, name) }

  to_list = listing.choose(exclusions, name_count)
  var spent = Set<Text>(), unlisted = List<Node>()
  for at, exclusion in exclusions {
    // An exclusion blocks the same names whichever way it's kept.
    invariant every name: Text {
      (spent.has(name.lower_ascii()) or any_stands_for(unlisted, name))
        == any_stands_for(exclusions[..at], name)
    }

    if to_list.has(at) { add_names(exclusion, edit spent) } else { unlisted.push(exclusion) }
  }

  Sieve { spent, unlisted: Tiers(unlisted) }
}

fn add_names(exclusion: Node, edit spent: Set<Text>) {
  claim every name: Text {
    spent.has(name.lower_ascii())
      == ((old spent).has(name.lower_ascii()) or stands_for(exclusion, name))
  }

  spec var made = List<List<u8>>()
  for listed in Odometer(exclusion) {
    invariant made + _rest.remaining() == names_of(exclusion)
    invariant every name: Text {
      spent.has(name.lower_ascii())
        == ((old spent).has(name.lower_ascii()) or has_in_any_case(made, name))
    }

    prove every name: Text {
      name.equals_no_case_ascii(listed) == (name.lower_ascii() == listed.lower_ascii())
    }

    spent.put(listed.lower_ascii())
    spec made += [listed.bytes]
  }

  prove every name: Text { stands_for(exclusion, name) == has_in_any_case(made, name) } by {
    expansion.matches_its_names(exclusion, name)
  }
}

// Returns what to print for the name, if anything. A short name has to get through as well as its
// full name, since it may be a repeat or be excluded itself.
pub fn Sieve.sift(edit self, take name: Text, is_short: Bool) -> Text? {
  claim @follows(old self, old name, is_short)
  claim (result is not none) == (old self).lets_pass(old name, is_short)
  claim if result is some(text) { text == shown_as(old name, is_short) }

  if is_short and @would_refuse(name) { return none }
  shown: Text = if is_short { shorten(name) } else { name }
  if @admit(shown) { shown } else { none }
}

fn Sieve.would_refuse(edit self, name: Str) -> Bool {
  claim result == @blocks(name)
  claim every other: Text { @blocks(other) == (old self).blocks(other) }

  proof expansion.case_is_ignored(@unlisted.patterns, name)
  key = name.lower_ascii()
  @spent.has(key) or @unlisted.matches(key)
}

// Returns true the first time that it's given a name, unless that name is excluded.
fn Sieve.admit(edit self, name: Str) -> Bool {
  claim result == not (old self).blocks(name)
  claim every other: Text {
    @blocks(other) == ((old self).blocks(other) or other.lower_ascii() == name.lower_ascii())
  }

  proof expansion.case_is_ignored(@unlisted.patterns, name)
  key = name.lower_ascii()
  if @unlisted.matches(key) { return false }
  @spent.put(key)
}

// Sifting one more name keeps the sieve right, and gives what should be printed for it.
pub proof fn one_more_name(
  earlier: Sieve,
  later: Sieve,
  names: [List<u8>],
  name: Str,
  exclusions: [Node],
  is_short: Bool,
) {
  spec seen = offered(names, exclusions, is_short)
  spec more = names + [name.bytes]

  require earlier.has_seen(seen, exclusions), later.follows(earlier, name, is_short)

  claim later.has_seen(offered(more, exclusions, is_short), exclusions)
  claim passed(more, exclusions, is_short)
    == passed(names, exclusions, is_short)
      + if earlier.lets_pass(name, is_short) { [shown_as(name, is_short).bytes] } else { [] }

  shown = shown_as(name, is_short)
  if is_short and any_stands_for(exclusions, name) {
    prove offered(more, exclusions, is_short) == seen
  } else {
    prove offered(more, exclusions, is_short) == seen + [shown.bytes]

    // A full name that's found among the short ones is its own short name, and so is a repeat.
    prove every full in names {
      if name.equals_no_case_ascii(short_of(full)) { short_of(name) == name.bytes }
    }

    prove if has_in_any_case(seen, name) { shown == name }
    prove earlier.lets_pass(name, is_short) == not earlier.blocks(shown)
    prove every other: Text {
      other.equals_no_case_ascii(shown) == (other.lower_ascii() == shown.lower_ascii())
    }

    prove every other: Text {
      any_stands_for(exclusions, other.lower_ascii()) == any_stands_for(exclusions, other)
    } by {
      expansion.case_is_ignored(exclusions, other)
    }
  }
}

// Sifting leaves just the names that a pattern matches and no exclusion does.
pub proof fn sifted_has(patterns: [Node], exclusions: [Node], name: [u8]) {
  claim has_in_any_case(sifted(all_names(patterns), exclusions), name)
    == (any_stands_for(patterns, name) and not any_stands_for(exclusions, name))

  only_exclusions_drop(all_names(patterns), exclusions, name)
  expansion.match_their_names(patterns, name)
}

pub proof fn shortened_has(names: [List<u8>], exclusions: [Node], name: [u8]) {
  claim has_in_any_case(passed(names, exclusions, true), name)
    == is_wanted_short(name, names, exclusions)

  only_exclusions_drop(offered(names, exclusions, true), exclusions, name)
}

// Sifting leaves no name that's excluded, and no machine twice.
pub proof fn sifted_is_clean(names: [List<u8>], exclusions: [Node]) {
  claim every name in sifted(names, exclusions) {
    names.has(name) and not any_stands_for(exclusions, name)
  }

  claim sifted(names, exclusions).all_distinct(name => name.lower_ascii())

  if names.last() is some(last) { sifted_is_clean(names[..names.size - 1], exclusions) }
}

proof fn only_exclusions_drop(names: [List<u8>], exclusions: [Node], name: [u8]) {
  claim has_in_any_case(sifted(names, exclusions), name)
    == (has_in_any_case(names, name) and not any_stands_for(exclusions, name))

  if names.last() is some(last) {
    only_exclusions_drop(names[..names.size - 1], exclusions, name)
    expansion.case_is_ignored(exclusions, name)
    expansion.case_is_ignored(exclusions, last)
    prove name.equals_no_case_ascii(last) == (name.lower_ascii() == last.lower_ascii())
  }
}
