// Defines which of the patterns' names a run prints, for claims to use. None of this is built, and
// sieve.stet is proved to agree with it.
part proofs/selection

import ./expansion { all_names, has_in_any_case }
import ./meaning { any_stands_for }
import ./shortening { short_of }
import ./syntax { Node }

// What's printed for these names, in order.
pub spec fn names_to_print(names: [List<u8>], exclusions: [Node], is_short: Bool) -> [List<u8>] {
  without_repeats_or_excluded(candidates(names, exclusions, is_short), exclusions)
}

// The names themselves, or with --short, the short names of those that aren't excluded.
pub spec fn candidates(names: [List<u8>], exclusions: [Node], is_short: Bool) -> [List<u8>] {
  claim result.size <= names.size

  if not is_short { return names }
  names.filter(name => not any_stands_for(exclusions, name)).map(name => short_of(name))
}

// Each name where it first comes up, unless it's excluded.
spec fn without_repeats_or_excluded(names: [List<u8>], exclusions: [Node]) -> [List<u8>] {
  claim result.size <= names.size

  name = names.last() else return []
  earlier = names[..names.size - 1]
  is_dropped = any_stands_for(exclusions, name) or has_in_any_case(earlier, name)
  without_repeats_or_excluded(earlier, exclusions) + if is_dropped { [] } else { [name] }
}

// Whether this is short for one of the names, and neither it nor that name is excluded.
pub spec fn is_wanted_short(short: [u8], names: [List<u8>], exclusions: [Node]) -> Bool {
  not any_stands_for(exclusions, short) and any full in names {
    short.equals_no_case_ascii(short_of(full)) and not any_stands_for(exclusions, full)
  }
}
