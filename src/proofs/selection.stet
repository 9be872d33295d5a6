// Proves that the names to print are the ones that the user wanted, each once.
part of selection

// Without --short, they're just the names that a pattern stands for and no exclusion does.
pub proof fn has_wanted_names(patterns: [Node], exclusions: [Node], name: [u8]) {
  claim has_in_any_case(names_to_print(all_names(patterns), exclusions, false), name)
    == (any_stands_for(patterns, name) and not any_stands_for(exclusions, name))

  only_exclusions_drop(all_names(patterns), exclusions, name)
  expansion.match_their_names(patterns, name)
}

pub proof fn has_wanted_short_names(names: [List<u8>], exclusions: [Node], name: [u8]) {
  claim has_in_any_case(names_to_print(names, exclusions, true), name)
    == is_wanted_short(name, names, exclusions)

  only_exclusions_drop(candidates(names, exclusions, true), exclusions, name)
}

// Each is a candidate that isn't excluded, and no machine is there twice.
pub proof fn has_no_unwanted_name(names: [List<u8>], exclusions: [Node], is_short: Bool) {
  claim every name in names_to_print(names, exclusions, is_short) {
    candidates(names, exclusions, is_short).has(name) and not any_stands_for(exclusions, name)
  }

  claim names_to_print(names, exclusions, is_short).all_distinct(name => name.lower_ascii())

  all_unwanted_drop(candidates(names, exclusions, is_short), exclusions)
}

// Later names don't change what's printed for the earlier ones.
pub proof fn starts_alike(
  first: [List<u8>],
  later: [List<u8>],
  exclusions: [Node],
  is_short: Bool,
) {
  claim names_to_print(first, exclusions, is_short)
    .is_prefix_of(names_to_print(first + later, exclusions, is_short))

  if later.last() is some(last) {
    fewer = later[..later.size - 1]
    starts_alike(first, fewer, exclusions, is_short)
  }
}

proof fn all_unwanted_drop(names: [List<u8>], exclusions: [Node]) {
  spec kept = without_repeats_or_excluded(names, exclusions)
  claim every name in kept { names.has(name) and not any_stands_for(exclusions, name) }
  claim kept.all_distinct(name => name.lower_ascii())

  if names.last() is some(last) { all_unwanted_drop(names[..names.size - 1], exclusions) }
}

proof fn only_exclusions_drop(names: [List<u8>], exclusions: [Node], name: [u8]) {
  claim has_in_any_case(without_repeats_or_excluded(names, exclusions), name)
    == (has_in_any_case(names, name) and not any_stands_for(exclusions, name))

  if names.last() is some(last) {
    only_exclusions_drop(names[..names.size - 1], exclusions, name)
    expansion.case_is_ignored(exclusions, name)
    prove name.equals_no_case_ascii(last) == (name.lower_ascii() == last.lower_ascii())
  }
}
