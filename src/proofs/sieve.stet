// Proves that the sieve lets through just the names to print.
part of sieve

spec fn Sieve.blocks(self, name: Str) -> Bool {
  @blocked.has(name.lower_ascii()) or any_stands_for(@unlisted.patterns, name)
}

// Whether the name mustn't be printed after these ones have been sifted.
spec fn is_used_up(name: [u8], given: [List<u8>], exclusions: [Node], is_short: Bool) -> Bool {
  any_stands_for(exclusions, name) or has_in_any_case(candidates(given, exclusions, is_short), name)
}

// A name is printed, and uses up what's shown of it, unless it or that was used up already.
proof fn one_more_name(given: [List<u8>], name: [u8], exclusions: [Node], is_short: Bool) {
  spec more = given + [name]
  spec shown = if is_short { short_of(name) } else { name }
  spec is_printed = not is_used_up(name, given, exclusions, is_short)
    and not is_used_up(shown, given, exclusions, is_short)
  claim names_to_print(more, exclusions, is_short)
    == names_to_print(given, exclusions, is_short) + if is_printed { [shown] } else { [] }
  claim every other: Text {
    is_used_up(other, more, exclusions, is_short)
      == (is_used_up(other, given, exclusions, is_short)
        or (is_printed and other.lower_ascii() == shown.lower_ascii()))
  }

  seen = candidates(given, exclusions, is_short)

  // With --short, an excluded name adds no candidate, and so changes nothing.
  if not (is_short and any_stands_for(exclusions, name)) {
    prove candidates(more, exclusions, is_short) == seen + [shown]

    // A full name that's found among the short ones is its own short name.
    prove every full in given {
      if name.equals_no_case_ascii(short_of(full)) { short_of(name) == name }
    }

    prove if has_in_any_case(seen, name) { shown == name }
    prove is_printed == not is_used_up(shown, given, exclusions, is_short)
    prove every other: Text {
      other.equals_no_case_ascii(shown) == (other.lower_ascii() == shown.lower_ascii())
    }

    expansion.case_is_ignored(exclusions, shown)
  }
}
