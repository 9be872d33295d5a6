// Proves that the sieve lets through just the names to print.
part of sieve

// Sifting one more name keeps the sieve right, and gives what should be printed for it.
pub proof fn one_more_name(
  earlier: Sieve,
  later: Sieve,
  names: [List<u8>],
  name: Str,
  exclusions: [Node],
  is_short: Bool,
) {
  spec seen = candidates(names, exclusions, is_short)
  spec more = names + [name.bytes]

  require earlier.has_seen(seen, exclusions), later.follows(earlier, name, is_short)

  claim later.has_seen(candidates(more, exclusions, is_short), exclusions)
  claim names_to_print(more, exclusions, is_short)
    == names_to_print(names, exclusions, is_short)
      + if earlier.lets_pass(name, is_short) { [shown_as(name, is_short).bytes] } else { [] }

  shown = shown_as(name, is_short)
  if is_short and any_stands_for(exclusions, name) {
    prove candidates(more, exclusions, is_short) == seen
  } else {
    prove candidates(more, exclusions, is_short) == seen + [shown.bytes]

    // A full name that's found among the short ones is its own short name, and so is a repeat.
    prove every full in names {
      if name.equals_no_case_ascii(short_of(full)) { short_of(name) == name.bytes }
    }

    prove if has_in_any_case(seen, name) { shown == name }
    prove earlier.lets_pass(name, is_short) == not earlier.blocks(shown)
    prove every other: Text {
      other.equals_no_case_ascii(shown) == (other.lower_ascii() == shown.lower_ascii())
    }

    prove every other: Text {
      any_stands_for(exclusions, other.lower_ascii()) == any_stands_for(exclusions, other)
    } by {
      expansion.case_is_ignored(exclusions, other)
    }
  }
}
