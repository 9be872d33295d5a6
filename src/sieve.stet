// Decides which names are printed, by dropping repeats and excluded names. As in DNS, names that
// differ only in case are the same machine.
//
// An exclusion can have too many names to expand, and there can be too many exclusions to try one
// by one. So each is kept in one of two ways, which give the same answers:
//
//     sieve                looks a name up in a set, and asks the tiers about it
//       listing            chooses the exclusions that are expanded into that set
//       tiers              shares the others out among a few matchers, and tries the smallest first
//         matcher          follows a name through all of its exclusions at once, state by state
//           routes         lays those exclusions out as steps; a state is a set of places in them
//           junction       says where the next part of a name leads from one state
//             range_index  finds the ranges at a junction that have a number
//
// The tiers and the matcher are proved to agree with `any_stands_for` in meaning.stet, and the
// sieve with `names_to_print` in selection.stet.
part proofs/sieve

import ./expansion { has_in_any_case, names_of }
import ./listing
import ./meaning { any_stands_for, stands_for }
import ./odometer { Odometer }
import ./selection { candidates, names_to_print }
import ./shortening { short_of, shorten }
import ./syntax { Node }
import ./tiers { Tiers }

pub type Sieve {
  pub readonly is_short: Bool,
  pub readonly exclusions: ProofOnly<List<Node>>,
  pub readonly given: ProofOnly<List<List<u8>>> = proof_only([]),  // The names sifted so far.

  // The names that have been let through, and those of the listed exclusions, in lower case.
  blocked: Set<Text>,
  unlisted: Tiers,  // The other exclusions.
}
  claim every name: Text {
    @blocks(name) == is_used_up(name, @given, @exclusions, @is_short)
  }

// What it has let through so far.
pub spec fn Sieve.output(self) -> [List<u8>] { names_to_print(@given, @exclusions, @is_short) }

// `name_count` is how many names it will be given, and only affects its speed.
pub fn Sieve.new(exclusions: [Node], is_short: Bool, name_count: Int) -> Sieve {
  claim identical(result.exclusions, exclusions) and result.is_short == is_short
  claim result.given == []

  to_list = listing.choose(exclusions, name_count)
  var blocked = Set<Text>(), unlisted = List<Node>()
  for at, exclusion in exclusions {
    // An exclusion blocks the same names whichever way it's kept.
    invariant every name: Text {
      (blocked.has(name.lower_ascii()) or any_stands_for(unlisted, name))
        == any_stands_for(exclusions[..at], name)
    }

    if to_list.has(at) { add_names(exclusion, edit blocked) } else { unlisted.push(exclusion) }
  }

  Sieve { is_short, exclusions: proof_only(exclusions), blocked, unlisted: Tiers(unlisted) }
}

fn add_names(exclusion: Node, edit blocked: Set<Text>) {
  claim every name: Text {
    blocked.has(name.lower_ascii())
      == ((old blocked).has(name.lower_ascii()) or stands_for(exclusion, name))
  }

  spec var made = List<List<u8>>()
  for listed in Odometer(exclusion) {
    invariant made + _rest.remaining() == names_of(exclusion)
    invariant every name: Text {
      blocked.has(name.lower_ascii())
        == ((old blocked).has(name.lower_ascii()) or has_in_any_case(made, name))
    }

    prove every name: Text {
      name.equals_no_case_ascii(listed) == (name.lower_ascii() == listed.lower_ascii())
    }

    blocked.put(listed.lower_ascii())
    spec made += [listed.bytes]
  }

  prove every name: Text { stands_for(exclusion, name) == has_in_any_case(made, name) } by {
    expansion.matches_its_names(exclusion, name)
  }
}

// Returns what to print for the name, if anything.
pub fn Sieve.sift(edit self, take name: Text) -> Text? {
  claim identical(@exclusions, old @exclusions) and @is_short == old @is_short
  claim @given == old @given + [(old name).bytes]
  claim @output() == (old self).output() + if result is some(shown) { [shown.bytes] } else { [] }

  spec full = name
  proof one_more_name(@given, full, @exclusions, @is_short)
  proof expansion.case_is_ignored(@unlisted.patterns, full)
  proof expansion.case_is_ignored(@unlisted.patterns, short_of(full))
  @given = proof_only(@given + [full.bytes])

  // With --short, an excluded full name is dropped before it's cut. `blocked` also has the short
  // names that were let through, but it's safe to drop a name that's one of those: it's its own
  // short name, and so a repeat.
  if @is_short {
    full_key = name.lower_ascii()
    if @blocked.has(full_key) or @unlisted.matches(full_key) { return none }
  }

  // Here the set comes last, so that a single lookup both tests the name and remembers it. Asking
  // the set first as well makes a run with a wide exclusion about a tenth slower.
  shown: Text = if @is_short { shorten(name) } else { name }
  key = shown.lower_ascii()
  if not @unlisted.matches(key) and @blocked.put(key) { shown } else { none }
}
