// Chooses the exclusions to list, that is, to expand into the sieve's set. The choice affects only
// time and memory.
//
// Listing an exclusion costs time and memory for each of its own names, and nothing after that.
// Leaving it to the matcher usually adds little, but if it differs from the others in its steps or
// in how it overlaps them, it adds lookups for every name of the run. That can't be told from the
// exclusion alone, so it's listed whenever that's cheaper than the matcher's slow case would be.
import ./sizes
import ./syntax { Node }

const most_bytes = 200_000_000  // README.md gives this figure.
const bytes_per_entry = 60      // What the set needs for a name, besides its text.

// Roughly how many of the matcher's lookups take as long as making a name and adding it to the set.
const lookups_per_entry = 16

data Candidate { at: Size, bytes: Int }

// Returns the positions of the exclusions that are worth listing in a run with this many names. If
// they don't all fit in memory, the smallest are taken.
pub fn choose(exclusions: [Node], name_count: Int) -> Set<Int> {
  var candidates = List<Candidate>()
  for at, exclusion in exclusions {
    if bytes_to_list(exclusion, name_count) is some(bytes) {
      candidates.push(Candidate { at, bytes })
    }
  }

  candidates.sort_by_int(candidate => candidate.bytes)
  var chosen = Set<Int>(), bytes_left = most_bytes
  for candidate in candidates {
    if candidate.bytes > bytes_left { break }
    bytes_left -= candidate.bytes
    chosen.add(candidate.at)
  }

  chosen
}

// Returns none if the exclusion isn't worth listing, or couldn't fit even by itself. Its first
// name is free, since that's no longer than the exclusion, so plain names always fit.
fn bytes_to_list(exclusion: Node, name_count: Int) -> Int? {
  entry_bytes = bytes_per_entry + most_name_bytes(exclusion)
  lookups_saved = i128(name_count) * slow_case_lookups(exclusion)
  most_names = 1 + Int(min(lookups_saved / lookups_per_entry, most_bytes / entry_bytes))
  size = try sizes.size_up_to(exclusion, most_names)
  (size - 1) * entry_bytes
}

// The lookups that the node adds for a name if the matcher can share none of them with other
// exclusions. That's one for each text and each range, however wide.
fn slow_case_lookups(node: Node) -> Int {
  match node {
    :text(_) | :range(_) => 1
    :sequence(parts) => parts.sum(part => slow_case_lookups(part))
    :bracket(_, choices) => choices.sum(choice => slow_case_lookups(choice))
  }
}

// At least the length of the node's longest name. A bracket counts too, since it takes time to
// spell.
fn most_name_bytes(node: Node) -> Int {
  match node {
    :text(text) => text.size
    :range(range) => range.most_digits()
    :sequence(parts) => parts.sum(part => most_name_bytes(part))
    :bracket(_, choices) => 1
      + (choices.map(choice => most_name_bytes(choice)).max() else panic("a bracket has a choice"))
  }
}
