// Chooses the exclusions to expand into a set. A name is looked up in that set once, however the
// exclusions that went into it were written, while matching the others can at worst mean trying
// each of them. The choice affects only time and memory.
import ./sizes
import ./syntax { Node }

const most_bytes = 200_000_000
const bytes_per_entry = 60  // What the set needs for a name, besides its text.

// How many pieces can be matched in the time that it takes to list a name.
const matches_per_entry = 16

data Candidate { at: Size, bytes: Int }

// Returns the positions of the exclusions that are quicker to expand than to match against this
// many names. If they don't all fit in memory, the smallest are taken.
pub fn choose(exclusions: [Node], name_count: Int) -> Set<Int> {
  var candidates = List<Candidate>()
  for at, exclusion in exclusions {
    if bytes_to_list(exclusion, name_count) is some(bytes) {
      candidates.push(Candidate { at, bytes })
    }
  }

  candidates.sort_by_int(candidate => candidate.bytes)
  var chosen = Set<Int>(), bytes_left = most_bytes
  for candidate in candidates {
    if candidate.bytes > bytes_left { break }
    bytes_left -= candidate.bytes
    chosen.add(candidate.at)
  }

  chosen
}

// Returns none if the exclusion isn't worth expanding, or couldn't fit even by itself. Its first
// name is free, since that's no longer than the exclusion, so plain names always fit.
fn bytes_to_list(exclusion: Node, name_count: Int) -> Int? {
  entry_bytes = bytes_per_entry + longest_name(exclusion)
  break_even = i128(name_count) * piece_count(exclusion) / matches_per_entry
  most_names = 1 + Int(min(break_even, most_bytes / entry_bytes))
  size = try sizes.size_up_to(exclusion, most_names)
  (size - 1) * entry_bytes
}

// How many texts and ranges a name may be compared with.
fn piece_count(node: Node) -> Int {
  match node {
    :text(_) | :range(_) => 1
    :sequence(parts) => parts.sum(part => piece_count(part))
    :bracket(_, choices) => choices.sum(choice => piece_count(choice))
  }
}

// At least the length of the node's longest name. A bracket counts too, since it takes time to
// spell.
fn longest_name(node: Node) -> Int {
  match node {
    :text(text) => text.size
    :range(range) => range.most_digits()
    :sequence(parts) => parts.sum(part => longest_name(part))
    :bracket(_, choices) =>
      1 + (choices.map(choice => longest_name(choice)).max() else panic("a bracket has a choice"))
  }
}
