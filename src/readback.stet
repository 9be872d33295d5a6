// Reads folded lines as the command would if it were given them, to check that they stand for the
// right names. The claims about folding rest on this check, and not on how the lines were made.
import ./expansion { names_of }
import ./odometer { Odometer }
import ./syntax
import ./words { words_in }

// Whether the command takes the line for one pattern with no mistake, and not for an exclusion or
// an option.
pub spec fn is_one_pattern(line: [u8]) -> Bool {
  words_in(line) == [line]
    and not line.starts_with("!")
    and not line.starts_with("-")
    and is_utf8(line)
    and line.size <= Size.max_items()
    and syntax.parse(line) returns _
}

// The names that the line stands for, with any repeats.
pub spec fn names_in(line: [u8]) -> [List<u8>] {
  if is_utf8(line) and line.size <= Size.max_items() and syntax.parse(line) returns pattern {
    names_of(pattern)
  } else {
    []
  }
}

pub spec fn names_in_all(lines: [List<u8>]) -> [List<u8>] { lines.flat_map(line => names_in(line)) }

// Whether the lines stand for each of the names once, exactly as it's spelled, and for no other.
pub fn is_faithful(lines: [Text], names: [Text]) -> Bool {
  claim if result {
    every line in lines { is_one_pattern(line) }
  }

  claim if result { is_permutation(names_in_all(lines), names) }

  var missing = Set.of(names)
  if missing.size < names.size { return false }
  for line in lines {
    [word] = words.outside_comments(line) else return false
    if word.text != line or line.starts_with("!") or line.starts_with("-") { return false }
    pattern = syntax.parse(line) catch _ { return false }
    for name in Odometer(pattern) {
      if not missing.swap_remove(name) { return false }
    }
  }

  missing.is_empty()
}
