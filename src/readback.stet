// Reads folded lines as the command would if it were given them, to check that they stand for the
// right names. The claims about folding rest on this check, and not on how the lines were made.
import ./expansion { names_of }
import ./folding
import ./odometer { Odometer }
import ./syntax
import ./words { words_in }

// Whether the command takes the line for one pattern with no mistake, and not for an exclusion or
// an option.
pub spec fn is_one_pattern(line: [u8]) -> Bool {
  words_in(line) == [line]
    and not line.starts_with("!")
    and not line.starts_with("-")
    and is_utf8(line)
    and line.size <= Size.max_items()
    and syntax.parse(line) returns _
}

// The names that the line stands for, with any repeats.
pub spec fn names_in(line: [u8]) -> [List<u8>] {
  if is_utf8(line) and line.size <= Size.max_items() and syntax.parse(line) returns pattern {
    names_of(pattern)
  } else {
    []
  }
}

pub spec fn names_in_all(lines: [List<u8>]) -> [List<u8>] { lines.flat_map(line => names_in(line)) }

// Folds the names, and panics unless the lines read back as just those names.
pub fn checked_fold(names: [Text], has_steps: Bool) -> List<Text> {
  claim is_permutation(names_in_all(result), names)
  claim every line in result {
    is_one_pattern(line) and every name in names_in(line) { names.has(name) }
  }

  lines = folding.fold(names, has_steps)
  if not is_faithful(lines, names) { panic("the folded lines don't stand for the names") }
  lines
}

// Whether the lines stand for each of the names once, exactly as it's spelled, and for no other.
fn is_faithful(lines: [Text], names: [Text]) -> Bool {
  claim if result {
    every line in lines { is_one_pattern(line) }
  }

  claim if result { is_permutation(names_in_all(lines), names) }

  var missing = Set.of(names)
  if missing.size < names.size { return false }
  spec var made = List<List<u8>>()
  for at, line in lines {
    invariant made == names_in_all(lines[..at])
    invariant are_crossed_off(made, missing, names)

    [word] = words.outside_comments(line) else return false
    if word.text != line or line.starts_with("!") or line.starts_with("-") { return false }
    pattern = syntax.parse(line) catch _ { return false }

    // The size needs no check, since the loop stops at the first name that isn't missing. A range
    // that's too large for the odometer can't be faithful either, and panics.
    for name in Odometer(pattern) {
      invariant made + _rest.remaining() == names_in_all(lines[..at + 1])
      invariant are_crossed_off(made, missing, names)

      if not missing.swap_remove(name) { return false }
      spec made += [name.bytes]
    }
  }

  missing.is_empty()
}

// Whether the names that were made and those that are missing are all of the names between them.
spec fn are_crossed_off(made: [List<u8>], missing: Set<Text>, names: [List<u8>]) -> Bool {
  every name: Text {
    made.count_of(name.bytes) + Int(missing.has(name)) == names.count_of(name.bytes)
  } and every name in made { names.has(name) }
}
