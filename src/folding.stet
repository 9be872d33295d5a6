// Folds names into patterns. A number is a whole run of digits, and names that differ only in their
// numbers are a family.
import ./folded_numbers
import ./syntax { digits }

// Returns the folded lines. The names have to be different.
pub fn fold(names: [Text], has_steps: Bool) -> List<Text> {
  var families = Map<List<u8>, List<Str>>()
  for name in names { families.get_or_insert(family_of(name), []).push(name) }

  var lines = List<Text>()
  for _, edit family in families {
    family.sort_by(name => sort_key(name))
    lines.append(lines_of(family, has_steps))
  }

  lines
}

// The name with a 0 in place of each number.
fn family_of(name: Str) -> List<u8> {
  var family = List<u8>()
  family.reserve(name.size)
  for byte in name.bytes {
    if not byte.is_digit() { family.push(byte) } else if family.last() != '0' { family.push('0') }
  }

  family
}

// Puts a family's names in order by their numbers from the left. Each number gets a colon in front
// for each of its digits. A colon sorts after any digit, so a number with fewer digits comes first.
fn sort_key(name: Str) -> List<u8> {
  var key = List<u8>(), at = 0
  key.reserve(2 * name.size)
  while at < name.size {
    number = number_at(name, at)
    key.grow_by(number.size, ':')
    key.extend(number)
    at += number.size + 1
  }

  key
}

// Where the first number starts in which two names of a family differ.
fn first_difference(a: Str, b: Str) -> Size { a.bytes.common_prefix(b).trim_end_chars(digits).size }

fn number_at(name: Str, start: Size) -> Str { name[start..name.bytes.skip(start, digits)] }

// Folds a run of a family's names, which are in order. Names that differ in one place can't be
// merged in any later one, so the later places are folded for each of its numbers separately. A
// place where all of the names agree has nothing to merge, and is passed over.
fn lines_of(names: [Str], has_steps: Bool) -> List<Text> {
  if names is [only] { return [only] }
  start = first_difference(names[0], names[names.size - 1])
  runs = names.chunks_by(name => number_at(name, start))
  merged(runs.flat_map(run => lines_of(run, has_steps)), start, has_steps)
}

// Merges the lines that are alike except in the number at `start`, and keeps them in order. They
// all have the same text before it. The same numbers always make the same bracket, so the places
// after it can be compared as text.
fn merged(take lines: List<Text>, start: Size, has_steps: Bool) -> List<Text> {
  var numbers_by_rest = Map<Str, List<Str>>()
  for line in lines {
    number = number_at(line, start)
    numbers_by_rest.get_or_insert(line[start + number.size..], []).push(number)
  }

  // Often nothing merges, and then it's quicker not to write the lines again.
  if numbers_by_rest.size == lines.size { return lines }
  numbers_by_rest.map((rest, numbers) => {
    "{lines[0][..start]}{folded_numbers.write(numbers, has_steps)}{rest}"
  })
}
