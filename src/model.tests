// A slow and obvious version of the command, which rewrites the text of valid patterns. It calls
// nothing of the real code.

pub fn open_brackets(text: Str) -> List<Int> {
  var open = List<Int>()
  for at, byte in text.bytes {
    if byte == '[' { open.push(at) }
    if byte == ']' { _ = open.pop() }
  }

  open
}

pub fn closed(text: Str) -> Text { text + "]".repeat(open_brackets(text).size) }

// Replaces the first bracket with each of its choices in turn.
pub fn expanded(pattern: Str) -> List<Text> {
  open = pattern.find('[') else return [pattern]
  var choices = List<Text>(), start = open + 1, depth = 1
  while depth > 0 {
    var end = start
    while depth > 1 or pattern[end] is not ',' | ']' {
      if pattern[end] == '[' { depth += 1 }
      if pattern[end] == ']' { depth -= 1 }
      end += 1
    }

    choices.append(spelled_out(pattern[start..end]))
    if pattern[end] == ']' { depth = 0 }
    start = end + 1
  }

  choices.flat_map(choice => expanded("{pattern[..open]}{choice}{pattern[start..]}"))
}

fn spelled_out(choice: Str) -> List<Text> {
  if choice.has('[') { return [choice] }
  (first, some(rest)) = choice.cut('-') else return [choice]
  if first.to_u64() is none { return [choice] }
  (last, step) = rest.cut('/')
  var numbers = List<Text>(), number = whole(first)
  while number <= whole(last) {
    numbers.push(number.zero_pad(first.size))
    number += whole(step else "1")
  }

  numbers
}

fn whole(digits: Str) -> Int { digits.to_int() else panic("the pattern is valid") }

pub fn output(patterns: [Text], exclusions: [Text], is_short: Bool = false) -> Text {
  excluded = exclusions.flat_map(exclusion => expanded(exclusion.lower_ascii()))
  var names = List<Text>()
  for full in patterns.flat_map(pattern => expanded(pattern)) {
    if excluded.has(full.lower_ascii()) { continue }
    name = if is_short { short(full) } else { full }
    is_repeat = names.any(earlier => earlier.lower_ascii() == name.lower_ascii())
    if not is_repeat and not excluded.has(name.lower_ascii()) { names.push(name) }
  }

  names.map(name => "{name}\n").join("")
}

// Drops the last character for as long as there's a dot.
pub fn short(name: Str) -> Text {
  if name[0] == '.' or name.replace(".", "").bytes.all(byte => byte.is_digit()) { return name }
  var left = "{name}"
  while left.has('.') { _ = left.pop() }
  left
}

// Returns the line, the column and the kind of thing that takes the count over the limit, if any
// does. It expands longer and longer beginnings of the patterns, until one has too many names.
pub fn blame(patterns: [Text], limit: Int) -> (Int, Int, Str)? {
  var earlier = 0
  for index, pattern in patterns {
    for cut in 0..pattern.size {
      if cut > 0 and pattern[cut] is not ',' | ']' and pattern[cut - 1] != ',' { continue }
      if earlier + expanded(closed(pattern[..cut])).size <= limit { continue }
      open = open_brackets(pattern[..cut]).last() else return (index + 1, 1, "pattern")
      return (index + 1, open + 1, "bracket")
    }

    earlier += expanded(pattern).size
  }

  none
}

// Returns the bracket that opens at this offset.
pub fn bracket_at(pattern: Str, start: Int) -> Text {
  var end = start + 1
  while not open_brackets(pattern[start..end]).is_empty() { end += 1 }
  pattern[start..end]
}

// Judges a text that has only the characters a1-[],
pub fn is_valid(text: Str) -> Bool {
  is_well_formed(text) and not expanded(text).any(name => name.starts_with("-"))
}

// Replaces the text's first innermost bracket with ? if that can be empty, or else with +.
fn is_well_formed(text: Str) -> Bool {
  close =
    text.find(']') else return not text.has('[') and not text.has(',') and not can_be_empty(text)
  open = text[..close].find_last('[') else return false
  choices = text[open + 1..close].split(',').list()
  if open + 1 == close or not choices.all(choice => is_valid_choice(choice)) { return false }
  mark = if choices.any(choice => can_be_empty(choice)) { "?" } else { "+" }
  is_well_formed("{text[..open]}{mark}{text[close + 1..]}")
}

fn can_be_empty(text: Str) -> Bool { text.bytes.all(byte => byte == '?') }

pub fn is_valid_choice(choice: Str) -> Bool {
  (first, some(last)) = choice.cut('-') else return true
  if first.to_u64() is some(from) {
    last.to_u64() is some(to) and from <= to
  } else {
    is_letter_range =
      choice.size == 3 and first.size == 1 and choice.bytes.count(c => c.is_letter()) == 2
    has_bracket = choice.has('?') or choice.has('+')
    not is_letter_range and (has_bracket or not has_whole_names(choice))
  }
}

// Tries every dash, to see if the choice is like web2-web4.
fn has_whole_names(choice: Str) -> Bool {
  for at, byte in choice.bytes {
    if byte == '-' and stem(choice[..at]) is some(left) and stem(choice[at + 1..]) == left {
      return true
    }
  }

  false
}

// Returns the name in lower case without its final digits, or none if it doesn't end in one.
fn stem(name: Str) -> Text? {
  var end = name.size
  while end > 0 and name[end - 1].is_digit() { end -= 1 }
  if end < name.size { name[..end].lower_ascii() } else { none }
}
