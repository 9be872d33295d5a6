// Tests whether a pattern stands for a name, without expanding it. It follows all of the pattern's
// choices at once, so its time doesn't depend on how many names the pattern has.
import ./ranges { Range }
import ./syntax { Node, digits }

// What a pattern means: whether the name is one of those that it stands for, ignoring case.
pub spec fn stands_for(pattern: Node, name: [u8]) -> Bool { spans(pattern, name, 0, name.size) }

// Whether the node stands for name[from..to].
pub spec fn spans(node: Node, name: [u8], from: Int, to: Int) -> Bool {
  claim if result { 0 <= from <= to <= name.size }

  0 <= from <= to <= name.size and match node {
    :text(text) => name[from..to].equals_no_case_ascii(text.bytes)
    :range(range) => range.includes(name[from..to])
    :sequence(parts) => parts_span(parts, parts.size, name, from, to)
    :bracket(_, choices) => any at in 0..choices.size { spans(choices[at], name, from, to) }
  }
}

// Whether name[from..to] can be cut into one piece for each of the first `count` parts.
pub spec fn parts_span(parts: [Node], count: Int, name: [u8], from: Int, to: Int) -> Bool {
  claim if result { from <= to }

  if not 0 < count <= parts.size { return from == to }
  any cut in from..=to {
    parts_span(parts, count - 1, name, from, cut) and spans(parts[count - 1], name, cut, to)
  }
}

pub fn matches(pattern: Node, name: Str) -> Bool {
  claim result == stands_for(pattern, name.bytes)

  ends_of(pattern, name, [0]).has(name.size)
}

// Returns each place in the name where the node can end, if it begins at one of `starts`.
fn ends_of(node: Node, name: Str, starts: [Int]) -> List<Int> {
  proved require every start in starts { 0 <= start <= name.size }
  claim every end in result { 0 <= end <= name.size }
  claim every end in 0..=name.size {
    result.has(end) == any start in starts { spans(node, name.bytes, start, end) }
  }

  var ends = List<Int>()
  match node {
    :text(text) => for start in starts {
      stop = start + text.size
      if stop <= name.size and name.bytes[start..stop].equals_no_case_ascii(text) {
        ends.push(stop)
      }
    }
    :range(range) => for start in starts { add_number_ends(range, name, start, edit ends) }
    :sequence(parts) => ends = sequence_ends(parts, name, starts)
    :bracket(_, choices) => for choice in choices {
      add_missing(edit ends, ends_of(choice, name, starts))
    }
  }

  ends
}

spec fn has_number(range: Range, name: [u8], from: Int, to: Int) -> Bool {
  0 <= from <= to <= name.size and range.includes(name[from..to])
}

fn add_number_ends(range: Range, name: Str, start: Int, edit ends: List<Int>) {
  proved require 0 <= start <= name.size
  claim every end: Int {
    ends.has(end) == ((old ends).has(end) or has_number(range, name.bytes, start, end))
  }

  last = name.bytes.skip(start, digits)

  for stop in start + 1..last + 1 {
    invariant every end: Int {
      ends.has(end)
        == ((old ends).has(end) or (end < stop and has_number(range, name.bytes, start, end)))
    }

    if range.has(name[start..stop]) { ends.push_unique(stop) }
  }
}

fn sequence_ends(parts: [Node], name: Str, starts: [Int]) -> List<Int> {
  proved require every start in starts { 0 <= start <= name.size }
  claim every end in result { 0 <= end <= name.size }
  claim every end in 0..=name.size {
    result.has(end) == any start in starts { parts_span(parts, parts.size, name.bytes, start, end) }
  }

  var ends = copy starts
  for at, part in parts {
    invariant every end in 0..=name.size {
      ends.has(end) == any start in starts { parts_span(parts, at, name.bytes, start, end) }
    }

    if ends.is_empty() {
      prove every start in starts {
        every end in 0..=name.size { not parts_span(parts, parts.size, name.bytes, start, end) }
      } by {
        dead_end(parts, at, parts.size, name.bytes, start, end)
      }

      break
    }

    ends = ends_of(part, name, ends)
  }

  ends
}

fn add_missing(edit ends: List<Int>, more: [Int]) {
  claim every end: Int { ends.has(end) == ((old ends).has(end) or more.has(end)) }

  for end in more { ends.push_unique(end) }
}

// If the first `few` parts can't match, then nor can more of them.
proof fn dead_end(parts: [Node], few: Int, count: Int, name: [u8], from: Int, to: Int) {
  require 0 <= few <= count <= parts.size
  require every cut in from..=to { not parts_span(parts, few, name, from, cut) }
  decreases count
  claim not parts_span(parts, count, name, from, to)

  if few < count {
    prove every cut in from..=to { not parts_span(parts, count - 1, name, from, cut) } by {
      dead_end(parts, few, count - 1, name, from, cut)
    }
  }
}
