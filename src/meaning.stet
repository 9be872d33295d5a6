// Defines which names a pattern stands for, for claims to use. None of this is built, and the code
// that matches names is proved to agree with it.
import ./syntax { Node }

// What a pattern means: whether the name is one of those that it stands for, ignoring case.
pub spec fn stands_for(pattern: Node, name: [u8]) -> Bool { spans(pattern, name, 0, name.size) }

// Whether one of the patterns stands for the name. Said of exclusions, it means that the name is
// excluded.
pub spec fn any_stands_for(patterns: [Node], name: [u8]) -> Bool {
  any pattern in patterns { stands_for(pattern, name) }
}

// Whether the node stands for name[from..to].
pub spec fn spans(node: Node, name: [u8], from: Int, to: Int) -> Bool {
  claim if result { 0 <= from <= to <= name.size }

  0 <= from <= to <= name.size and match node {
    :text(text) => name[from..to].equals_no_case_ascii(text.bytes)
    :range(range) => range.includes(name[from..to])
    :sequence(parts) => parts_span(parts, parts.size, name, from, to)
    :bracket(_, choices) => any at in 0..choices.size { spans(choices[at], name, from, to) }
  }
}

// Whether name[from..to] can be cut into one piece for each of the first `count` parts.
pub spec fn parts_span(parts: [Node], count: Int, name: [u8], from: Int, to: Int) -> Bool {
  claim if result { from <= to }

  if not 0 < count <= parts.size { return from == to }
  any cut in from..=to {
    parts_span(parts, count - 1, name, from, cut) and spans(parts[count - 1], name, cut, to)
  }
}
