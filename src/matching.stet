// Tests whether a pattern stands for a name, without expanding it. It follows all of the pattern's
// choices at once, so its time doesn't depend on how many names the pattern has.
import ./syntax { Node, digits }

// The case of letters is ignored.
pub fn matches(pattern: Node, name: Str) -> Bool { ends_of(pattern, name, [0]).has(name.size) }

// Returns each place in the name where the node can end, if it begins at one of `starts`.
fn ends_of(node: Node, name: Str, starts: [Int]) -> List<Int> {
  var ends = List<Int>()
  match node {
    :text(text) => for start in starts {
      end = start + text.size
      if end <= name.size and name.bytes[start..end].equals_no_case_ascii(text) { ends.push(end) }
    }
    :range(range) => for start in starts {
      for end in start + 1..=name.bytes.skip(start, digits) {
        if range.has(name[start..end]) { ends.push_unique(end) }
      }
    }
    :sequence(parts) => {
      ends.extend(starts)
      for part in parts {
        if ends.is_empty() { break }
        ends = ends_of(part, name, ends)
      }
    }
    :bracket(_, choices) => for choice in choices {
      for end in ends_of(choice, name, starts) { ends.push_unique(end) }
    }
  }

  ends
}
