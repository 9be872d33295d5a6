// Proves that sharing out the room, as `running_count` does, finds the first beginning that's over.
part of sizes

proof fn joined_first_over(first: [Beginning], second: [Beginning], room: Int) {
  about first_over(first + second, room)
  claim first_over(first + second, room)
    == if first_over(first, room) is none {
      first_over(second, room)
    } else {
      first_over(first, room)
    }
}

proof fn added_first_over(cuts: [Beginning], earlier: Int, room: Int) {
  claim first_over(added(cuts, earlier), room) == first_over(cuts, room - earlier)
}

proof fn multiplied_first_over(cuts: [Beginning], earlier: Int, room: Int) {
  require earlier >= 1, room >= 0
  claim first_over(multiplied(cuts, earlier), room) == first_over(cuts, room / earlier)
}

proof fn over_in_part(parts: [Node], at: Int, open: Span?, room: Int) {
  require 0 <= at < parts.size,
    room >= 0,
    first_over(part_beginnings(parts, at, open), room) is none

  spec share = room / exact_product(parts, at)
  spec found = first_over(beginnings(parts[at], open), share)
  claim first_over(part_beginnings(parts, at + 1, open), room) == found
  claim (exact_size(parts[at]) > share) == (exact_product(parts, at + 1) > room)
  claim exact_product(parts, at + 1) <= exact_product(parts, parts.size)
  claim found is none or first_over(part_beginnings(parts, parts.size, open), room) == found

  multiplied_first_over(beginnings(parts[at], open), exact_product(parts, at), room)
  later_parts(parts, at + 1, parts.size, open, room)
}

proof fn later_parts(parts: [Node], few: Int, count: Int, open: Span?, room: Int) {
  require 0 <= few <= count <= parts.size

  spec found = first_over(part_beginnings(parts, few, open), room)
  claim found is none or first_over(part_beginnings(parts, count, open), room) == found
  claim exact_product(parts, few) <= exact_product(parts, count)

  if few < count { later_parts(parts, few, count - 1, open, room) }
}

proof fn over_in_choice(choices: [Node], at: Int, bracket: Span, room: Int) {
  require 0 <= at < choices.size, first_over(choice_beginnings(choices, at, bracket), room) is none

  spec found = first_over(beginnings(choices[at], bracket), room - exact_total(choices[..at]))
  claim first_over(choice_beginnings(choices, at + 1, bracket), room) == found
  claim found is none
    or first_over(choice_beginnings(choices, choices.size, bracket), room) == found

  added_first_over(beginnings(choices[at], bracket), exact_total(choices[..at]), room)
  later_choices(choices, at + 1, choices.size, bracket, room)
}

proof fn later_choices(choices: [Node], few: Int, count: Int, bracket: Span, room: Int) {
  require 0 <= few <= count <= choices.size

  spec found = first_over(choice_beginnings(choices, few, bracket), room)
  claim found is none or first_over(choice_beginnings(choices, count, bracket), room) == found

  if few < count { later_choices(choices, few, count - 1, bracket, room) }
}

// In a parsed pattern, what's blamed is a bracket of the text.
pub proof fn blame_is_in_pattern(root: Node, text: [u8], bracket: Span?) {
  require syntax.is_whole_pattern(root, text)
  claim if bracket is some(span) and grows_at(root, span) { syntax.is_bracketed(text, span) }
  claim not has_bare_range(root)

  blame_is_written(root, text, bracket else Span { start: 0, end: 0 })
}

proof fn blame_is_written(node: Node, text: [u8], place: Span) {
  require syntax.is_written_in(node, text)
  claim if grows_at(node, place) { syntax.is_bracketed(text, place) }
  claim node is :range(_) or not has_bare_range(node)

  syntax.children_are_written(node, text)
  if node is :sequence(parts) {
    prove every part in parts {
      not has_bare_range(part) and (not grows_at(part, place) or syntax.is_bracketed(text, place))
    } by {
      blame_is_written(part, text, place)
    }
  }

  if node is :bracket(_, choices) {
    prove every choice in choices {
      not grows_at(choice, place) or syntax.is_bracketed(text, place)
    } by {
      blame_is_written(choice, text, place)
    }
  }
}
