// Proves that each node that the parser builds is what the text that it read says, and how its
// names start.
part of syntax

spec fn is_in_place(input: Scanner) -> Bool {
  input.rest.bytes == input.text.bytes[input.offset()..]
}

// Whether the scanner has moved on by just this node.
spec fn has_read(node: Node, before: Scanner, after: Scanner) -> Bool {
  is_in_place(after)
    and after.text == before.text
    and is_written(node, after.text, before.offset(), after.offset())
}

// Whether text[from..to] has these choices, each followed by a comma.
spec fn is_before_choice(choices: [Node], text: [u8], from: Int, to: Int) -> Bool {
  if choices.is_empty() { return from == to }
  from < to
    and 0 < to <= text.size
    and text[to - 1] == ','
    and are_choices_written(choices, choices.size, text, from, to - 1)
}

proof fn one_more_part(parts: [Node], part: Node, text: [u8], from: Int, cut: Int, to: Int) {
  require from <= cut, are_parts_written(parts, parts.size, text, from, cut)
  require part is :text(_) | :bracket(_, _), is_written(part, text, cut, to)
  claim are_parts_written(parts + [part], parts.size + 1, text, from, to)

  same_first_parts(parts, part, parts.size, text, from, cut)
}

proof fn same_first_parts(parts: [Node], part: Node, count: Int, text: [u8], from: Int, to: Int) {
  require 0 <= count <= parts.size
  claim are_parts_written(parts + [part], count, text, from, to)
    == are_parts_written(parts, count, text, from, to)

  if count > 0 {
    prove every cut in from..=to {
      are_parts_written(parts + [part], count - 1, text, from, cut)
        == are_parts_written(parts, count - 1, text, from, cut)
    } by {
      same_first_parts(parts, part, count - 1, text, from, cut)
    }
  }
}

proof fn one_more_choice(choices: [Node], choice: Node, text: [u8], from: Int, cut: Int, to: Int) {
  require is_before_choice(choices, text, from, cut), is_written(choice, text, cut, to)
  require (choice is :range(_)) == starts_as_range(text[cut..])
  claim are_choices_written(choices + [choice], choices.size + 1, text, from, to)

  same_first_choices(choices, choice, choices.size, text, from, cut - 1)
}

proof fn same_first_choices(
  choices: [Node],
  choice: Node,
  count: Int,
  text: [u8],
  from: Int,
  to: Int,
) {
  require 0 <= count <= choices.size
  claim are_choices_written(choices + [choice], count, text, from, to)
    == are_choices_written(choices, count, text, from, to)

  if count > 0 {
    prove every cut in from..=to {
      are_choices_written(choices + [choice], count - 1, text, from, cut - 1)
        == are_choices_written(choices, count - 1, text, from, cut - 1)
    } by {
      same_first_choices(choices, choice, count - 1, text, from, cut - 1)
    }
  }
}

pub spec fn is_written_in(node: Node, text: [u8]) -> Bool {
  any from in 0..=text.size {
    any to in from..=text.size { is_written(node, text, from, to) }
  }
}

pub proof fn children_are_written(node: Node, text: [u8]) {
  require is_written_in(node, text)
  claim are_children_written(node, text)

  prove every from in 0..=text.size {
    every to in from..=text.size {
      if is_written(node, text, from, to) { are_children_written(node, text) }
    }
  } by {
    if node is :sequence(parts) { each_part_is_written(parts, parts.size, text, from, to) }
    if node is :bracket(_, choices) {
      each_choice_is_written(choices, choices.size, text, from + 1, to - 1)
    }
  }
}

spec fn are_children_written(node: Node, text: [u8]) -> Bool {
  match node {
    :text(_) | :range(_) => true
    :sequence(parts) => every part in parts {
      part is :text(_) | :bracket(_, _) and is_written_in(part, text)
    }
    :bracket(_, choices) => every choice in choices { is_written_in(choice, text) }
  }
}

proof fn each_part_is_written(parts: [Node], count: Int, text: [u8], from: Int, to: Int) {
  require count <= parts.size, are_parts_written(parts, count, text, from, to)
  claim every at in 0..count {
    parts[at] is :text(_) | :bracket(_, _) and is_written_in(parts[at], text)
  }

  if count > 0 {
    prove every cut in from..=to {
      if are_parts_written(parts, count - 1, text, from, cut) {
        every at in 0..count - 1 {
          parts[at] is :text(_) | :bracket(_, _) and is_written_in(parts[at], text)
        }
      }
    } by {
      each_part_is_written(parts, count - 1, text, from, cut)
    }
  }
}

proof fn each_choice_is_written(choices: [Node], count: Int, text: [u8], from: Int, to: Int) {
  require are_choices_written(choices, count, text, from, to)
  claim count <= choices.size and every at in 0..count { is_written_in(choices[at], text) }

  if count > 1 {
    prove every cut in from..=to {
      if are_choices_written(choices, count - 1, text, from, cut - 1) {
        every at in 0..count - 1 { is_written_in(choices[at], text) }
      }
    } by {
      each_choice_is_written(choices, count - 1, text, from, cut - 1)
    }
  }
}

proof fn pairs_opening(heads: [List<u8>], tails: [List<u8>]) {
  require tails.size > 0
  claim has_leading_dash(pairs(heads, tails))
    == (has_leading_dash(heads) or (heads.has([]) and has_leading_dash(tails)))
  claim pairs(heads, tails).has([]) == (heads.has([]) and tails.has([]))

  if heads.size > 0 { pairs_opening(heads[..heads.size - 1], tails) }
}
