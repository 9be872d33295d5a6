// Proves that a node's steps spell the node's names, and still do as more steps are added.
part of routes

spec fn Step.leads_below(self, limit: Int) -> Bool {
  match self {
    :end => true
    :text(_, next) => next < limit
    :number(_, next) => next < limit
    :fork(choices) => every choice in choices { choice < limit }
  }
}

// Whether each step leads only to earlier ones in the list.
spec fn lead_back(steps: [Step]) -> Bool {
  every at, step in steps { step.leads_below(at) }
}

spec fn has_grown(few: [Step], more: [Step]) -> Bool { few.is_prefix_of(more) and lead_back(more) }

spec fn leads(steps: [Step], at: Int, offset: Int, name: [u8], from: Int) -> Bool {
  decreases at

  0 <= at < steps.size and 0 <= from <= name.size and match steps[at] {
    :end => from == name.size
    :text(text, next) => next < at
      and 0 <= offset <= text.size
      and has_at(name, from, text[offset..])
      and leads(steps, next, 0, name, from + text.size - offset)
    :number(range, next) => next < at and any to in from..=name.size {
      range.includes(name[from..to]) and leads(steps, next, 0, name, to)
    }
    :fork(choices) => any choice in choices { choice < at and leads(steps, choice, 0, name, from) }
  }
}

// Whether name[from..] is one of the node's names and then something that `next` spells.
spec fn node_leads(steps: [Step], node: Node, next: Int, name: [u8], from: Int) -> Bool {
  any to in from..=name.size {
    spans(node, name, from, to) and leads(steps, next, 0, name, to)
  }
}

// The same, for the first `count` parts.
spec fn parts_lead(
  steps: [Step],
  parts: [Node],
  count: Int,
  next: Int,
  name: [u8],
  from: Int,
) -> Bool {
  any to in from..=name.size {
    parts_span(parts, count, name, from, to) and leads(steps, next, 0, name, to)
  }
}

spec fn is_route(steps: [Step], first: Int, node: Node, next: Int) -> Bool {
  every name: List<u8> {
    every from in 0..=name.size {
      leads(steps, first, 0, name, from) == node_leads(steps, node, next, name, from)
    }
  }
}

spec fn are_routes(steps: [Step], firsts: [Size], choices: [Node], next: Int) -> Bool {
  firsts.size == choices.size and every at, first in firsts {
    first < steps.size and is_route(steps, first, choices[at], next)
  }
}

// Whether going on to `first` after `count` of the parts is the same as to `next` after them all.
spec fn is_rest_of(steps: [Step], first: Int, parts: [Node], count: Int, next: Int) -> Bool {
  every name: List<u8> {
    every from in 0..=name.size {
      parts_lead(steps, parts, count, first, name, from)
        == parts_lead(steps, parts, parts.size, next, name, from)
    }
  }
}

spec fn text_left(steps: [Step], place: Place) -> [u8] {
  some(:text(text, _)) = steps.get(place.step) else return []
  if place.offset <= text.size { text[place.offset..] } else { [] }
}

spec fn is_after(steps: [Step], place: Place, text: [u8], after: Place) -> Bool {
  every name: List<u8> {
    every from in 0..=name.size {
      leads(steps, place.step, place.offset, name, from)
        == (has_at(name, from, text)
          and leads(steps, after.step, after.offset, name, from + text.size))
    }
  }
}

proof fn still_leads(few: [Step], more: [Step], at: Int, name: [u8]) {
  require few.is_prefix_of(more), 0 <= at < few.size
  decreases at
  claim every step in 0..=at {
    every from in 0..=name.size {
      leads(more, step, 0, name, from) == leads(few, step, 0, name, from)
    }
  }

  if at > 0 { still_leads(few, more, at - 1, name) }
}

proof fn still_route(few: [Step], more: [Step], first: Int, node: Node, next: Int) {
  require few.is_prefix_of(more),
    0 <= first < few.size,
    0 <= next < few.size,
    is_route(few, first, node, next)
  claim is_route(more, first, node, next)

  prove every name: List<u8> {
    every from in 0..=name.size {
      leads(more, first, 0, name, from) == node_leads(more, node, next, name, from)
    }
  } by {
    still_leads(few, more, few.size - 1, name)
  }
}

proof fn still_routes(few: [Step], more: [Step], choices: [Node], next: Int) {
  require few.is_prefix_of(more), 0 <= next < few.size
  claim every choice in choices {
    every first in 0..few.size {
      if is_route(few, first, choice, next) { is_route(more, first, choice, next) }
    }
  } by {
    still_route(few, more, first, choice, next)
  }
}

proof fn one_more_part(
  few: [Step],
  more: [Step],
  first: Int,
  second: Int,
  parts: [Node],
  at: Int,
  next: Int,
) {
  require few.is_prefix_of(more), 0 <= second < few.size, 0 <= next < few.size, 0 <= at < parts.size
  require is_rest_of(few, second, parts, at + 1, next), is_route(more, first, parts[at], second)
  claim is_rest_of(more, first, parts, at, next)

  prove every name: List<u8> {
    every from in 0..=name.size {
      parts_lead(more, parts, at, first, name, from)
        == parts_lead(more, parts, parts.size, next, name, from)
    }
  } by {
    still_leads(few, more, few.size - 1, name)
  }
}
