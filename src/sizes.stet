// Works out how many names patterns stand for without making any, and finds the bracket to blame
// when that's too many. A name is counted each time that it comes up.
import big { Nat }
import ./syntax { Node, Span }

pub type Limit = Int where it >= 1, "has to be at least 1"

pub data TooLarge {
  total: Nat,
  pattern: Size,   // The position of the pattern that took the total over the limit.
  bracket: Span?,  // This is none if the earlier patterns left no room for even one name.
}

// A bracket's choices add up, and a sequence's parts multiply.
pub spec fn exact_size(node: Node) -> Int {
  claim result >= 1

  match node {
    :text(_) => 1
    :range(range) => range.exact_count()
    :sequence(parts) => exact_product(parts, parts.size)
    :bracket(_, choices) => choices.sum(choice => exact_size(choice))
  }
}

// The size of a sequence's first `count` parts.
pub spec fn exact_product(parts: [Node], count: Int) -> Int {
  claim result >= 1

  if 0 < count <= parts.size {
    exact_product(parts, count - 1) * exact_size(parts[count - 1])
  } else {
    1
  }
}

pub spec fn exact_total(patterns: [Node]) -> Int { patterns.sum(pattern => exact_size(pattern)) }

pub fn check(patterns: [Node], limit: Limit) {
  claim fails == (exact_total(patterns) > limit)
  claim if fails TooLarge { total, pattern, .. } {
    total.value() == exact_total(patterns)
      and pattern < patterns.size
      and exact_total(patterns[..pattern]) <= limit < exact_total(patterns[..pattern + 1])
  }

  overflow = first_overflow(patterns, limit) else return
  fail TooLarge {
    total: sum_of_sizes(patterns),
    pattern: overflow.at,
    bracket: culprit(patterns[overflow.at], overflow.room),
  }
}

fn size_of(node: Node) -> Nat {
  claim result.value() == exact_size(node)

  match node {
    :text(_) => Nat.from_u64(1)
    :range(range) => range.count()
    :sequence(parts) => product_of_sizes(parts)
    :bracket(_, choices) => sum_of_sizes(choices)
  }
}

fn product_of_sizes(parts: [Node]) -> Nat {
  claim result.value() == exact_product(parts, parts.size)

  var product = Nat.from_u64(1)
  for part in parts { product = product.mul(size_of(part)) }

  product
}

fn sum_of_sizes(choices: [Node]) -> Nat {
  claim result.value() == exact_total(choices)

  var sum = Nat.zero()
  for choice in choices { sum = sum.add(size_of(choice)) }

  sum
}

// Returns the node's size, or none if that's more than `room`.
fn size_within(node: Node, room: Int) -> Int? {
  size = try size_of(node).to_u64()
  if size <= room { Int(size) } else { none }
}

// The first of several alternatives that doesn't fit, and the room that the earlier ones left it.
data Overflow { at: Size, room: Int }

fn first_overflow(choices: [Node], room: Int) -> Overflow? {
  require room >= 0
  claim (result is none) == (exact_total(choices) <= room)
  claim if result is some(found) {
    found.at < choices.size
      and found.room == room - exact_total(choices[..found.at])
      and 0 <= found.room < exact_size(choices[found.at])
  }

  var left = room
  for at, choice in choices {
    invariant 0 <= left == room - exact_total(choices[..at])

    size = size_within(choice, left) else return Overflow { at, room: left }
    left -= size
  }

  none
}

// Reading from left to right, and counting the names that what's been read so far stands for,
// returns the innermost bracket that's open when the count first passes `room`.
fn culprit(pattern: Node, room: Int) -> Span? {
  _ = running_count(pattern, room, inside: none) catch over { return over.bracket }
  panic("the pattern is known not to fit")
}

data OutOfRoom { bracket: Span? }

// Returns the node's size, or stops where the count passes `room`. It doesn't call `size_of` on a
// node's children, which would count them again at each level of nesting.
fn running_count(node: Node, room: Int, inside: Span?) -> Int {
  if room == 0 { fail OutOfRoom { bracket: inside } }

  match node {
    :text(_) | :range(_) => size_within(node, room) else fail OutOfRoom { bracket: inside }
    :sequence(parts) => {
      var product = 1
      for part in parts { product *= running_count(part, room / product, inside) }
      product
    }
    :bracket(span, choices) => {
      var sum = 0
      for choice in choices { sum += running_count(choice, room - sum, inside: span) }
      sum
    }
  }
}
