// Works out how many names patterns stand for without making any, and finds the bracket to blame
// when that's too many. A name is counted each time that it comes up.
import big { Nat }
import ./syntax { Node, Span }

pub type Limit = Int where it >= 1, "has to be at least 1"

pub data TooLarge {
  total: Nat,
  pattern: Size,   // The position of the pattern that took the total over the limit.
  bracket: Span?,  // This is none if the earlier patterns left no room for even one name.
}

pub fn check(patterns: [Node], limit: Limit) {
  overflow = first_overflow(patterns, limit) else return
  fail TooLarge {
    total: sum_of_sizes(patterns),
    pattern: overflow.at,
    bracket: culprit(patterns[overflow.at], overflow.room),
  }
}

fn size_of(node: Node) -> Nat {
  match node {
    :text(_) => Nat.from_u64(1)
    :range(range) => range.count()
    :sequence(parts) => product_of_sizes(parts)
    :bracket(_, choices) => sum_of_sizes(choices)
  }
}

fn product_of_sizes(parts: [Node]) -> Nat {
  var product = Nat.from_u64(1)
  for part in parts { product = product.mul(size_of(part)) }
  product
}

fn sum_of_sizes(choices: [Node]) -> Nat {
  var sum = Nat.zero()
  for choice in choices { sum = sum.add(size_of(choice)) }
  sum
}

// Returns the node's size, or none if that's more than `room`.
fn size_within(node: Node, room: Int) -> Int? {
  size = try size_of(node).to_u64()
  if size <= room { Int(size) } else { none }
}

// The first of several alternatives that doesn't fit, and the room that the earlier ones left it.
data Overflow { at: Size, room: Int }

fn first_overflow(choices: [Node], room: Int) -> Overflow? {
  var left = room
  for at, choice in choices {
    size = size_within(choice, left) else return Overflow { at, room: left }
    left -= size
  }

  none
}

// Reading from left to right, and counting the names that what's been read so far stands for,
// returns the innermost bracket that's open when the count first passes `room`.
fn culprit(node: Node, room: Int) -> Span? {
  if room == 0 { return none }  // The count was over before any of this node's brackets opened.

  match node {
    :text(_) | :range(_) => none
    :sequence(parts) => {
      var left = room
      for part in parts {
        size = size_within(part, left) else return culprit(part, left)
        left /= size
      }

      none
    }
    :bracket(span, choices) => {
      overflow = try first_overflow(choices, room)
      culprit(choices[overflow.at], overflow.room) else span
    }
  }
}
