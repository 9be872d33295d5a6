// Works out how many names patterns stand for without making any, and finds the bracket to blame
// when that's too many. A name is counted each time that it comes up.
part proofs/sizes

import big { Nat }
import ./syntax { Node, Span }

pub type Limit = Int where it >= 1, "has to be at least 1"

// Counting stops here. Each step takes time in proportion to the count's digits, so without a
// ceiling, the time would grow with the square of a pattern's length.
const ceiling = Nat.from_u64(10).pow(1000)

pub data TooLarge {
  total: Nat,      // The size of all the patterns, or the ceiling if that's less.
  pattern: Size,   // The position of the pattern that took the total over the limit.
  bracket: Span?,  // This is none if the earlier patterns left no room for even one name.
}

// A bracket's choices add up, and a sequence's parts multiply.
pub spec fn exact_size(node: Node) -> Int {
  claim result >= 1

  match node {
    :text(_) => 1
    :range(range) => range.exact_count()
    :sequence(parts) => exact_product(parts, parts.size)
    :bracket(_, choices) => choices.sum(choice => exact_size(choice))
  }
}

// The size of a sequence's first `count` parts.
pub spec fn exact_product(parts: [Node], count: Int) -> Int {
  claim result >= 1

  if 0 < count <= parts.size {
    exact_product(parts, count - 1) * exact_size(parts[count - 1])
  } else {
    1
  }
}

pub spec fn exact_total(patterns: [Node]) -> Int { patterns.sum(pattern => exact_size(pattern)) }

// A pattern that's cut off at some point, with its open brackets closed there. This has how many
// names it stands for, and the innermost of those brackets.
spec data Beginning { size: Int, open: Span? }

// The node's beginnings, from left to right. `open` is the bracket that the node is in.
spec fn beginnings(node: Node, open: Span?) -> [Beginning] {
  [Beginning { size: 1, open }] + match node {
    :text(_) => []
    :range(range) => [Beginning { size: range.exact_count(), open }]
    :sequence(parts) => part_beginnings(parts, parts.size, open)
    :bracket(span, choices) => choice_beginnings(choices, choices.size, span)
  }
}

// The beginnings that are cut off in one of the first `count` parts.
spec fn part_beginnings(parts: [Node], count: Int, open: Span?) -> [Beginning] {
  if not 0 < count <= parts.size { return [] }
  part_beginnings(parts, count - 1, open)
    + multiplied(beginnings(parts[count - 1], open), exact_product(parts, count - 1))
}

// The beginnings that are cut off in one of the first `count` choices.
spec fn choice_beginnings(choices: [Node], count: Int, bracket: Span) -> [Beginning] {
  if not 0 < count <= choices.size { return [] }
  choice_beginnings(choices, count - 1, bracket)
    + added(beginnings(choices[count - 1], bracket), exact_total(choices[..count - 1]))
}

spec fn multiplied(cuts: [Beginning], earlier: Int) -> [Beginning] {
  cuts.map(cut => Beginning { ..cut, size: earlier * cut.size })
}

spec fn added(cuts: [Beginning], earlier: Int) -> [Beginning] {
  cuts.map(cut => Beginning { ..cut, size: earlier + cut.size })
}

spec fn first_over(cuts: [Beginning], room: Int) -> OutOfRoom? {
  at = try cuts.find_where(cut => cut.size > room)
  OutOfRoom { bracket: cuts[at].open }
}

// Whether, reading the patterns from left to right, the count of names first passes the limit in
// the pattern that's blamed, and while the bracket that's blamed is the innermost one open.
pub spec fn is_to_blame(excess: TooLarge, patterns: [Node], limit: Int) -> Bool {
  if excess.pattern >= patterns.size { return false }
  earlier = exact_total(patterns[..excess.pattern])
  cuts = added(beginnings(patterns[excess.pattern], none), earlier)
  earlier <= limit and first_over(cuts, limit) == some(OutOfRoom { bracket: excess.bracket })
}

// Whether the node has a bracket at this place that stands for more than one name.
pub spec fn grows_at(node: Node, place: Span) -> Bool {
  match node {
    :text(_) | :range(_) => false
    :sequence(parts) => any at in 0..parts.size { grows_at(parts[at], place) }
    :bracket(span, choices) => (span == place and exact_size(node) > 1)
      or any at in 0..choices.size { grows_at(choices[at], place) }
  }
}

// Whether the node has a range that's outside all of its brackets, as no parsed pattern does.
pub spec fn has_bare_range(node: Node) -> Bool {
  match node {
    :text(_) | :bracket(_, _) => false
    :range(_) => true
    :sequence(parts) => any at in 0..parts.size { has_bare_range(parts[at]) }
  }
}

pub fn check(patterns: [Node], limit: Limit) {
  claim fails == (exact_total(patterns) > limit)
  claim if fails TooLarge { total, pattern, .. } {
    total.value() == min(exact_total(patterns), ceiling.value())
      and pattern < patterns.size
      and exact_total(patterns[..pattern]) <= limit < exact_total(patterns[..pattern + 1])
  }

  // The total is never overstated, and it's exact if it has up to 30 digits.
  claim if fails TooLarge { total, .. } {
    min(exact_total(patterns), Int(10).power(30)) <= total.value() <= exact_total(patterns)
  }

  claim if fails excess { is_to_blame(excess, patterns, limit) }

  // The user is never sent to a bracket that adds nothing, or left without one that could be cut.
  claim if fails TooLarge { pattern, bracket, .. } {
    pattern < patterns.size
      and if bracket is some(span) {
        grows_at(patterns[pattern], span)
      } else {
        exact_total(patterns[..pattern]) == limit or has_bare_range(patterns[pattern])
      }
  }

  overflow = first_overflow(patterns, limit) else return
  fail TooLarge {
    total: sum_of_sizes(patterns),
    pattern: overflow.at,
    bracket: culprit(patterns[overflow.at], overflow.room),
  }
}

fn up_to_ceiling(take count: Nat) -> Nat {
  claim result.value() == min(count.value(), ceiling.value())

  if count.compare(ceiling) > 0 { ceiling } else { count }
}

fn size_of(node: Node) -> Nat {
  claim result.value() == min(exact_size(node), ceiling.value())

  match node {
    :text(_) => Nat.from_u64(1)
    :range(range) => up_to_ceiling(range.count())
    :sequence(parts) => product_of_sizes(parts)
    :bracket(_, choices) => sum_of_sizes(choices)
  }
}

fn product_of_sizes(parts: [Node]) -> Nat {
  claim result.value() == min(exact_product(parts, parts.size), ceiling.value())

  var product = Nat.from_u64(1)
  for part in parts { product = up_to_ceiling(product.mul(size_of(part))) }

  product
}

pub fn sum_of_sizes(choices: [Node]) -> Nat {
  claim result.value() == min(exact_total(choices), ceiling.value())

  var sum = Nat.zero()
  for choice in choices { sum = up_to_ceiling(sum.add(size_of(choice))) }

  sum
}

// The first of several alternatives that doesn't fit, and the room that the earlier ones left it.
data Overflow { at: Size, room: Int }

fn first_overflow(choices: [Node], room: Int) -> Overflow? {
  require room >= 0
  claim (result is none) == (exact_total(choices) <= room)
  claim if result is some(found) {
    found.at < choices.size
      and found.room == room - exact_total(choices[..found.at])
      and 0 <= found.room < exact_size(choices[found.at])
  }

  var left = room
  for at, choice in choices {
    invariant 0 <= left == room - exact_total(choices[..at])

    size = size_up_to(choice, left) else return Overflow { at, room: left }
    left -= size
  }

  none
}

// Reading from left to right, and counting the names that what's been read so far stands for,
// returns the innermost bracket that's open when the count first passes `room`.
fn culprit(pattern: Node, room: Int) -> Span? {
  proved require 0 <= room < exact_size(pattern)
  claim first_over(beginnings(pattern, none), room) == some(OutOfRoom { bracket: result })
  claim if result is some(span) {
    grows_at(pattern, span)
  } else {
    room == 0 or has_bare_range(pattern)
  }

  _ = running_count(pattern, room, inside: none) catch over { return over.bracket }
  panic("the pattern is known not to fit")
}

// Returns the node's size, or none if that's more than `most`. It stops as soon as it knows.
pub fn size_up_to(node: Node, most: Int) -> Int? {
  require most >= 0
  claim (result is none) == (exact_size(node) > most)
  claim if result is some(size) { size == exact_size(node) }

  running_count(node, most, inside: none) catch _ { none }
}

data OutOfRoom { bracket: Span? }

// Returns the node's size, or stops where the count passes `room`. It doesn't call `size_of` on a
// node's children, which would count them again at each level of nesting.
fn running_count(node: Node, room: Int, inside: Span?) -> Int {
  proved require room >= 0
  claim fails == (exact_size(node) > room)
  claim if succeeds {
    result == exact_size(node) and first_over(beginnings(node, inside), room) is none
  }

  claim if fails over { first_over(beginnings(node, inside), room) == some(over) }
  claim if fails OutOfRoom { bracket } {
    (bracket is some(span) and grows_at(node, span))
      or (bracket == inside and (room == 0 or has_bare_range(node)))
  }

  if room == 0 { fail OutOfRoom { bracket: inside } }

  match node {
    :text(_) => 1
    :range(range) => {
      if range.count().to_u64() is some(count) and count <= room { return Int(count) }
      fail OutOfRoom { bracket: inside }
    }
    :sequence(parts) => {
      var product = 1
      for at, part in parts {
        invariant product == exact_product(parts, at) <= room

        // The count hasn't passed the room in any earlier part.
        invariant first_over(part_beginnings(parts, at, inside), room) is none

        proof over_in_part(parts, at, inside, room)
        product *= running_count(part, room / product, inside)
      }

      product
    }
    :bracket(span, choices) => {
      var sum = 0
      for at, choice in choices {
        invariant sum == exact_total(choices[..at]) <= room

        // The count hasn't passed the room in any earlier choice.
        invariant first_over(choice_beginnings(choices, at, span), room) is none

        proof over_in_choice(choices, at, span, room)
        sum += running_count(choice, room - sum, inside: span)
      }

      sum
    }
  }
}
