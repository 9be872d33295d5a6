// Goes through a pattern's names in order, one at a time, as an odometer does: the rightmost
// bracket changes fastest.
part proofs/odometer

import ./expansion { all_names, joined_names, names_of, pairs }
import ./ranges { Number }
import ./sizes { exact_product, exact_size, exact_total }
import ./syntax { Node }

// The choice that a bracket is on, or the number that a range is on.
data Dial { position: u64, count: u64 }

pub type Odometer {
  pub readonly pattern: read Node,
  dials: List<Dial> = [],  // One for each bracket and range in the next name, from left to right.
  is_done: Bool = false,
  made: ProofOnly<Number> = proof_only(Number { value: 0 }),  // How many names it has given.
}
  claim 0 <= @made.value <= exact_size(@pattern)
    and @is_done == (@made.value == exact_size(@pattern))
  claim @is_done or settings(@dials) == without_last_zeros(settings_at(@pattern, @made.value))

// The names that it has yet to give.
pub spec fn Odometer.remaining(self) -> [List<u8>] {
  expansion.size_counts_names(@pattern)
  names_of(@pattern)[@made.value..]
}

// Any pattern will do, but `next` panics if it comes to a range with more numbers than a u64 can
// count. A pattern whose size fits in an Int has no such range.
pub fn Odometer.new(pattern: Node) -> Odometer {
  claim result.remaining() == names_of(pattern)

  proof starts_at_zero(pattern, 0)
  Odometer { pattern }
}

pub Odometer is Iterator {
  fn next(edit self) -> Text? {
    claim if result is some(name) {
      (old self).remaining() == [name.bytes] + @remaining()
    } else {
      (old self).remaining() == [] and @remaining() == []
    }

    if @is_done { return none }

    proof reads_next_name(@pattern, @made.value)
    var name = "", dials_read = 0
    spell(@pattern, edit @dials, edit dials_read, edit name)
    advance(edit @dials)
    @is_done = @dials.is_empty()
    @made = proof_only(Number { value: @made.value + 1 })
    name
  }
}

// Turns the rightmost dial that has further to go. The ones after it are dropped and not reset,
// since another choice may have other brackets inside it. After the last name, none is left.
fn advance(edit dials: List<Dial>) {
  claim settings(dials) == advanced(settings(old dials))

  while dials.pop() is some(dial) {
    invariant advanced(settings(dials)) == advanced(settings(old dials))

    if dial.position + 1 < dial.count {
      dials.push(Dial { ..dial, position: dial.position + 1 })
      return
    }
  }
}

// Adds the node's share to the name. A bracket or a range that has no dial yet gets a new one.
fn spell(node: Node, edit dials: List<Dial>, edit dials_read: Int, edit name: Text) {
  proved require 0 <= dials_read <= dials.size
  spec before = progress(old dials, old dials_read, old name)
  claim 0 <= dials_read <= dials.size
  claim progress(dials, dials_read, name) == spelled(node, before)

  match node {
    :text(text) => name.add(text)
    :range(range) => {
      position = read_dial(edit dials, edit dials_read, () => {
        range.count().to_u64() else panic("the range is small enough to go through")
      })

      name.add(range.number_at(position))
    }
    :sequence(parts) => for at, part in parts {
      invariant progress(dials, dials_read, name) == parts_spelled(parts, at, before)

      spell(part, edit dials, edit dials_read, edit name)
    }
    :bracket(_, choices) => {
      position = read_dial(edit dials, edit dials_read, () => u64(choices.size))
      spell(choices[Int(position)], edit dials, edit dials_read, edit name)
    }
  }
}

fn read_dial(edit dials: List<Dial>, edit dials_read: Int, count: fn() -> u64) -> u64 {
  if dials_read == dials.size { dials.push(Dial { position: 0, count: count() }) }
  dials_read += 1
  dials[dials_read - 1].position
}
