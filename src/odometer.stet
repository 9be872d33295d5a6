// Goes through a pattern's names in order, one at a time, as an odometer does: the rightmost
// bracket changes fastest.
import ./syntax { Node }

// The choice that a bracket is on, or the number that a range is on.
data Dial { position: u64, count: u64 }

pub type Odometer {
  pattern: read Node,
  dials: List<Dial> = [],  // One for each bracket and range in the next name, from left to right.
  is_done: Bool = false,
}

// The pattern has to be within a limit, so that each of its ranges can be counted in a u64.
pub fn Odometer.new(pattern: Node) -> Odometer { Odometer { pattern } }

pub Odometer is Iterator {
  fn next(edit self) -> Text? {
    if @is_done { return none }

    var name = "", dials_read = 0
    spell(@pattern, edit @dials, edit dials_read, edit name)
    @advance()
    name
  }
}

// Turns the rightmost dial that has further to go. The ones after it are dropped and not reset,
// since another choice may have other brackets inside it.
fn Odometer.advance(edit self) {
  while @dials.pop() is some(dial) {
    if dial.position + 1 < dial.count {
      @dials.push(Dial { ..dial, position: dial.position + 1 })
      return
    }
  }

  @is_done = true
}

// Adds the node's share to the name. A bracket or a range that has no dial yet gets a new one.
fn spell(node: Node, edit dials: List<Dial>, edit dials_read: Int, edit name: Text) {
  match node {
    :text(text) => name.add(text)
    :range(range) => {
      position = read_dial(edit dials, edit dials_read, () => {
        range.count().to_u64() else panic("the pattern is within a limit")
      })

      name.add(range.number_at(position))
    }
    :sequence(parts) => for part in parts { spell(part, edit dials, edit dials_read, edit name) }
    :bracket(_, choices) => {
      position = read_dial(edit dials, edit dials_read, () => u64(choices.size))
      spell(choices[Int(position)], edit dials, edit dials_read, edit name)
    }
  }
}

fn read_dial(edit dials: List<Dial>, edit dials_read: Int, count: fn() -> u64) -> u64 {
  if dials_read == dials.size { dials.push(Dial { position: 0, count: count() }) }
  dials_read += 1
  dials[dials_read - 1].position
}
