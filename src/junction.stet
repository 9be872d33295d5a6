// Sorts out where a name can go from a set of places, so that finding its way takes about the same
// time however many places there are.
import ./range_index { RangeIndex }
import ./routes { Exits, Place, TextExit }
import ./syntax { digits }

// Its branches are numbered. First come the groups of `numbers`, and then the labels.
pub type Junction { pub readonly is_end: Bool, numbers: RangeIndex?, labels: List<Label> }

data Label { text: List<u8>, branch: Size }

// A branch that a name can take, and how much of the name has then been matched.
pub data Move { branch: Size, to: Size }

// Returns the junction, and the places that each of its branches leads to.
pub fn build(exits: Exits) -> (Junction, List<List<Place>>) {
  var numbers: RangeIndex? = none, branches = List<List<Place>>(), labels = List<Label>()
  if not exits.numbers.is_empty() {
    (index, groups) = range_index.build(exits.numbers.map(exit => copy exit.range))
    numbers = index
    branches = groups.map(group => group.map(at => Place { step: exits.numbers[at].next }))
  }

  for _, alike in exits.texts.group_by(exit => exit.text[0]) {
    text = shared_start(alike)
    labels.push(Label { text, branch: branches.size })
    branches.push(alike.map(exit => exit.after(text.size)))
  }

  for place in exits.unopened {
    labels.push(Label { text: [], branch: branches.size })
    branches.push([place])
  }

  (Junction { is_end: exits.is_end, numbers, labels }, branches)
}

fn shared_start(exits: [TextExit]) -> [u8] {
  var text = exits[0].text
  for exit in exits { text = text.common_prefix(exit.text) }

  text
}

pub fn Junction.moves(self, name: Str, from: Size) -> List<Move> {
  var moves = List<Move>()
  for label in @labels {
    if name.bytes[from..].starts_with(label.text) {
      moves.push(Move { branch: label.branch, to: from + label.text.size })
    }
  }

  // A range may end in the middle of some digits.
  numbers = @numbers else return moves
  for to in from + 1..name.bytes.skip(from, digits) + 1 {
    for branch in numbers.groups_with(name[from..to]) { moves.push(Move { branch, to }) }
  }

  moves
}
