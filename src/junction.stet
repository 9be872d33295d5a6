// Sorts out where a name can go from a set of places, so that finding its way takes about the same
// time however many places there are.
import ./range_index { Entry, RangeIndex }
import ./routes { Exits, Place, Routes }
import ./syntax { digits }

// Its branches are numbered. First come the groups of `numbers`, and then the labels.
pub type Junction {
  pub readonly is_end: Bool,
  numbers: RangeIndex?,
  splits_digits: Bool,  // Whether a range may end in the middle of some digits, as in [1-9]00.
  labels: List<Label>,
}

data Label { text: List<u8>, branch: Size }

// A branch that a name can take, and how much of the name has then been matched.
pub data Move { branch: Size, to: Size }

// Returns the junction, and the places that each of its branches leads to.
pub fn build(routes: Routes, exits: Exits) -> (Junction, List<List<Place>>) {
  var numbers: RangeIndex? = none, branches = List<List<Place>>(), labels = List<Label>()
  if not exits.numbers.is_empty() {
    (index, groups) = range_index.build(exits.numbers.map(exit => Entry(exit.range, exit.next)))
    numbers = index
    branches = groups.map(group => group.map(step => Place { step }))
  }

  by_first_byte = exits.texts.group_by(place => routes.text_at(place)[0])
  for alike in by_first_byte.values() + exits.unopened.map(place => [place]) {
    (text, places) = routes.past_shared_text(alike)
    labels.push(Label { text, branch: branches.size })
    branches.push(places)
  }

  splits_digits = exits.numbers.any(exit => routes.may_take_digit(exit.next))
  (Junction { is_end: exits.is_end, numbers, splits_digits, labels }, branches)
}

pub fn Junction.moves(self, name: Str, from: Size) -> List<Move> {
  var moves = List<Move>()
  for label in @labels {
    if name.bytes[from..].starts_with(label.text) {
      moves.push(Move { branch: label.branch, to: from + label.text.size })
    }
  }

  numbers = @numbers else return moves
  last = name.bytes.skip(from, digits)
  first = if @splits_digits { from + 1 } else { last }
  for to in first..last + 1 {
    for branch in numbers.groups_with(name[from..to]) { moves.push(Move { branch, to }) }
  }

  moves
}
