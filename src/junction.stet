// Sorts out where a name can go from a set of places, so that finding its way takes about the same
// time however many places there are.
part proofs/junction

import ./range_index { Entry, RangeIndex }
import ./routes { Exits, NumberExit, Place, Routes, has_at }
import ./syntax { digits }

// Its branches are numbered. First come the groups of `numbers`, and then the labels.
pub type Junction { pub readonly is_end: Bool, numbers: Numbers?, labels: List<Label> }

data Numbers {
  index: RangeIndex,
  splits_digits: Bool,  // Whether a range may end in the middle of some digits, as in [1-9]00.
}

data Label { text: List<u8>, branch: Size }

// A branch that a name can take, and how much of the name has then been matched.
pub data Move { branch: Size, to: Size }

// Whether name[from..to] leads along this branch.
pub spec fn Junction.allows(self, branch: Int, name: [u8], from: Int, to: Int) -> Bool {
  any_allows(@labels, branch, name, from, to)
    or (@numbers is some(numbers) and numbers.allows(branch, name, from, to))
}

// Whether name[from..] ends here, or takes a branch to places that spell the rest of it.
pub spec fn Junction.spells(
  self,
  routes: Routes,
  branches: [List<Place>],
  name: [u8],
  from: Int,
) -> Bool {
  (@is_end and from == name.size) or any branch, places in branches {
    any to in from..=name.size {
      @allows(branch, name, from, to) and routes.any_spells(places, name, to)
    }
  }
}

// Returns the junction, and the places that each of its branches leads to.
pub fn build(routes: Routes, exits: Exits) -> (Junction, List<List<Place>>) {
  claim every name: List<u8> {
    every from in 0..=name.size {
      result.0.spells(routes, result.1, name, from) == routes.any_exit_spells(exits, name, from)
    }
  }

  var junction = Junction { is_end: exits.is_end, numbers: none, labels: [] }
  var branches = List<List<Place>>()
  if not exits.numbers.is_empty() {
    (numbers, groups) = index_numbers(routes, exits.numbers)
    junction.numbers = numbers
    branches = groups
  }

  bundles = bundled(routes, exits)
  for at, bundle in bundles {
    invariant every name: List<u8> {
      every from in 0..=name.size {
        junction.spells(routes, branches, name, from)
          == ((exits.is_end and from == name.size)
            or (any exit in exits.numbers { routes.spells_number(exit, name, from) })
            or any done in bundles[..at] { routes.any_spells(done, name, from) })
      }
    }

    junction.add_label(routes, bundle, edit branches)
  }

  (junction, branches)
}

fn index_numbers(routes: Routes, exits: [NumberExit]) -> (Numbers, List<List<Place>>) {
  claim result.0.is_within(result.1.size)
  claim every name: List<u8> {
    every from in 0..=name.size {
      result.0.spells(routes, result.1, name, from)
        == any exit in exits { routes.spells_number(exit, name, from) }
    }
  }

  var entries = List<Entry>(), splits_digits = false
  for exit in exits {
    entries.push(Entry(exit.range, exit.next))
    splits_digits = splits_digits or routes.may_take_digit(exit.next)
  }

  spec filed = entries
  (index, groups) = range_index.build(entries)
  numbers = Numbers { index, splits_digits }
  branches = groups.map(group => group.map(step => Place { step }))
  prove every name: List<u8> {
    every from in 0..=name.size {
      numbers.spells(routes, branches, name, from)
        == any exit in exits { routes.spells_number(exit, name, from) }
    }
  } by {
    numbers_spell(routes, exits, filed, numbers, groups, branches, name, from)
  }

  (numbers, branches)
}

// Puts the texts that start alike together, and each unopened bracket by itself.
fn bundled(routes: Routes, exits: Exits) -> List<List<Place>> {
  claim every place: Place {
    (any bundle in result { bundle.has(place) })
      == (exits.texts.has(place) or exits.unopened.has(place))
  }

  by_first_byte = exits.texts.group_by(place => routes.text_at(place).first())
  by_first_byte.values() + exits.unopened.map(place => [place])
}

fn Junction.add_label(
  edit self,
  routes: Routes,
  bundle: [Place],
  edit branches: List<List<Place>>,
) {
  proved require @is_within(branches.size)
  claim @is_within(branches.size)
  claim every name: List<u8> {
    every from in 0..=name.size {
      @spells(routes, branches, name, from)
        == ((old self).spells(routes, old branches, name, from)
          or routes.any_spells(bundle, name, from))
    }
  }

  (text, places) = routes.past_shared_text(bundle)
  @labels.push(Label { text, branch: branches.size })
  branches.push(in_order(places))
}

// The same places have to make the same list, for their state to be found again.
fn in_order(take places: List<Place>) -> List<Place> {
  claim every place: Place { result.has(place) == (old places).has(place) }

  places.sort_by(place => (place.step, place.offset))
  places.dedup()
  places
}

pub fn Junction.moves(self, name: Str, from: Size) -> List<Move> {
  proved require from <= name.size
  claim every move: Move {
    result.has(move) == @allows(move.branch, name, from, move.to)
  }

  var moves = if @numbers is some(numbers) { numbers.moves(name, from) } else { [] }
  for label in @labels {
    to = from + label.text.size
    if to <= name.size and name.bytes[from..to].equals_no_case_ascii(label.text) {
      moves.push(Move { branch: label.branch, to })
    }
  }

  moves
}

fn Numbers.moves(self, name: Str, from: Size) -> List<Move> {
  proved require from <= name.size
  claim every move: Move {
    result.has(move) == @allows(move.branch, name, from, move.to)
  }

  var moves = List<Move>()
  last = name.bytes.skip(from, digits)
  first = if @splits_digits { from + 1 } else { last }
  for to in first..last + 1 {
    invariant every move: Move {
      moves.has(move) == (first <= move.to < to and @allows(move.branch, name, from, move.to))
    }

    for branch in @index.groups_with(name[from..to]) { moves.push(Move { branch, to }) }
  }

  moves
}
