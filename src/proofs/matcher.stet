// Proves that following a state's moves finds just what its places spell.
part of matcher

spec fn sorts_out(
  junction: Junction,
  branches: [List<Place>],
  routes: Routes,
  places: [Place],
) -> Bool {
  opaque

  every name: List<u8> {
    every from in 0..=name.size {
      junction.spells(routes, branches, name, from) == routes.any_spells(places, name, from)
    }
  }
}

spec fn are_positions(targets: [Size], branches: [List<Place>], states: [List<Place>]) -> Bool {
  targets.size == branches.size and every at, target in targets {
    target < states.size and identical(states[target], branches[at])
  }
}

spec fn Stop.is_for(self, routes: Routes, places: [Place], states: [List<Place>]) -> Bool {
  sorts_out(@junction, @branches, routes, places) and are_positions(@targets, @branches, states)
}

// Whether the rest of the name can be spelled from here.
spec fn Visit.succeeds_in(self, routes: Routes, states: [List<Place>], name: [u8]) -> Bool {
  @state < states.size and routes.any_spells(states[@state], name, @from)
}

spec fn any_succeeds(visits: [Visit], routes: Routes, states: [List<Place>], name: [u8]) -> Bool {
  any visit in visits { visit.succeeds_in(routes, states, name) }
}

spec fn are_within(visits: [Visit], state_count: Int, name: [u8]) -> Bool {
  every visit in visits { visit.state < state_count and visit.from <= name.size }
}

spec fn visits_for(moves: [Move], targets: [Size]) -> [Visit] {
  moves.map(move => Visit { state: targets.get(move.branch) else 0, from: move.to })
}

proof fn moves_succeed(
  stop: Stop,
  routes: Routes,
  states: [List<Place>],
  visit: Visit,
  moves: [Move],
  name: List<u8>,
) {
  require visit.state < states.size, visit.from <= name.size <= Size.max_items()
  require stop.is_for(routes, states[visit.state], states)
  require every move: Move {
    moves.has(move) == stop.junction.allows(move.branch, name, visit.from, move.to)
  }

  claim if every move in moves { move.branch < stop.targets.size } {
    are_within(visits_for(moves, stop.targets), states.size, name)
      and visit.succeeds_in(routes, states, name)
        == ((stop.junction.is_end and visit.from == name.size)
          or any_succeeds(visits_for(moves, stop.targets), routes, states, name))
  }
}
