// Tests whether any of many patterns stands for a name, without expanding them or trying each one.
// It follows all of their routes at once. A state is a set of places that a name can reach
// together, and its junction is built when a name first gets there, and kept for later ones.
part proofs/matcher

import ./interning { position_of }
import ./junction { Junction, Move }
import ./meaning { any_stands_for }
import ./routes { Place, Routes }
import ./syntax { Node }

// A long bracket can be in many states, and building it into all of their junctions would take too
// long. So it's a state of its own, until enough names have come to a junction to pay for that.
// Each rebuild opens brackets with `rebuild_factor` times as many choices as the last, once the
// junction has had a visit for each of those choices.
const most_choices_at_first = 32
const rebuild_factor = 4

// Overlapping patterns can have far more states than fit in memory, so the states are forgotten
// when they outgrow their room. These are rough sizes, for keeping count of that.
const bytes_per_place = 16
const bytes_per_branch = 48  // Its label or its group, and its target.
const bytes_per_state = 256  // Its entry in the set, and its stop.

// The room grows with the routes, so that a long list whose patterns don't overlap keeps all of its
// states, at about one for each step. The least room lets a few patterns overlap in many ways.
const least_room_bytes = 16_000_000
const room_bytes_per_step = 512

pub type Matcher {
  pub readonly patterns: ProofOnly<List<Node>>,
  routes: Routes,
  states: Set<List<Place>>,  // The first is where every name starts.
  stops: List<Stop?>,        // There's one for each state, once it's been built.
  used_bytes: Int = 0,
}
  claim every name: List<u8> {
    @routes.any_spells(@routes.starts, name, 0) == any_stands_for(@patterns, name)
  }
  claim @states.size == @stops.size > 0 and identical(@states.keys()[0], @routes.starts)
  claim every at, built in @stops {
    if built is some(stop) { stop.is_for(@routes, @states.keys()[at], @states.keys()) }
  }

// What has been built for a state.
type Stop {
  junction: Junction,
  branches: ProofOnly<List<List<Place>>>,
  targets: List<Size>,  // The position of the state that each branch leads to.
  most_choices: Int,    // Brackets with more choices were left unopened.
  has_unopened: Bool,
  visit_count: Int = 0,
}

// A state that the name has reached, and how much of the name that took.
data Visit { state: Size, from: Size }

pub fn Matcher.new(patterns: [Node]) -> Matcher {
  claim identical(result.patterns, patterns)

  routes = Routes(patterns)
  Matcher { patterns: proof_only(patterns), states: only(routes.starts), stops: [none], routes }
}

fn only(places: List<Place>) -> Set<List<Place>> {
  claim result.size == 1 and identical(result.keys()[0], places)

  var states = Set<List<Place>>()
  states.add(places)
  states
}

pub fn Matcher.matches(edit self, name: Str) -> Bool {
  claim result == any_stands_for(@patterns, name)
  claim identical(@patterns, old @patterns)

  if @used_bytes > least_room_bytes + room_bytes_per_step * @routes.step_count() { @forget() }

  // Taking the visits in order brings repeats together, so that each is followed only once.
  var visits = Heap<Visit>()
  visits.push(Visit { state: 0, from: 0 }, is_before)
  while visits.pop(is_before) is some(visit) {
    invariant identical(@patterns, old @patterns) and are_within(visits.items(), @states.size, name)
    invariant any_succeeds(visits.items(), @routes, @states.keys(), name)
      == any_stands_for(@patterns, name)

    if visits.peek() == visit { continue }
    @prepare(visit.state)
    stop = @stops[visit.state] else panic("the state has been prepared")
    if stop.junction.is_end and visit.from == name.size { return true }

    moves = stop.junction.moves(name, visit.from)
    proof moves_succeed(stop, @routes, @states.keys(), visit, moves, name)
    add_visits(moves, stop.targets, edit visits)
  }

  false
}

fn add_visits(moves: [Move], targets: [Size], edit visits: Heap<Visit>) {
  claim every move in moves { move.branch < targets.size }
  claim is_permutation(visits.items(), (old visits).items() + visits_for(moves, targets))

  for at, move in moves {
    invariant is_permutation(
      visits.items(),
      (old visits).items() + visits_for(moves[..at], targets),
    )

    visits.push(Visit { state: targets[move.branch], from: move.to }, is_before)
  }
}

fn is_before(a: Visit, b: Visit) -> Bool { (a.from, a.state) < (b.from, b.state) }

fn Matcher.forget(edit self) {
  @states = only(@routes.starts)
  @stops = [none]
  @used_bytes = 0
}

// Builds the state's junction if it has none, or if it's time to open longer brackets.
fn Matcher.prepare(edit self, at: Size) {
  claim identical(@patterns, old @patterns) and identical(@routes, old @routes)
  claim (old @states).keys().is_prefix_of(@states.keys())

  edit stop = @stops[at] else return @build(at, most_choices_at_first)
  stop.visit_count += 1
  more_choices = rebuild_factor * stop.most_choices
  if stop.has_unopened and stop.visit_count >= more_choices { @build(at, more_choices) }
}

fn Matcher.build(edit self, at: Size, most_choices: Int) {
  claim identical(@patterns, old @patterns) and identical(@routes, old @routes)
  claim (old @states).keys().is_prefix_of(@states.keys())

  (junction, branches, has_unopened) = sort_out(@routes, @states.key_at(at), most_choices)
  spec kept = branches
  targets = positions(branches, edit @states)
  @used_bytes += bytes_per_branch * targets.size
  while @stops.size < @states.size {
    @used_bytes += bytes_per_state + bytes_per_place * @states.key_at(@stops.size).size
    @stops.push(none)
  }

  @stops[at] = Stop { junction, branches: proof_only(kept), targets, most_choices, has_unopened }
}

// Returns the junction, its branches, and whether it left any bracket unopened.
fn sort_out(
  routes: Routes,
  places: [Place],
  most_choices: Int,
) -> (Junction, List<List<Place>>, Bool) {
  claim sorts_out(result.0, result.1, routes, places)

  var exits = routes.exits(places, most_choices)

  // A bracket's own state has to open it, however long it is.
  if places.size == 1 and exits.unopened == places { exits = routes.exits(places, Int.max_value()) }
  (built, branches) = junction.build(routes, exits)
  (built, branches, not exits.unopened.is_empty())
}

// Returns the position of each branch among the states, and adds those that are new.
fn positions(take branches: List<List<Place>>, edit states: Set<List<Place>>) -> List<Size> {
  claim (old states).keys().is_prefix_of(states.keys())
  claim are_positions(result, old branches, states.keys())

  var targets = List<Size>()
  for branch in take branches { targets.push(position_of(branch, edit states)) }

  targets
}
