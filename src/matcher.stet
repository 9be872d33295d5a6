// Tests whether any of many patterns stands for a name, without expanding them or trying each one.
// It follows all of their routes at once. A state is a set of places that a name can reach
// together, and its junction is built when a name first gets there, and kept for later ones.
import ./junction { Junction }
import ./matching { stands_for }
import ./routes { Place, Routes }
import ./syntax { Node }

// A long bracket can be in many states, and building it into all of their junctions would take too
// long. So it's a state of its own, until enough names have come to a junction to pay for that.
const length_per_visit = 32

// The states are forgotten when they weigh too much. A place weighs 1.
const state_weight = 16
const least_room = 1_000_000
const room_per_step = 32

pub type Matcher {
  pub readonly patterns: ProofOnly<List<Node>>,
  routes: Routes,
  states: Map<List<Place>, State?>,
  weight: Int,
}

type State {
  junction: Junction,
  targets: List<Size>,  // The position of the state that each branch leads to.
  longest: Int,         // Longer brackets were left unopened.
  unopened: Size,
  detours: Int = 0,
}

// A state that the name has reached, and how much of the name that took.
data Visit { state: Size, from: Size }

pub fn Matcher.new(patterns: [Node]) -> Matcher {
  claim identical(result.patterns, patterns)

  routes = Routes(patterns)
  Matcher {
    patterns: proof_only(patterns),
    states: Map.of_pairs([(routes.starts, none)]),
    routes,
    weight: 0,
  }
}

// The name has to be in lower case.
pub fn Matcher.matches(edit self, name: Str) -> Bool {
  claim result == any pattern in @patterns { stands_for(pattern, name) }
  claim identical(@patterns, old @patterns)

  if @routes.starts.is_empty() { return false }
  if @weight > least_room + room_per_step * @routes.step_count() {
    @states = Map.of_pairs([(@routes.starts, none)])
    @weight = 0
  }

  // Taking the visits in order brings repeats together, so that each is followed only once.
  var visits = Heap<Visit>()
  visits.push(Visit { state: 0, from: 0 }, is_before)
  while visits.pop(is_before) is some(visit) {
    if visits.peek() == visit { continue }
    @prepare(visit.state)
    state = @states.value_at(visit.state) else panic("the state has been prepared")
    if state.junction.is_end and visit.from == name.size { return true }
    for move in state.junction.moves(name, visit.from) {
      visits.push(Visit { state: state.targets[move.branch], from: move.to }, is_before)
    }
  }

  false
}

fn is_before(a: Visit, b: Visit) -> Bool { (a.from, a.state) < (b.from, b.state) }

fn Matcher.prepare(edit self, at: Size) {
  var longest = length_per_visit
  if edit @states.value_at(at) is some(state) {
    state.detours += state.unopened
    if state.unopened == 0 or state.detours < 4 * state.longest * state.unopened { return }
    longest = 4 * state.longest
  }

  places = @states.key_at(at)
  var exits = @routes.exits(places, longest)
  if places.size == 1 and exits.unopened == places {
    exits = @routes.exits(places, Int.max_value())
  }

  unopened = exits.unopened.size
  (built, branches) = junction.build(@routes, exits)
  var targets = List<Size>()
  for branch in branches {
    var key = branch.sorted_by(place => (place.step, place.offset))
    key.dedup()
    known = @states.size
    targets.push(@states.position_or_insert(key, none))
    @weight += 3 + if @states.size > known { key.size + state_weight } else { 0 }
  }

  @states.value_at(at) = State { junction: built, targets, longest, unopened }
}
