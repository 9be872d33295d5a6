// Patterns as routes through a list of steps. A pattern stands for a name if some route from its
// first step spells that name. So all that's left to match of a pattern is known from one place.
part proofs/routes

import ./interning { position_of }
import ./meaning { any_stands_for, parts_span, spans }
import ./ranges { Range }
import ./syntax { Node }

type Step =
  | end
  | text(List<u8>, next: Size)  // This is in lower case, so that more texts are alike.
  | number(Range, next: Size)
  | fork(choices: List<Size>)

// A step, and how much of it has been matched if it's a text.
pub data Place { step: Size, offset: Size = 0 }

pub type Routes { steps: List<Step>, pub readonly starts: List<Place> }
  claim lead_back(@steps)

// Whether a route from the place spells name[from..].
pub spec fn Routes.spells(self, place: Place, name: [u8], from: Int) -> Bool {
  opaque

  leads(@steps, place.step, place.offset, name, from)
}

pub spec fn Routes.any_spells(self, places: [Place], name: [u8], from: Int) -> Bool {
  any place in places { @spells(place, name, from) }
}

// Whether the name has the text at this offset, ignoring case.
pub spec fn has_at(name: [u8], from: Int, text: [u8]) -> Bool {
  0 <= from
    and from + text.size <= name.size
    and every at in 0..text.size { name[from + at].lower_ascii() == text[at].lower_ascii() }
}

pub fn Routes.new(patterns: [Node]) -> Routes {
  claim every name: List<u8> {
    result.any_spells(result.starts, name, 0) == any_stands_for(patterns, name)
  }

  var steps = Set<Step>()
  end = add_step(:end, edit steps)
  starts = add_choices(patterns, end, edit steps).map(step => Place { step })
  Routes { steps: steps.into_list(), starts }
}

pub fn Routes.step_count(self) -> Size { @steps.size }

// Adds steps that spell the node and then go on to `next`, and returns the first of them.
fn add(node: Node, next: Size, edit steps: Set<Step>) -> Size {
  proved require lead_back(steps.keys()) and next < steps.size
  claim has_grown((old steps).keys(), steps.keys()) and result < steps.size
  claim is_route(steps.keys(), result, node, next)

  match node {
    :text(text) if text.is_empty() => next
    :text(text) => add_step(:text(text.bytes.lower_ascii(), next), edit steps)
    :range(range) => add_step(:number(range, next), edit steps)
    :sequence(parts) => add_parts(parts, next, edit steps)
    :bracket(_, [only]) => add(only, next, edit steps)
    :bracket(_, choices) => {
      firsts = add_choices(choices, next, edit steps)
      spec earlier = steps.keys()
      first = add_step(:fork(firsts), edit steps)
      proof still_routes(earlier, steps.keys(), choices, next)
      first
    }
  }
}

fn add_parts(parts: [Node], next: Size, edit steps: Set<Step>) -> Size {
  proved require lead_back(steps.keys()) and next < steps.size
  claim has_grown((old steps).keys(), steps.keys()) and result < steps.size
  claim is_rest_of(steps.keys(), result, parts, 0, next)

  var first = next
  for at, part in reverse parts {
    // The steps from `first` on spell the parts that are done, and then go on to `next`.
    invariant is_rest_of(steps.keys(), first, parts, at, next)

    spec earlier = steps.keys()
    spec second = first
    first = add(part, first, edit steps)
    proof one_more_part(earlier, steps.keys(), first, second, parts, at, next)
  }

  first
}

fn add_choices(choices: [Node], next: Size, edit steps: Set<Step>) -> List<Size> {
  proved require lead_back(steps.keys()) and next < steps.size
  claim has_grown((old steps).keys(), steps.keys())
  claim are_routes(steps.keys(), result, choices, next)

  var firsts = List<Size>()
  for choice in choices {
    spec earlier = steps.keys()
    firsts.push(add(choice, next, edit steps))
    proof still_routes(earlier, steps.keys(), choices, next)
  }

  firsts
}

// A step that's already there is used again, so patterns that end alike share their last steps.
fn add_step(take step: Step, edit steps: Set<Step>) -> Size {
  proved require lead_back(steps.keys()) and step.leads_below(steps.size)
  claim has_grown((old steps).keys(), steps.keys())
  claim result < steps.size and identical(steps.keys()[result], old step)

  position_of(step, edit steps)
}

// What can come next from some places.
pub data Exits {
  is_end: Bool = false,
  texts: List<Place> = [],
  numbers: List<NumberExit> = [],
  unopened: List<Place> = [],  // Brackets that weren't looked into.
}

pub data NumberExit { range: read Range, next: Size }

pub spec fn Routes.spells_number(self, exit: NumberExit, name: [u8], from: Int) -> Bool {
  any to in from..=name.size {
    0 <= from
      and exit.range.includes(name[from..to])
      and @spells(Place { step: exit.next }, name, to)
  }
}

pub spec fn Routes.any_exit_spells(self, exits: Exits, name: [u8], from: Int) -> Bool {
  (exits.is_end and from == name.size)
    or @any_spells(exits.texts, name, from)
    or @any_spells(exits.unopened, name, from)
    or any exit in exits.numbers { @spells_number(exit, name, from) }
}

// Leaves brackets unopened if they have more than `most_choices`.
pub fn Routes.exits(self, places: [Place], most_choices: Int) -> Exits {
  claim every name: List<u8> {
    every from in 0..=name.size {
      @any_exit_spells(result, name, from) == @any_spells(places, name, from)
    }
  }

  // Taking the last place first brings repeats together, so that each is followed only once.
  var exits = Exits {}, waiting = Heap<Place>()
  add_waiting(places, edit waiting)
  while waiting.pop(is_later) is some(place) {
    invariant every name: List<u8> {
      every from in 0..=name.size {
        (@any_exit_spells(exits, name, from) or @any_spells(waiting.items(), name, from))
          == @any_spells(places, name, from)
      }
    }

    if waiting.peek() != place {
      add_waiting(@look_into(place, most_choices, edit exits), edit waiting)
    }
  }

  exits
}

// Adds the place to the exits, or else returns its choices.
fn Routes.look_into(self, place: Place, most_choices: Int, edit exits: Exits) -> List<Place> {
  from self

  claim every name: List<u8> {
    every from in 0..=name.size {
      (@any_exit_spells(exits, name, from) or @any_spells(result, name, from))
        == (@any_exit_spells(old exits, name, from) or @spells(place, name, from))
    }
  }

  match @steps[place.step] {
    :end => exits.is_end = true
    :text(_, _) => exits.texts.push(place)
    :number(range, next) => exits.numbers.push(NumberExit { range, next })
    :fork(choices) if choices.size > most_choices => exits.unopened.push(place)
    :fork(choices) => return choices.map(step => Place { step })
  }

  []
}

fn add_waiting(places: [Place], edit waiting: Heap<Place>) {
  claim every place: Place {
    waiting.items().has(place) == ((old waiting).items().has(place) or places.has(place))
  }

  for place in places { waiting.push(place, is_later) }
}

fn is_later(a: Place, b: Place) -> Bool { (a.step, a.offset) > (b.step, b.offset) }

// Returns what's left of the text at a place, or nothing if it isn't in a text.
pub fn Routes.text_at(self, place: Place) -> [u8] {
  claim result == text_left(@steps, place)

  if @steps[place.step] is :text(text, _) { text[place.offset..] } else { [] }
}

// Returns the text that comes next at all of the places, and the places that come after it.
pub fn Routes.past_shared_text(self, places: [Place]) -> (List<u8>, List<Place>) {
  claim every name: List<u8> {
    every from in 0..=name.size {
      @any_spells(places, name, from)
        == (has_at(name, from, result.0) and @any_spells(result.1, name, from + result.0.size))
    }
  }

  var shared = @text_at(places[0])
  for place in places { shared = shared.common_prefix(@text_at(place)) }

  var after = List<Place>()
  for at, place in places {
    invariant after.size == at
      and every index in 0..at { is_after(@steps, places[index], shared, after[index]) }

    after.push(@after(place, shared))
  }

  (shared, after)
}

fn Routes.after(self, place: Place, text: [u8]) -> Place {
  proved require text.is_prefix_of(text_left(@steps, place))
  claim is_after(@steps, place, text, result)

  :text(whole, next) = @steps[place.step] else return place
  offset = place.offset + text.size
  if offset == whole.size { Place { step: next } } else { Place { step: place.step, offset } }
}

// Whether no route from this step starts with a digit.
pub spec fn Routes.refuses_digit(self, step: Size) -> Bool {
  every name: List<u8> {
    every from in 0..name.size {
      if name[from].is_digit() { not @spells(Place { step }, name, from) }
    }
  }
}

pub fn Routes.may_take_digit(self, step: Size) -> Bool {
  claim result or @refuses_digit(step)

  match @steps[step] {
    :end => false
    :text([first, ..], _) => first.is_digit()
    else => true
  }
}
