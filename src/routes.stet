// Patterns as routes through a list of steps. A pattern stands for a name if some route from its
// first step spells that name. So all that's left to match of a pattern is known from one place.
import ./ranges { Range }
import ./syntax { Node }

// Each step leads only to earlier ones in the list.
type Step =
  | end
  | text(List<u8>, next: Size)  // This is in lower case.
  | number(Range, next: Size)
  | fork(choices: List<Size>)

// A step, and how much of it has been matched if it's a text.
pub data Place { step: Size, offset: Size = 0 }

pub type Routes { steps: List<Step>, pub readonly starts: List<Place> }

pub fn Routes.new(patterns: [Node]) -> Routes {
  var steps = Set<Step>()
  end = add_step(:end, edit steps)
  starts = add_choices(patterns, end, edit steps).map(step => Place { step })
  Routes { steps: steps.into_list(), starts }
}

pub fn Routes.step_count(self) -> Size { @steps.size }

// Adds steps that spell the node and then go on to `next`, and returns the first of them.
fn add(node: Node, next: Size, edit steps: Set<Step>) -> Size {
  match node {
    :text(text) if text.is_empty() => next
    :text(text) => add_step(:text(text.bytes.lower_ascii(), next), edit steps)
    :range(range) => add_step(:number(range, next), edit steps)
    :sequence(parts) => add_parts(parts, next, edit steps)
    :bracket(_, [only]) => add(only, next, edit steps)
    :bracket(_, choices) => add_step(:fork(add_choices(choices, next, edit steps)), edit steps)
  }
}

fn add_parts(parts: [Node], next: Size, edit steps: Set<Step>) -> Size {
  var first = next
  for part in reverse parts { first = add(part, first, edit steps) }

  first
}

fn add_choices(choices: [Node], next: Size, edit steps: Set<Step>) -> List<Size> {
  var firsts = List<Size>()
  for choice in choices { firsts.push(add(choice, next, edit steps)) }

  firsts
}

// A step that's already there is used again, so patterns that end alike share their last steps.
fn add_step(take step: Step, edit steps: Set<Step>) -> Size {
  if steps.position(step) is some(at) { return at }
  steps.put(step)
  steps.size - 1
}

// What can come next from some places, and the place that each of those things leads to.
pub data Exits {
  is_end: Bool = false,
  texts: List<TextExit> = [],
  numbers: List<NumberExit> = [],
  unopened: List<Place> = [],  // Brackets that weren't looked into.
}

pub data TextExit { text: [u8], from: Place, next: Size }
pub data NumberExit { range: read Range, next: Size }

// Leaves brackets unopened if they have more choices than `longest`.
pub fn Routes.exits(self, places: [Place], longest: Int) -> Exits {
  var exits = Exits {}, reached = Set.of(places), done = 0
  while done < reached.size {
    place = copy reached.key_at(done)
    done += 1
    match @steps[place.step] {
      :end => exits.is_end = true
      :text(text, next) =>
        exits.texts.push(TextExit { text: text[place.offset..], from: place, next })
      :number(range, next) => exits.numbers.push(NumberExit { range, next })
      :fork(choices) if choices.size > longest => exits.unopened.push(place)
      :fork(choices) => for step in choices { reached.add(Place { step }) }
    }
  }

  exits
}

// Returns the place that comes after this many of the text's bytes.
pub fn TextExit.after(self, count: Size) -> Place {
  if count == @text.size { return Place { step: @next } }
  Place { step: @from.step, offset: @from.offset + count }
}

// Returns false only if no route from this step starts with a digit.
pub fn Routes.may_take_digit(self, step: Size) -> Bool {
  match @steps[step] {
    :end => false
    :text(text, _) => text[0].is_digit()
    :number(_, _) | :fork(_) => true
  }
}
