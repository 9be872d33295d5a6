// Patterns as routes through a list of steps. A pattern stands for a name if some route from its
// first step spells that name. So all that's left to match of a pattern is known from one place.
import ./ranges { Range }
import ./syntax { Node }

// Each step leads only to earlier ones in the list.
type Step =
  | end
  | text(List<u8>, next: Size)  // This is in lower case.
  | number(Range, next: Size)
  | fork(choices: List<Size>, length: Size)  // The length is how many steps the bracket has.

// A step, and how much of it has been matched if it's a text.
pub data Place { step: Size, offset: Size = 0 }

pub type Routes { steps: List<Step>, pub readonly starts: List<Place> }

pub fn Routes.new(patterns: [Node]) -> Routes {
  var steps: List<Step> = [:end]
  starts = add_choices(patterns, 0, edit steps).map(step => Place { step })

  Routes { steps, starts }
}

pub fn Routes.step_count(self) -> Size { @steps.size }

// Adds steps that spell the node and then go on to `next`, and returns the first of them.
fn add(node: Node, next: Size, edit steps: List<Step>) -> Size {
  match node {
    :text(text) => {
      if text.is_empty() { return next }
      steps.push(:text(text.bytes.lower_ascii(), next))
    }
    :range(range) => steps.push(:number(range, next))
    :sequence(parts) => return add_parts(parts, next, edit steps)
    :bracket(_, choices) => {
      earlier = steps.size
      firsts = add_choices(choices, next, edit steps)
      if firsts is [only] { return only }
      steps.push(:fork(firsts, steps.size - earlier + firsts.size))
    }
  }

  steps.size - 1
}

fn add_parts(parts: [Node], next: Size, edit steps: List<Step>) -> Size {
  var first = next
  for part in reverse parts { first = add(part, first, edit steps) }

  first
}

fn add_choices(choices: [Node], next: Size, edit steps: List<Step>) -> List<Size> {
  var firsts = List<Size>()
  for choice in choices { firsts.push(add(choice, next, edit steps)) }

  firsts
}

// What can come next from some places, and the place that each of those things leads to.
pub data Exits {
  is_end: Bool = false,
  texts: List<TextExit> = [],
  numbers: List<NumberExit> = [],
  unopened: List<Place> = [],  // Brackets that weren't looked into.
}

pub data TextExit { text: [u8], from: Place, next: Size }
pub data NumberExit { range: read Range, next: Size }

// Leaves brackets unopened if they're longer than `longest`.
pub fn Routes.exits(self, places: [Place], longest: Int) -> Exits {
  var exits = Exits {}, reached = Set.of(places), done = 0
  while done < reached.size {
    place = copy reached.key_at(done)
    done += 1
    match @steps[place.step] {
      :end => exits.is_end = true
      :text(text, next) =>
        exits.texts.push(TextExit { text: text[place.offset..], from: place, next })
      :number(range, next) => exits.numbers.push(NumberExit { range, next })
      :fork(_, length) if length > longest => exits.unopened.push(place)
      :fork(choices, _) => for step in choices { reached.add(Place { step }) }
    }
  }

  exits
}

// Returns the place that comes after this many of the text's bytes.
pub fn TextExit.after(self, count: Size) -> Place {
  if count == @text.size { return Place { step: @next } }
  Place { step: @from.step, offset: @from.offset + count }
}
