import ./generators { Piece }
import ./model

// Follows every route from the place, a byte of text at a time.
fn spelled(routes: Routes, place: Place) -> List<Text> {
  exits = routes.exits([place], Int.max_value())
  var names: List<Text> = if exits.is_end { [""] } else { [] }
  for exit in exits.texts {
    first = routes.text_at(exit)[..1]
    for rest in spelled(routes, routes.after(exit, first)) { names.push("{Char(first[0])}{rest}") }
  }

  for exit in exits.numbers {
    count = exit.range.count().to_u64() else panic("the model's ranges are small")
    for rest in spelled(routes, Place { step: exit.next }) {
      for at in 0..count { names.push("{exit.range.number_at(at)}{rest}") }
    }
  }

  names
}

test "the routes spell just the patterns' names, in lower case" (drawn: [List<Piece>]) {
  patterns = generators.patterns_from(drawn)
  routes = Routes(patterns.map(text => syntax.parse(text)))
  expect Set.of(routes.starts.flat_map(place => spelled(routes, place)))
    == Set.of(patterns.flat_map(text => model.expanded(text.lower_ascii())))
}

test "a long bracket is left unopened" {
  routes = Routes([syntax.parse("[a,b]"), syntax.parse("[c,d,e,f,g]")])
  exits = routes.exits(routes.starts, 4)
  expect exits.texts.size == 2 and exits.unopened == [routes.starts[1]]
}

test "patterns that end alike share their last steps" {
  routes = Routes(["a[1-9].dc", "b[1-9].DC", "A[1-9].dc"].map(text => syntax.parse(text)))
  expect routes.step_count() == 5 and routes.starts[0] == routes.starts[2]
}
