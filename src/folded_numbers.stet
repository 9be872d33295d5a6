// Writes the numbers that a folded line has in one place.
import big { Nat }
import system
import ./ranges { padded }

// A range, or a lone number if its ends are the same.
data Choice { first: Str, last: Str, step: Nat? = none }

const fewest_for_step = 3

// The numbers have to be different, and ordered by how many digits they have and then by value.
pub fn write(numbers: [Str], has_steps: Bool) -> Text {
  if numbers is [only] { return only }
  var choices = as_ranges(numbers)
  if has_steps { choices = with_steps(choices) }
  "[{choices.map(choice => choice.text()).join(",")}]"
}

// A range's numbers needn't be next to each other in the list, as in 8, 9, 08, 09, 10.
fn as_ranges(numbers: [Str]) -> List<Choice> {
  listed = Set.of(numbers)
  one = Nat.from_u64(1)
  var choices = List<Choice>(), is_used = List.filled(numbers.size, false)
  for at, first in numbers {
    if is_used[at] { continue }
    var last = first, value = value_of(first)
    loop {
      value = value.add(one)
      next = listed.position(padded(value, first.size)) else break
      if is_used[next] { break }
      is_used[next] = true
      last = numbers[next]
    }

    choices.push(Choice { first, last })
  }

  choices
}

fn with_steps(choices: [Choice]) -> List<Choice> {
  var stepped = List<Choice>(), at = 0
  while at < choices.size {
    (choice, count) = leading_step(choices[at..]) else (choices[at], 1)
    stepped.push(choice)
    at += count
  }

  stepped
}

// Returns the longest stepped range that gives the first of these choices, and how many it gives.
fn leading_step(choices: [Choice]) -> (Choice, Int)? {
  if choices.size < fewest_for_step or not choices[0].is_lone() { return none }
  first = choices[0].first
  var value = value_of(first), count = 1

  // In 7,07,007 the step would be 0, which isn't allowed.
  step = try value_of(choices[1].first).checked_sub(value)
  if step.is_zero() { return none }
  for choice in choices[1..] {
    value = value.add(step)
    if not choice.is_lone() or choice.first != padded(value, first.size) { break }
    count += 1
  }

  if count < fewest_for_step { return none }
  (Choice { first, last: choices[count - 1].first, step }, count)
}

fn value_of(number: Str) -> Nat {
  Nat.parse_decimal(number, system.no_limit) else panic("a number is a run of digits")
}

fn Choice.is_lone(self) -> Bool { @first == @last }

fn Choice.text(self) -> Text {
  if @is_lone() { return @first }
  if @step is some(step) { "{@first}-{@last}/{step}" } else { "{@first}-{@last}" }
}
