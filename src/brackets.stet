// Writes the numbers that a folded line has in one place.
import big { Nat }
import system
import ./ranges { padded }

// A range, or a lone number if its ends are the same.
data Choice { first: Str, last: Str }

// The numbers have to be different, and ordered by how many digits they have and then by value.
pub fn write(numbers: [Str]) -> Text {
  if numbers is [only] { return only }
  "[{as_ranges(numbers).map(choice => choice.text()).join(",")}]"
}

// A range's numbers needn't be next to each other in the list, as in 8, 9, 08, 09, 10.
fn as_ranges(numbers: [Str]) -> List<Choice> {
  listed = Set.of(numbers)
  one = Nat.from_u64(1)
  var choices = List<Choice>(), is_used = List.filled(numbers.size, false)
  for at, first in numbers {
    if is_used[at] { continue }
    var last = first, value = value_of(first)
    loop {
      value = value.add(one)
      next = listed.position(padded(value, first.size)) else break
      if is_used[next] { break }
      is_used[next] = true
      last = numbers[next]
    }

    choices.push(Choice { first, last })
  }

  choices
}

fn value_of(number: Str) -> Nat {
  Nat.parse_decimal(number, system.no_limit) else panic("a number is a run of digits")
}

fn Choice.is_lone(self) -> Bool { @first == @last }

fn Choice.text(self) -> Text {
  if @is_lone() { @first } else { "{@first}-{@last}" }
}
