// Numeric ranges, such as 008-120/4. Their numbers may be of any size, so that a huge range is
// counted and matched like any other.
import big { Nat }
import system

pub type Range { first: Nat, last: Nat, step: Nat, width: Size }
  claim @first.value() <= @last.value() and @step.value() > 0

pub table Flaw | message: Str {
  malformed    | "a range is written FIRST-LAST or FIRST-LAST/STEP, as in 1-9 or 01-20/2"
  backward     | "this range ends before it starts"
  zero_step    | "a range's step has to be at least 1"
  mixed_widths | "the ends of this range are padded differently; write 001-010 or 1-10"
}

fn parse_number(digits: Str) -> Nat {
  Nat.parse_decimal(digits, system.no_limit) else fail Flaw.malformed
}

// Reads FIRST-LAST or FIRST-LAST/STEP. Every number is padded to the width of FIRST.
pub fn parse(text: Str) -> Range {
  (ends, step_digits) = text.cut('/')
  (first_digits, some(last_digits)) = ends.cut('-') else fail Flaw.malformed
  first = parse_number(first_digits)
  last = parse_number(last_digits)
  step = parse_number(step_digits else "1")
  width = first_digits.size

  if first.compare(last) > 0 { fail Flaw.backward }
  if step.is_zero() { fail Flaw.zero_step }

  // In 1-010 or 001-10, one end couldn't come out as it's written.
  if padded(last, width) != last_digits { fail Flaw.mixed_widths }

  Range { first, last, step, width }
}

fn padded(number: Nat, width: Size) -> Text { number.decimal().pad_start(width, '0') }

// Returns how many numbers the range has.
pub fn Range.count(self) -> Nat {
  distance = @last.checked_sub(@first) else panic("a range never runs backward")
  steps = distance.div_rem(@step) else panic("a step is never 0")
  steps.quotient.add(Nat.from_u64(1))
}

// Returns the number that's `index` steps after the first, with its padding.
pub fn Range.number_at(self, index: u64) -> Text {
  padded(@first.add(@step.mul(Nat.from_u64(index))), @width)
}

// Returns true if `digits` is one of the range's numbers, with just the padding that it has there.
pub fn Range.has(self, digits: Str) -> Bool {
  if digits.size < @width { return false }
  number = Nat.parse_decimal(digits, system.no_limit) else return false
  if number.compare(@last) > 0 { return false }
  distance = number.checked_sub(@first) else return false
  steps = distance.div_rem(@step) else panic("a step is never 0")
  steps.remainder.is_zero() and padded(number, @width) == digits
}
