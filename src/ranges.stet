// Numeric ranges, such as 008-120/4. Their numbers may be of any size, so that a huge range is
// counted and matched like any other.
import big { Nat }
import system

pub type Range {
  pub readonly first: Nat,
  pub readonly last: Nat,
  pub readonly step: Nat,
  pub readonly width: Size,
}
  claim @first.value() <= @last.value() and @step.value() > 0

// A number of any size, for a claim to range over or a proof to keep.
pub spec data Number { value: Int }

// How many of first, first + step, first + 2 * step and so on aren't past the last.
pub spec fn Range.exact_count(self) -> Int {
  claim result >= 1

  (@last.value() - @first.value()) / @step.value() + 1
}

// Whether `digits` spells one of those numbers, padded with zeros to the range's width.
pub spec fn Range.includes(self, digits: [u8]) -> Bool {
  claim if result {
    digits.size > 0 and every digit in digits { '0' <= digit <= '9' }
  }

  number = value_of_digits(digits, 10)
  @first.value() <= number <= @last.value()
    and (number - @first.value()) % @step.value() == 0
    and digits == zero_padded(number, @width)
}

// The number that's `index` steps after the first, with its padding.
pub spec fn Range.exact_number(self, index: Int) -> [u8] {
  zero_padded(@first.value() + index * @step.value(), @width)
}

pub table Flaw | message: Str {
  malformed    | "a range is two numbers and an optional step, as in 1-9 or 01-20/2"
  backward     | "this range ends before it starts"
  zero_step    | "a range's step has to be at least 1"
  mixed_widths | "the ends of this range are padded differently; write 001-010 or 1-10"
}

fn parse_number(digits: Str) -> Nat {
  Nat.parse_decimal(digits, system.no_limit) else fail Flaw.malformed
}

pub spec fn is_number(digits: [u8]) -> Bool {
  digits.size > 0 and every digit in digits { '0' <= digit <= '9' }
}

// Whether a range may be written with these three numbers.
spec fn is_sound(first: [u8], last: [u8], step: [u8]) -> Bool {
  is_number(first)
    and is_number(last)
    and is_number(step)
    and value_of_digits(first, 10) <= value_of_digits(last, 10)
    and value_of_digits(step, 10) > 0
    and zero_padded(value_of_digits(last, 10), first.size) == last
}

// The three numbers of FIRST-LAST or FIRST-LAST/STEP.
spec fn first_in(text: [u8]) -> [u8] { text.cut('/').0.cut('-').0 }
spec fn last_in(text: [u8]) -> [u8] { text.cut('/').0.cut('-').1 else [] }
spec fn step_in(text: [u8]) -> [u8] { text.cut('/').1 else "1".bytes }

// Whether the text has this range's step, and both of its ends exactly as they come out.
pub spec fn Range.is_written_as(self, text: [u8]) -> Bool {
  is_sound(first_in(text), last_in(text), step_in(text))
    and @width == first_in(text).size
    and zero_padded(@first.value(), @width) == first_in(text)
    and zero_padded(@last.value(), @width) == last_in(text)
    and @step.value() == value_of_digits(step_in(text), 10)
}

// Reads FIRST-LAST or FIRST-LAST/STEP. Every number is padded to the width of FIRST.
pub fn parse(text: Str) -> Range {
  claim succeeds == is_sound(first_in(text), last_in(text), step_in(text))
  claim if succeeds { result.is_written_as(text) }

  (ends, step_digits) = text.cut('/')
  (first_digits, some(last_digits)) = ends.cut('-') else fail Flaw.malformed
  first = parse_number(first_digits)
  last = parse_number(last_digits)
  step = parse_number(step_digits else "1")
  width = first_digits.size

  if first.compare(last) > 0 { fail Flaw.backward }
  if step.is_zero() { fail Flaw.zero_step }

  // In 1-010 or 001-10, one end couldn't come out as it's written.
  if padded(last, width) != last_digits { fail Flaw.mixed_widths }

  proof padding_restores(first_digits.bytes)
  Range { first, last, step, width }
}

pub fn padded(number: Nat, width: Size) -> Text {
  claim result == zero_padded(number.value(), width)

  proof digits_are_characters(number.decimal().bytes)
  number.decimal().pad_start(width, '0')
}

// Whether a number has just the leading zeros that this width gives it.
pub fn is_padded(digits: Str, width: Size) -> Bool {
  claim if is_number(digits) {
    result == (digits.bytes == zero_padded(value_of_digits(digits, 10), width))
  } by {
    padding_restores(digits.bytes)
  }

  digits.size == width or (digits.size > width and (digits.size == 1 or digits[0] != '0'))
}

// The width that its numbers are padded to, which is 1 if none of them needs a leading zero.
pub fn Range.padding(self) -> Size {
  claim every number: Number {
    if number.value >= @first.value() {
      zero_padded(number.value, result) == zero_padded(number.value, @width)
    }
  } by {
    larger_is_longer(@first.value(), number.value)
  }

  if @first.decimal().size < @width { @width } else { 1 }
}

// Returns how many numbers the range has.
pub fn Range.count(self) -> Nat {
  claim result.value() == @exact_count()

  distance = @last.checked_sub(@first) else panic("a range never runs backward")
  steps = distance.div_rem(@step) else panic("a step is never 0")
  steps.quotient.add(Nat.from_u64(1))
}

pub fn Range.most_digits(self) -> Size { padded(@last, @width).size }

// Returns the number that's `index` steps after the first, with its padding.
pub fn Range.number_at(self, index: u64) -> Text {
  claim result == @exact_number(index)
  claim @includes(result) == (index < @exact_count())

  proof padding_keeps_value(@first.value() + index * @step.value(), @width)
  padded(@first.add(@step.mul(Nat.from_u64(index))), @width)
}

// The numbers that a range matches are just the ones that it lists.
pub proof fn includes_its_numbers(range: Range, digits: [u8]) {
  claim range.includes(digits)
    == any index in 0..range.exact_count() { digits == range.exact_number(index) }

  found = (value_of_digits(digits, 10) - range.first.value()) / range.step.value()
  prove if range.includes(digits) {
    0 <= found < range.exact_count() and digits == range.exact_number(found)
  }

  prove every index in 0..range.exact_count() { range.includes(range.exact_number(index)) } by {
    padding_keeps_value(range.first.value() + index * range.step.value(), range.width)
  }
}

proof fn digits_are_characters(digits: [u8]) {
  require every digit in digits { '0' <= digit <= '9' }
  claim digits.char_count() == digits.size

  if digits.size > 0 { digits_are_characters(digits[..digits.size - 1]) }
}

proof fn leading_zeros_add_nothing(zeros: [u8], digits: [u8]) {
  require every zero in zeros { zero == '0' }
  claim value_of_digits(zeros + digits, 10) == value_of_digits(digits, 10)

  if digits.size > 0 {
    leading_zeros_add_nothing(zeros, digits[..digits.size - 1])
  } else if zeros.size > 0 {
    leading_zeros_add_nothing(zeros[..zeros.size - 1], digits)
  }
}

proof fn padding_keeps_value(number: Int, width: Int) {
  require number >= 0
  claim value_of_digits(zero_padded(number, width), 10) == number
}

proof fn padding_restores(digits: [u8]) {
  require digits.size > 0, every digit in digits { '0' <= digit <= '9' }
  claim zero_padded(value_of_digits(digits, 10), digits.size) == digits

  if digits.size > 1 and digits[0] == '0' {
    padding_restores(digits[1..])
    leading_zeros_add_nothing(digits[..1], digits[1..])
  }
}

proof fn larger_is_longer(small: Int, large: Int) {
  require 0 <= small <= large
  claim decimal(small).size <= decimal(large).size

  if small >= 10 { larger_is_longer(small / 10, large / 10) }
}
