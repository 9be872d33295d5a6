fn numbers(text: Str) -> Text {
  range = parse(text)
  count = range.count().to_u64() else panic("the range is too large to list")
  List.filled_by(Int(count), index => range.number_at(u64(index))).join(" ")
}

test "a range has both of its ends, unless the step passes over the last" {
  expect numbers("8-11") == "8 9 10 11"
  expect numbers("0-0") == "0"
  expect numbers("1-7/3") == "1 4 7"
  expect numbers("1-9/3") == "1 4 7"
  expect numbers("1-9/100") == "1"
}

test "numbers are padded to the width of the first" {
  expect numbers("007-010") == "007 008 009 010"
  expect numbers("00-02") == "00 01 02"
  expect numbers("08-108/50") == "08 58 108"
}

test "numbers may be larger than a machine word" {
  expect numbers("018446744073709551615-018446744073709551616")
    == "018446744073709551615 018446744073709551616"
  expect parse("1-1{"0".repeat(6000)}/2").count().decimal() == "5{"0".repeat(5999)}"
}

test "a flawed range is refused" {
  expect parse(each("1", "1-", "-1", "1-2-3", "1-2/", "1-2/3/4", "1-b", "1-+2")) fails :malformed
  expect parse("10-9") fails :backward
  expect parse(each("1-9/0", "1-9/00")) fails :zero_step
  expect parse(each("1-010", "001-10", "01-010", "0-00")) fails :mixed_widths
}

test "a range has the numbers that counting gives" (first: u8, last: u8, step: u8, width: u8) {
  digit_count = Int(width % 5)
  text = "{first.zero_pad(digit_count)}-{last.zero_pad(digit_count)}/{step}"
  if first > last {
    expect parse(text) fails :backward
  } else if step == 0 {
    expect parse(text) fails :zero_step
  } else {
    var counted = List<Text>(), number = Int(first)
    while number <= last {
      counted.push(number.zero_pad(digit_count))
      number += step
    }

    expect numbers(text) == counted.join(" ")
  }
}
