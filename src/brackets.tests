fn plain(numbers: Str) -> Text { write(numbers.words().list()) }

test "one number has no bracket, and two are enough for a range" {
  expect plain("007") == "007"
  expect plain("1 2") == "[1-2]"
  expect plain("1 3") == "[1,3]"
  expect plain("0 1 2 4 6 7") == "[0-2,4,6-7]"
}

test "a range keeps the padding of its first number" {
  expect plain("08 09 10 11") == "[08-11]"
  expect plain("99 100") == "[99-100]"
  expect plain("1 02 003") == "[1,02,003]"
  expect plain("09 010") == "[09,010]"
  expect plain("0 00 01 000") == "[0,00-01,000]"
}

test "a number that two ranges could take goes to the first" {
  expect plain("8 9 08 09 10") == "[8-10,08-09]"
  expect plain("9 09 10 11") == "[9-11,09]"
  expect plain("99 099 100 101 0100") == "[99-101,099,0100]"
}

test "numbers may be larger than a machine word" {
  expect plain("18446744073709551615 18446744073709551616")
    == "[18446744073709551615-18446744073709551616]"

  (nines, power) = ("9".repeat(6000), "1{"0".repeat(6000)}")
  expect plain("{nines} {power}") == "[{nines}-{power}]"
}
