import ./folding_model

fn plain(numbers: Str) -> Text { write(numbers.words().list(), has_steps: false) }
fn stepped(numbers: Str) -> Text { write(numbers.words().list(), has_steps: true) }

test "one number has no bracket, and two are enough for a range" {
  expect plain("007") == "007"
  expect plain("1 2") == "[1-2]"
  expect plain("1 3") == "[1,3]"
  expect plain("0 1 2 4 6 7") == "[0-2,4,6-7]"
}

test "a range keeps the padding of its first number" {
  expect plain("08 09 10 11") == "[08-11]"
  expect plain("99 100") == "[99-100]"
  expect plain("1 02 003") == "[1,02,003]"
  expect plain("09 010") == "[09,010]"
  expect plain("0 00 01 000") == "[0,00-01,000]"
}

test "a number that two ranges could take goes to the first" {
  expect plain("8 9 08 09 10") == "[8-10,08-09]"
  expect plain("9 09 10 11") == "[9-11,09]"
  expect plain("99 099 100 101 0100") == "[99-101,099,0100]"
}

test "numbers may be larger than a machine word" {
  expect plain("18446744073709551615 18446744073709551616")
    == "[18446744073709551615-18446744073709551616]"

  (nines, power) = ("9".repeat(6000), "1{"0".repeat(6000)}")
  expect plain("{nines} {power}") == "[{nines}-{power}]"
}

test "three lone numbers or more make a stepped range, from the left" {
  expect plain("1 3 5") == "[1,3,5]"
  expect stepped("1 3 5") == "[1-5/2]"
  expect stepped("1 3") == "[1,3]"
  expect stepped("1 3 5 6 10 20 30 40 45 50") == "[1,3,5-6,10-40/10,45,50]"
  expect stepped("1 3 7 11") == "[1,3-11/4]"
  expect stepped("1 4 5 7 10") == "[1,4-5,7,10]"
  expect stepped("1 1{"0".repeat(30)}1 2{"0".repeat(30)}1")
    == "[1-2{"0".repeat(30)}1/1{"0".repeat(31)}]"
}

test "a step goes upward, and keeps the padding of its first number" {
  expect stepped("5 07 09 11") == "[5,07-11/2]"
  expect stepped("05 55 105") == "[05-105/50]"
  expect stepped("05 055 105") == "[05,055,105]"
  expect stepped("7 07 007") == "[7,07,007]"
  expect stepped("9 05 001") == "[9,05,001]"
}

test "every set of a few numbers is written as the model writes it" {
  all = "0 4 6 8 9 00 06 08 09 10 11 12".words().list()
  for mask in 1..1 << all.size {
    var numbers = List<Str>()
    for at, number in all {
      if ((mask >> at) & 1) == 1 { numbers.push(number) }
    }

    for has_steps in [false, true] {
      expect write(numbers, has_steps)
        == folding_model.bracket(numbers.map(number => "{number}"), has_steps)
    }
  }
}
