fn chosen(line: Str, name_count: Int) -> List<Int> {
  choose(line.words().map(word => syntax.parse(word)), name_count).keys().sorted()
}

test "an exclusion is expanded only if there are enough names to pay for that" {
  expect chosen("a b[1-100] c[1-999999]", 0) == [0]
  expect chosen("a b[1-100] c[1-999999]", 10_000) == [0, 1]
  expect chosen("a b[1-100] c[1-999999]", Int.max_value()) == [0, 1, 2]
}

test "what's expanded has to fit in memory, and the smallest go first" {
  expect chosen("a[1-2500000] b[1-1000000] c[1-9] d[1-{"9".repeat(40)}]", Int.max_value()) == [1, 2]
  expect chosen("{"a".repeat(1000)}[1-1000000] [1-1000000]", Int.max_value()) == [1]
}
