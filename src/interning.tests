test "a value keeps the position that it was first given" {
  var values = Set<Text>()
  expect ["a", "b", "a", "c", "b"].map(value => position_of(value, edit values)) == [0, 1, 0, 2, 1]
}
