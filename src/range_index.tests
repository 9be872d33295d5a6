// Tags each range with its position, divided by `per_tag`.
fn indexed(texts: [Text], per_tag: Int = 1) -> (RangeIndex, List<List<Size>>) {
  build(List.filled_by(texts.size, at => Entry(ranges.parse(texts[at]), at / per_tag)))
}

// Returns the positions of the ranges that have the number.
fn found(texts: [Text], digits: Str) -> List<Size> {
  (index, groups) = indexed(texts)
  index.groups_with(digits).flat_map(group => groups[group]).sorted()
}

test "a number is found in just the ranges that count to it" (drawn: [(u8, u8, u8, u8)]) {
  var texts = List<Text>(), counted = List<List<Text>>()
  for (first, length, skip, padding) in drawn.first_items(12) {
    (last, step, width) = (Int(first) + length, Int(skip % 4) + 1, Int(padding % 4))
    texts.push("{first.zero_pad(width)}-{last.zero_pad(width)}/{step}")
    counted.push(List.filled_by(length / step + 1, at => (first + at * step).zero_pad(width)))
  }

  (index, groups) = indexed(texts)
  for number in 0..520 {
    for digits in ["{number}", number.zero_pad(2), number.zero_pad(3)] {
      positions = List.filled_by(texts.size, at => Size(at))
      expect index.groups_with(digits).flat_map(group => groups[group]).sorted()
        == positions.filter(at => counted[at].has(digits))
    }
  }
}

test "numbers and steps may be larger than a machine word" {
  zeros = "0".repeat(30)
  texts: List<Text> = ["1-9{zeros}/2", "0-9{zeros}/2{zeros}", "5-4{zeros}"]
  expect found(texts, "7") == [0, 2]
  expect found(texts, "4{zeros}") == [1, 2]
  expect found(texts, each("5{zeros}", "10{zeros}", "07")) == []
}

test "a thousand ranges that overlap are found in a few groups" {
  (index, groups) = indexed(List.filled_by(1000, at => "{at}-{5000 + at}"))
  expect index.groups_with("998").sum(group => groups[group].size) == 999
  expect index.groups_with("998").size <= 12
}

test "ranges with one tag are joined where they overlap, and nowhere else" {
  (index, _) = indexed(List.filled_by(1000, at => "{at}-{5000 + at}"), per_tag: 1000)
  expect index.groups_with(each("0", "998", "5999")).size == 1

  (apart, _) = indexed(["1-9", "2-4", "11-15/2", "14-20/2", "018-030/2"], per_tag: 5)
  expect apart.groups_with(each("9", "15", "16", "20", "030")).size == 1
  expect apart.groups_with(each("10", "12", "17", "22", "016")).is_empty()
}
