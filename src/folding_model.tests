// A slow and obvious version of folding, which follows the rules in README.md one by one. It calls
// nothing of the real code, and its numbers have to fit in an Int.

// The numbers in each place.
type Line = List<List<Text>>

pub fn folded(names: [Text], has_steps: Bool) -> List<Text> {
  var output = List<Text>()
  for shape, family in names.group_by(name => taken_apart(name).0) {
    var lines: List<Line> = family.map(name => taken_apart(name).1.map(number => [number]))
    for place in reverse 0..shape.count("#") { lines = merged_in(lines, place) }
    for line in lines.sorted_by(line => line.map(numbers => rank(numbers[0]))) {
      var text = ""
      for place, piece in shape.split('#').list() {
        text.add(piece)
        if place < line.size { text.add(bracket(line[place], has_steps)) }
      }

      output.push(text)
    }
  }

  output
}

// Returns the name with # in place of each number, and the numbers.
fn taken_apart(name: Str) -> (Text, List<Text>) {
  var shape = "", numbers = List<Text>()
  for run in name.bytes.chunks_by(byte => byte.is_digit()) {
    shape.add(if run[0].is_digit() { "#" } else { run.utf8_lossy() })
    if run[0].is_digit() { numbers.push(run.utf8_lossy()) }
  }

  (shape, numbers)
}

fn merged_in(lines: [Line], place: Int) -> List<Line> {
  lines.group_by(line => line[..place] + line[place + 1..]).map((_, alike) => {
    var line = copy alike[0]
    line[place] = alike.flat_map(each => each[place]).sorted_by(number => rank(number))
    line
  })
}

fn rank(number: Str) -> (Int, Int) { (number.size, whole(number)) }

fn whole(number: Str) -> Int { number.to_int() else panic("the number is small") }

pub fn bracket(numbers: [Text], has_steps: Bool) -> Text {
  if numbers.size == 1 { return numbers[0] }
  var unused = numbers.sorted_by(number => rank(number)), choices = List<Text>()
  while not unused.is_empty() {
    first = unused.remove(0)
    var last = copy first
    while unused.find((whole(last) + 1).zero_pad(first.size)) is some(at) {
      last = unused.remove(at)
    }

    choices.push(if last == first { first } else { "{first}-{last}" })
  }

  "[{(if has_steps { stepped(choices) } else { choices }).join(",")}]"
}

// Tries each stepped range that could start the list, from the longest down.
fn stepped(choices: [Text]) -> List<Text> {
  if choices.is_empty() { return [] }
  for count in reverse 3..choices.size + 1 {
    run = choices[..count]
    if run.any(choice => choice.has('-')) { continue }
    step = whole(run[1]) - whole(run[0])
    given = List.filled_by(count, at => (whole(run[0]) + at * step).zero_pad(run[0].size))
    if step > 0 and given == run {
      return ["{run[0]}-{run[count - 1]}/{step}"] + stepped(choices[count..])
    }
  }

  [choices[0]] + stepped(choices[1..])
}
