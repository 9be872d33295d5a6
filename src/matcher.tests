import ./generators { Piece }
import ./model

// Returns those of the names that match.
fn matched(pattern: Str, names: Str) -> Text {
  var matcher = Matcher([syntax.parse(pattern)])
  names.words().filter(name => matcher.matches(name)).join(" ")
}

test "the whole name has to match, in either case" {
  expect matched("web1", "web1 WEB1 web web10 aweb1") == "web1 WEB1"
  expect matched("[DB,web[a,b]][,-old]", "db web weba webb-old db-") == "db weba webb-old"
}

test "a range matches only on its steps, and with its own padding" {
  expect matched("n[3-12/3]", "n0 n3 n4 n03 n12 n15 n") == "n3 n12"
  expect matched("n[007-1000]", "n7 n07 n007 n0007 n006 n1000 n01000") == "n007 n1000"
}

test "a range may end in the middle of some digits" {
  expect matched("[1-20][0-5]0", "100 1100 2050 2150 160") == "100 1100 2050"
}

test "an astronomical pattern is matched at once" {
  expect matched("n[1-{"9".repeat(60)}/2]", "n7 n8") == "n7"
  expect matched("[a,aa,]".repeat(80) + "b", "{"a".repeat(80)}c {"a".repeat(80)}b")
    == "{"a".repeat(80)}b"
}

test "a name matches if any pattern expands to it" (drawn: [List<Piece>], others: [List<Piece>]) {
  patterns = generators.patterns_from(drawn)
  names = patterns.flat_map(text => model.expanded(text.lower_ascii()))
  var matcher = Matcher(patterns.map(text => syntax.parse(text)))
  for name in names + generators.patterns_from(others).flat_map(text => model.expanded(text)) {
    for near in [name.lower_ascii(), "{name.lower_ascii()}0", name[..name.size - 1].lower_ascii()] {
      expect matcher.matches(near) == names.has(near)
    }
  }
}

test "the answers are the same before a long bracket is built into a junction, and after" {
  odd = List.filled_by(200, at => "{2 * at + 1}").join(",")
  var matcher = Matcher(["n[{odd}]a", "n[{odd}]b", "n2c"].map(text => syntax.parse(text)))
  for number in 0..1000 {
    expect matcher.matches("n{number}a") == (number % 2 == 1 and number < 400)
    expect matcher.matches("n{number}c") == (number == 2)
  }

  expect not matcher.stops.any(stop => stop?.has_unopened else false)
}

test "the answers are the same after the states have been forgotten" {
  var matcher = Matcher(["a[1-9]x", "b[1-9]y"].map(text => syntax.parse(text)))
  expect matcher.matches("a1x")
  matcher.used_bytes = 2 * least_room_bytes
  expect matcher.matches("b1y") and not matcher.matches("b1x") and matcher.matches("a1x")
  expect matcher.used_bytes < least_room_bytes
}
