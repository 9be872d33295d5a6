// Returns those of the names that match.
fn matched(pattern: Str, names: Str) -> Text {
  root = syntax.parse(pattern)
  names.words().filter(name => matches(root, name)).join(" ")
}

test "the whole name has to match, in either case" {
  expect matched("web1", "web1 WEB1 web web10 aweb1") == "web1 WEB1"
  expect matched("[DB,web[a,b]][,-old]", "db web weba webb-old db-") == "db weba webb-old"
}

test "a range matches only on its steps, and with its own padding" {
  expect matched("n[3-12/3]", "n0 n3 n4 n03 n12 n15 n") == "n3 n12"
  expect matched("n[007-1000]", "n7 n07 n007 n0007 n006 n1000 n01000") == "n007 n1000"
}

test "a range may end in the middle of some digits" {
  expect matched("[1-20][0-5]0", "100 1100 2050 2150 160") == "100 1100 2050"
}

test "an astronomical pattern is matched at once" {
  expect matched("n[1-{"9".repeat(60)}/2]", "n7 n8") == "n7"
  expect matched("[a,aa,]".repeat(80) + "b", "{"a".repeat(80)}c {"a".repeat(80)}b")
    == "{"a".repeat(80)}b"
}
