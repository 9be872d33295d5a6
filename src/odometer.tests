fn names(pattern: Str) -> Text {
  root = syntax.parse(pattern)
  var all = List<Text>()
  for name in Odometer(root) { all.push(name) }
  all.join(" ")
}

test "a pattern with no bracket is one name" { expect names("db-1.east") == "db-1.east" }

test "choices come in the order written, and the rightmost bracket changes fastest" {
  expect names("web[01-05/2].[west,east]")
    == "web01.west web01.east web03.west web03.east web05.west web05.east"
  expect names("n[9,1-2,007]") == "n9 n1 n2 n007"
}

test "choices nest, and may be empty" {
  expect names("[web[1-2],db,lb[a,b[1-2]]][,-old]")
    == "web1 web1-old web2 web2-old db db-old lba lba-old lbb1 lbb1-old lbb2 lbb2-old"
}

test "the first name comes without making the others" {
  root = syntax.parse("n[1-1000000000000000000]")
  var odometer = Odometer(root)
  expect odometer.next() == "n1"
  expect odometer.next() == "n2"
}
