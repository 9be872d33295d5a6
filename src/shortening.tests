import ./model

test "a name loses its first dot and all that follows" {
  expect shorten("Node007.dc1.example.com") == "Node007"
  expect shorten(each("db", "db.", "db..", "db.1")) == "db"
  expect shorten("3.pool.example") == "3"
  expect shorten("10-1.2") == "10-1"
  expect shorten("10.0.0.7.example") == "10"
}

test "an address stays whole, and so does a name that starts with a dot" {
  name = each("10.0.0.7", "010.999", "7", "7.", "1..2", ".", ".7", ".hidden.example")
  expect shorten(name) == name
}

test "every name of up to five characters is cut as the model cuts it" {
  var pattern = ""
  for _ in 0..5 {
    pattern.add("[a,B,0,9,.,_]")
    for name in model.expanded(pattern) { expect shorten(name) == model.short(name) }
  }
}
