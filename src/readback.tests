import ./generators { Block }

const three_names: List<Text> = ["web1", "web2", "db07"]

fn accepts(lines: Str) -> Bool {
  is_faithful(lines.lines().map(line => "{line}"), three_names)
}

test "lines may stand for the names in any order" {
  expect accepts(each("web[1-2]\ndb07", "db07\nweb[2,1]", "[web1,db07,web2]"))
  expect is_faithful([], [])
}

test "a name can't be lost, added, repeated or spelled another way" {
  expect not accepts(each("", "web[1-2]", "web[1-3]\ndb07", "web[1-2]\ndb07\nweb1"))
  expect not accepts(each("web[1,1]\ndb07", "web[1-2]\ndb7", "web[1-2]\nDB07"))
}

test "each line has to be one pattern" {
  expect not accepts(each("web[1-2] db07", "web[1-2]\n!db07", "web[1-2]\n\ndb07", "web[1-2\ndb07"))
}

test "folded lines are accepted" (blocks: [Block], variety: u8, has_steps: Bool) {
  names = generators.names_from(blocks, variety)
  expect is_faithful(folding.fold(names, has_steps), names)
}
