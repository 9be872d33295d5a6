import ./folding_model
import ./generators { Block }

fn folded(names: Str) -> Text {
  fold(names.words().map(name => "{name}"), has_steps: false).join(" ")
}

test "only names that differ in nothing but their numbers are folded" {
  expect folded("") == ""
  expect folded("WEB1 web2 web3") == "WEB1 web[2-3]"
  expect folded("n1.east n1.west") == "n1.east n1.west"
  expect folded("db db1 db2 db1-1") == "db db[1-2] db1-1"
  expect folded("1 2 1a 2a") == "[1-2] [1-2]a"
}

test "a number is a whole run of digits" {
  expect folded("n101 n102 n201 n202") == "n[101-102,201-202]"
  expect folded("n1a n10a n100a") == "n[1,10,100]a"
}

test "places are merged from the last to the first, once each" {
  expect folded("r1n1 r1n2 r2n1") == "r1n[1-2] r2n1"
  expect folded("r1n1 r1n2 r2n1 r2n2") == "r[1-2]n[1-2]"
  expect folded("1.1.1 1.2.1 2.1.1 2.2.2") == "1.[1-2].1 2.1.1 2.2.2"
  expect folded("1.1.1 1.2.2 2.1.1 2.2.3") == "[1-2].1.1 1.2.2 2.2.3"
}

test "lines aren't alike if their padding differs" {
  expect folded("r1s1 r1s2 r2s01 r2s02") == "r1s[1-2] r2s[01-02]"
}

test "families come as they first come up, and their lines by their first names" {
  expect folded("b2 a1 b1") == "b[1-2] a1"
  expect folded("r10n1 r02n2 r2n3 r9n1") == "r2n3 r[9-10]n1 r02n2"
  expect folded("r1n3.1 r1n20.2 r1n1.3") == "r1n1.3 r1n3.1 r1n20.2"
}

test "the lines match the model's" (blocks: [Block], variety: u8, has_steps: Bool) {
  names = generators.names_from(blocks, variety)
  expect fold(names, has_steps) == folding_model.folded(names, has_steps)
}

test "every set of the corners of a cube is folded as the model folds it" {
  corners: List<Text> = ["10.2.2", "10.2.1", "10.1.2", "10.1.1", "9.2.2", "9.2.1", "9.1.2", "9.1.1"]
  for mask in 0..256 {
    var names = List<Text>()
    for at, corner in corners {
      if ((mask >> at) & 1) == 1 { names.push(corner) }
    }

    expect fold(names, false) == folding_model.folded(names, false)
  }
}
