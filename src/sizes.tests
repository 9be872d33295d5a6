// Returns the total, and the pattern that's to blame with its bracket marked.
fn verdict(line: Str, limit: Limit) -> Text {
  patterns = line.words().list()
  roots = patterns.map(pattern => syntax.parse(pattern))
  check(roots, limit) catch e {
    text = patterns[e.pattern]
    Span { start, end } = e.bracket else return "{e.total}: {text}"
    return "{e.total}: {text[..start]}<{text[start..end]}>{text[end..]}"
  }

  "fits"
}

test "a size that equals the limit fits, and one more doesn't" {
  expect verdict("web[1-9/2].[east,west]", 10) == "fits"
  expect verdict("web[1-9/2].[east,west]", 9) == "10: web[1-9/2].<[east,west]>"
  expect verdict("", 1) == "fits"
}

test "a name is counted each time that it comes up" { expect verdict("[a,a] a", 2) == "3: a" }

test "the first bracket to pass the limit is blamed, and not the largest or the last" {
  expect verdict("a[1-10]b[1-2]c[1-999]", 9) == "19980: a<[1-10]>b[1-2]c[1-999]"
  expect verdict("a[1-10]b[1-2]c[1-999]", 19) == "19980: a[1-10]b<[1-2]>c[1-999]"
  expect verdict("a[1-10]b[1-2]c[1-999]", 20) == "19980: a[1-10]b[1-2]c<[1-999]>"
}

test "the innermost bracket that's open when the count passes the limit is blamed" {
  expect verdict("[x,y][a[1-5],b[1-5],c]", 9) == "22: [x,y][a<[1-5]>,b[1-5],c]"
  expect verdict("[x,y][a[1-5],b[1-5],c]", 11) == "22: [x,y]<[a[1-5],b[1-5],c]>"
  expect verdict("[x,y][a[1-5],b[1-5],c]", 12) == "22: [x,y][a[1-5],b<[1-5]>,c]"
  expect verdict("[x,y][a[1-5],b[1-5],c]", 21) == "22: [x,y]<[a[1-5],b[1-5],c]>"
}

test "patterns share the limit" {
  expect verdict("a[1-5] b[1-5] c[1-5]", 6) == "15: b<[1-5]>"
  expect verdict("a[1-5] b[1-5] c[1-5]", 5) == "15: b[1-5]"
}

test "a size that would wrap a machine word is exact" {
  expect verdict("[1-4294967296].[1-4294967296]", Int.max_value())
    == "18446744073709551616: [1-4294967296].<[1-4294967296]>"
  expect verdict("[1-9223372036854775807]", Int.max_value()) == "fits"
  expect verdict("[0-9]".repeat(500), 99).starts_with("1{"0".repeat(500)}: [0-9]<[0-9]>[")
}

test "counting stops at 10^1000, and the blame stays where it was" {
  expect verdict("[0-9]".repeat(999) + "[1-9]", 99).starts_with("9{"0".repeat(999)}: [0-9]<[0-9]>[")
  pattern = "[0-9]".repeat(1000) + each("", "[a,b]", "[1-{"9".repeat(2000)}]", " a")
  expect verdict(pattern, 99).starts_with("1{"0".repeat(1000)}: [0-9]<[0-9]>[")
}
