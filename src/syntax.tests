import ./generators
import ./model

// Returns the pattern with its mistake marked, and then the message.
fn mistake_in(pattern: Str) -> Text {
  _ = parse(pattern) catch mistake {
    Span { start, end } = mistake.span
    return "{pattern[..start]}<{pattern[start..end]}>{pattern[end..]}: {mistake.message}"
  }

  "no mistake"
}

test "a bracket holds ranges, text and other brackets" {
  inner: Node = :bracket(Span { start: 7, end: 10 }, [:sequence([:text("b")])])
  choices: List<Node> = [:range(ranges.parse("1-3")), :sequence([:text("a"), inner]), :sequence([])]
  expect parse("w[1-3,a[b],]")
    == :sequence([:text("w"), :bracket(Span { start: 1, end: 12 }, choices)])
}

test "a dash that isn't in a range is text" {
  expect mistake_in(each("10-0-0-1", "[us-east,a-1,a-bc]", "a[-b,]", "[1[-]a]")) == "no mistake"
}

test "brackets have to match" {
  expect mistake_in("a[b[c],d")
    == "a<[>b[c],d: this bracket has no ']' before the next space or the end of the line"
  expect mistake_in("a[1-3").starts_with("a<[>1-3: this bracket has no ']'")
  expect mistake_in("a[b]]") == "a[b]<]>: this ']' has no '[' to close"
  expect mistake_in("a[]") == "a<[]>: this bracket is empty"
}

test "a character that can't be in a name is refused" {
  expect mistake_in("a,b")
    == "a<,>b: a comma belongs inside a bracket; put a space between patterns"
  expect mistake_in("w[é]")
    == "w[<é>]: a name can only have ASCII letters, digits, '-', '.' and '_'"
}

test "a slip in a range isn't taken for a name" {
  slip = each("1-", "1..5", "a-f", "1-3x", "1-l0", "1-9:2")
  expect mistake_in("w[0,{slip}]") == "w[0,<{slip}>]: {ranges.Flaw.malformed.message}"
  expect mistake_in("w[9-1]") == "w[<9-1>]: this range ends before it starts"
}

test "no name can be empty" {
  pattern = each("", "[a,]", "[,a][b,[,c]]")
  expect mistake_in(pattern) == "<{pattern}>: one of this pattern's names would be empty"
}

test "brackets nest 1,000 deep" {
  choice = each("a", "1-2")
  expect mistake_in("[".repeat(1000) + choice + "]".repeat(1000)) == "no mistake"
  expect mistake_in("[".repeat(1001) + choice + "]".repeat(1001)).ends_with("more than 1,000 deep")
}

test "a name can have letters, digits, dashes, dots and underscores, and nothing else" {
  allowed = "abcdefghijklmnopqrstuvwxyzABCDEFGHIJKLMNOPQRSTUVWXYZ0123456789-._"
  for code in 0..128 {
    character = Char(u8(code))
    expect (mistake_in("a{character}b") == "no mistake") == allowed.contains("{character}")
  }
}

test "every short text is accepted or refused as the model says" {
  set_time_limit(120s)
  var texts: List<Text> = [""]
  for _ in 0..6 {
    texts = texts.flat_map(text => "a1-[],".char_list().map(next => "{text}{next}"))
    expect texts.filter(text => (mistake_in(text) == "no mistake") != model.is_valid(text)) == []
  }
}

test "every short choice is accepted or refused as the model says" {
  set_time_limit(120s)
  var choices: List<Text> = [""]
  for _ in 0..9 {
    choices = choices.flat_map(choice => "a1-".char_list().map(next => "{choice}{next}"))
    expect choices.filter(choice => {
      (mistake_in("h[{choice}]") == "no mistake") != model.is_valid_choice(choice)
    }) == []
  }
}

table StemPiece | text: Str {
  letter        | "w"
  digit         | "1"
  dash          | "-"
  dot           | "."
  underscore    | "_"
}

test "two names that differ only in their final numbers are never one name" (
  pieces: [StemPiece],
  first: u16,
  last: u16,
) {
  stem = "h" + pieces.map(piece => piece.text).join("")
  from = "{stem}{first}"
  to = "{stem.upper_ascii()}{last.zero_pad(3)}"
  (before, after) = each(("[", "]"), ("![a,", ",b]"), ("a[b[", "]c]"))
  expect mistake_in("{before}{from}-{to}{after}")
    == "{before}<{from}-{to}>{after}: {ranges.Flaw.malformed.message}"

  name = each("{from}[-]{to}", "{from}-{to}[a]", "{from}-{to}a", "{from}-a{to}", "{from}-{last}")
  expect mistake_in("{before}{name}{after}") == "no mistake"
  expect mistake_in("{from}-{to}") == "no mistake"
}

table StartPiece | text: Str {
  letters        | "ab"
  dash           | "-"
  range          | "[1-2]"
  optional       | "[,ab]"
  open           | "["
  comma          | ","
  close          | "]"
}

test "a pattern is refused just if one of its names starts with a dash, or is empty" (
  pieces: [StartPiece],
) {
  set_time_limit(120s)
  pattern = generators.balanced(pieces.first_items(16).map(piece => piece.text))
  names = model.expanded(pattern)
  found = mistake_in(each("", "!") + pattern)
  if names.any(name => name.starts_with("-")) {
    expect found.contains("can't start with a dash")
  } else if names.has("") {
    expect found.ends_with("would be empty")
  } else {
    expect found == "no mistake"
  }
}
