// The pattern language, and its parser.
//
//     pattern  = [ "!" ] sequence
//     sequence = { text | bracket }
//     bracket  = "[" choice { "," choice } "]"
//     choice   = range | sequence
import scan { Scanner }
import ./ranges { Range }

// The bytes of a pattern that a message points to.
pub data Span { start: Size, end: Size }

pub type Node =
  | text(Text)
  | range(Range)
  | sequence(parts: List<Node>)
  | bracket(span: Span, choices: Choices)

pub type Choices = List<Node> where it.size > 0

pub data Mistake { span: Span, message: Text }

pub const digits = ascii_set("0123456789")
const name_bytes = ascii_set_where(c => c is 'a'..='z' | 'A'..='Z' | '0'..='9' | '-' | '.' | '_')
const choice_ends = ascii_set(",]")

// A leading ! is skipped. What it means is up to the caller.
pub fn parse(pattern: Str) -> Node {
  whole = Span { start: 0, end: pattern.size }
  var input = scan.new(pattern)
  _ = input.eat("!")
  root = parse_sequence(edit input) catch TooDeep(_) {
    fail Mistake { span: whole, message: "brackets are nested more than 1,000 deep" }
  }

  if not input.is_at_end() { fail unexpected_character(input) }
  if root.can_be_empty() {
    fail Mistake { span: whole, message: "one of this pattern's names would be empty" }
  }

  root
}

// Stops at the first character that can't be part of a sequence.
fn parse_sequence(edit input: Scanner) -> Node {
  var parts = List<Node>()
  loop {
    text = input.eat_while(name_bytes)
    if not text.is_empty() { parts.push(:text(text)) }
    if input.peek_byte() != '[' { return :sequence(parts) }
    parts.push(parse_bracket(edit input))
  }
}

fn parse_bracket(edit input: Scanner) -> Node {
  max_depth 1000  // Every walk over a Node is recursive, and has to fit on the stack.

  start = input.offset()
  _ = input.eat("[")
  if input.eat("]") {
    fail Mistake { span: span_since(input, start), message: "this bracket is empty" }
  }

  var choices = List<Node>()
  loop {
    is_range = looks_like_range(input.rest)
    choices.push(if is_range { parse_range(edit input) } else { parse_sequence(edit input) })
    if input.eat("]") { return :bracket(span_since(input, start), choices) }
    if input.is_at_end() {
      fail Mistake {
        span: Span { start, end: start + 1 },
        message: "this bracket has no ']' before the next space or the end of the line",
      }
    }

    if not input.eat(",") { fail unexpected_character(input) }
  }
}

// Tests the start of a choice. This takes in slips such as 1-, 1..5 and a-f, so that they're
// refused as ranges and don't turn quietly into a name.
fn looks_like_range(rest: Str) -> Bool {
  if rest.bytes is [from, '-', to, ',' | ']', ..] and from.is_letter() and to.is_letter() {
    return true
  }

  digit_count = rest.bytes.skip(0, digits)
  digit_count > 0 and rest.bytes[digit_count..] is ['-', ..] | ['.', '.', ..]
}

fn parse_range(edit input: Scanner) -> Node {
  start = input.offset()
  range = ranges.parse(input.eat_until_one_of(choice_ends)) catch flaw {
    fail Mistake { span: span_since(input, start), message: flaw.message }
  }

  :range(range)
}

fn span_since(input: Scanner, start: Size) -> Span { Span { start, end: input.offset() } }

fn unexpected_character(input: Scanner) -> Mistake {
  character = input.peek() else panic("the caller saw a character here")
  start = input.offset()
  Mistake {
    span: Span { start, end: start + character.utf8_size() },
    message: objection(character),
  }
}

table objection(character: Char) -> Str {
  ']'  => "this ']' has no '[' to close"
  ','  => "a comma belongs inside a bracket; put a space between patterns"
  '!'  => "an exclusion is a pattern of its own, as in: web[1-9] !web[4-5]"
  else => "a name can only have ASCII letters, digits, '-', '.' and '_'"
}

fn Node.can_be_empty(self) -> Bool {
  match self {
    :text(text) => text.is_empty()
    :range(_) => false
    :sequence(parts) => parts.all(part => part.can_be_empty())
    :bracket(_, choices) => choices.any(choice => choice.can_be_empty())
  }
}
