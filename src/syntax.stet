// The pattern language, and its parser.
//
//     pattern  = [ "!" ] sequence
//     sequence = { text | bracket }
//     bracket  = "[" choice { "," choice } "]"
//     choice   = range | sequence
part proofs/syntax

import scan { Scanner }
import ./expansion { all_names, has_leading_dash, joined_names, names_of, pairs }
import ./ranges { Range }

// The bytes of a pattern that a message points to.
pub data Span { start: Size, end: Size }

pub type Node =
  | text(Text)
  | range(Range)
  | sequence(parts: List<Node>)
  | bracket(span: Span, choices: Choices)

pub type Choices = List<Node> where it.size > 0

pub data Mistake { span: Span, message: Text }

pub const digits = ascii_set("0123456789")
const name_bytes = ascii_set_where(c => c is 'a'..='z' | 'A'..='Z' | '0'..='9' | '-' | '.' | '_')
const choice_ends = ascii_set(",]")

pub spec fn is_whole_pattern(root: Node, text: [u8]) -> Bool {
  root is :sequence(_) and is_written(root, text, Int(text.starts_with("!")), text.size)
}

// Whether text[from..to] is this node, written out by the grammar above.
pub spec fn is_written(node: Node, text: [u8], from: Int, to: Int) -> Bool {
  claim if result { 0 <= from <= to <= text.size }

  0 <= from <= to <= text.size and match node {
    :text(piece) => text[from..to] == piece.bytes and is_name(piece)
    :range(range) => range.is_written_as(text[from..to])
    :sequence(parts) => are_parts_written(parts, parts.size, text, from, to)
    :bracket(span, choices) => span.start == from
      and span.end == to
      and from + 2 < to
      and text[from] == '['
      and text[to - 1] == ']'
      and are_choices_written(choices, choices.size, text, from + 1, to - 1)
  }
}

// The same, for the first `count` parts, one after another.
spec fn are_parts_written(parts: [Node], count: Int, text: [u8], from: Int, to: Int) -> Bool {
  if not 0 < count <= parts.size { return from == to }
  parts[count - 1] is :text(_) | :bracket(_, _) and any cut in from..=to {
    are_parts_written(parts, count - 1, text, from, cut)
      and is_written(parts[count - 1], text, cut, to)
  }
}

// The same, for the first `count` choices, with commas between them.
spec fn are_choices_written(choices: [Node], count: Int, text: [u8], from: Int, to: Int) -> Bool {
  0 < count <= choices.size and any cut in from..=to {
    is_written(choices[count - 1], text, cut, to)
      and (choices[count - 1] is :range(_)) == starts_as_range(text[cut..])
      and if count == 1 {
        cut == from
      } else {
        cut > 0
          and text[cut - 1] == ','
          and are_choices_written(choices, count - 1, text, from, cut - 1)
      }
  }
}

// A choice has to be a range if it starts with digits and then - or .., or is like a-f or
// web2-web4.
spec fn starts_as_range(rest: [u8]) -> Bool {
  digit_count = rest.find_where(byte => not byte.is_digit()) else rest.size
  (digit_count > 0
      and (rest[digit_count..].starts_with("-") or rest[digit_count..].starts_with("..")))
    or (rest.size >= 4
      and rest[0].is_letter()
      and rest[1] == '-'
      and rest[2].is_letter()
      and rest[3] is ',' | ']')
    or any end in 0..rest.size {
      rest[end] is ',' | ']' and is_name(rest[..end]) and is_between_names(rest[..end])
    }
}

// Whether a dash splits the choice into two names that differ only in their final numbers.
spec fn is_between_names(choice: [u8]) -> Bool {
  any dash in 0..choice.size {
    choice[dash] == '-' and are_numbered_alike(choice[..dash], choice[dash + 1..])
  }
}

spec fn are_numbered_alike(first: [u8], last: [u8]) -> Bool {
  first_stem = first.trim_end_chars(digits)
  last_stem = last.trim_end_chars(digits)
  first_stem.size < first.size
    and last_stem.size < last.size
    and first_stem.equals_no_case_ascii(last_stem)
}

pub spec fn is_bracketed(text: [u8], span: Span) -> Bool {
  span.start < span.end <= text.size and text[span.start] == '[' and text[span.end - 1] == ']'
}

spec fn is_name(text: [u8]) -> Bool {
  every byte in text {
    byte.is_letter() or byte.is_digit() or byte is '-' | '.' | '_'
  }
}

// A leading ! is skipped. What it means is up to the caller.
pub fn parse(pattern: Str) -> Node {
  claim if succeeds { is_whole_pattern(result, pattern) }
  claim if succeeds {
    not has_leading_dash(names_of(result)) and not names_of(result).has([])
  }

  whole = Span { start: 0, end: pattern.size }
  var input = scan.new(pattern)
  _ = input.eat("!")
  root = parse_sequence(edit input) catch TooDeep(_) {
    fail Mistake { span: whole, message: "brackets are nested more than 1,000 deep" }
  }

  if not input.is_at_end() { fail unexpected_character(input) }
  match root.opening() {
    :dash => fail Mistake {
      span: whole,
      message: "a name can't start with a dash; an exclusion is written with '!', as in !web2",
    }
    :empty => fail Mistake { span: whole, message: "one of this pattern's names would be empty" }
    :sound => root
  }
}

// Stops at the first character that can't be part of a sequence.
fn parse_sequence(edit input: Scanner) -> Node {
  proved require is_in_place(input)
  claim if succeeds {
    result is :sequence(_) and has_read(result, old input, input)
  }

  spec start = input.offset()
  var parts = List<Node>()
  loop {
    // The parts so far are just the text that has been read.
    invariant start <= input.offset()
      and are_parts_written(parts, parts.size, input.text, start, input.offset())

    spec text_start = input.offset()
    text = input.eat_while(name_bytes)
    proof one_more_part(parts, :text(text), input.text, start, text_start, input.offset())
    if not text.is_empty() { parts.push(:text(text)) }
    if input.peek_byte() != '[' { return :sequence(parts) }

    spec bracket_start = input.offset()
    bracket = parse_bracket(edit input)
    proof one_more_part(parts, bracket, input.text, start, bracket_start, input.offset())
    parts.push(bracket)
  }
}

fn parse_bracket(edit input: Scanner) -> Node {
  max_depth 1000  // Every walk over a Node is recursive, and has to fit on the stack.
  proved require is_in_place(input) and input.rest.starts_with("[")
  claim if succeeds {
    result is :bracket(_, _) and has_read(result, old input, input)
  }

  start = input.offset()
  _ = input.eat("[")
  if input.eat("]") {
    fail Mistake { span: span_since(input, start), message: "this bracket is empty" }
  }

  var choices = List<Node>()
  loop {
    invariant is_before_choice(choices, input.text, start + 1, input.offset())

    spec choice_start = input.offset()
    is_range = looks_like_range(input.rest)
    choice = if is_range { parse_range(edit input) } else { parse_sequence(edit input) }
    proof one_more_choice(choices, choice, input.text, start + 1, choice_start, input.offset())
    choices.push(choice)
    if input.eat("]") { return :bracket(span_since(input, start), choices) }
    if input.is_at_end() {
      fail Mistake {
        span: Span { start, end: start + 1 },
        message: "this bracket has no ']' before the next space or the end of the line",
      }
    }

    if not input.eat(",") { fail unexpected_character(input) }
  }
}

// Tests the start of a choice. This takes in slips such as 1-, 1..5, a-f and web2-web4, so that
// they're refused as ranges and don't turn quietly into a name.
fn looks_like_range(rest: Str) -> Bool {
  claim result == starts_as_range(rest)

  if rest.bytes is [from, '-', to, ',' | ']', ..] and from.is_letter() and to.is_letter() {
    return true
  }

  end = rest.bytes.skip(0, name_bytes)
  if rest.bytes[end..] is [',' | ']', ..] and repeats_stem(rest.bytes[..end]) { return true }

  digit_count = rest.bytes.skip(0, digits)
  digit_count > 0 and rest.bytes[digit_count..] is ['-', ..] | ['.', '.', ..]
}

// The last number is taken off just once, and only one dash can have stems of the same size on its
// two sides, so the time is linear.
fn repeats_stem(choice: [u8]) -> Bool {
  claim result == is_between_names(choice)

  trimmed = choice.trim_end_chars(digits)
  if trimmed.size == choice.size { return false }
  for at, byte in trimmed {
    if byte != '-' { continue }
    stem = trimmed[..at].trim_end_chars(digits)
    if stem.size < at and stem.equals_no_case_ascii(trimmed[at + 1..]) { return true }
  }

  false
}

fn parse_range(edit input: Scanner) -> Node {
  proved require is_in_place(input)
  claim if succeeds { result is :range(_) and has_read(result, old input, input) }

  start = input.offset()
  range = ranges.parse(input.eat_until_one_of(choice_ends)) catch flaw {
    fail Mistake { span: span_since(input, start), message: flaw.message }
  }

  :range(range)
}

fn span_since(input: Scanner, start: Size) -> Span { Span { start, end: input.offset() } }

fn unexpected_character(input: Scanner) -> Mistake {
  character = input.peek() else panic("the caller saw a character here")
  start = input.offset()
  Mistake {
    span: Span { start, end: start + character.utf8_size() },
    message: objection(character),
  }
}

table objection(character: Char) -> Str {
  ']'  => "this ']' has no '[' to close"
  ','  => "a comma belongs inside a bracket; put a space between patterns"
  '!'  => "an exclusion is a pattern of its own, as in: web[1-9] !web[4-5]"
  else => "a name can only have ASCII letters, digits, '-', '.' and '_'"
}

// How a node's names start: `dash` if any does with a dash, or else `empty` if any is empty.
type Opening = dash | empty | sound

spec fn opens_with(names: [List<u8>], opening: Opening) -> Bool {
  (opening is :dash) == has_leading_dash(names)
    and (opening is :dash or (opening is :empty) == names.has([]))
}

// One walk answers both questions. Asking each part whether it can be empty would walk it again at
// each level of nesting.
fn Node.opening(self) -> Opening {
  claim opens_with(names_of(self), result)

  match self {
    :text(text) => if text.starts_with("-") {
      :dash
    } else if text.is_empty() {
      :empty
    } else {
      :sound
    }
    :range(_) => :sound
    :sequence(parts) => {
      var opening = Opening.empty
      for at, part in parts {
        invariant opens_with(joined_names(parts, at), opening)

        proof expansion.size_counts_names(part)
        proof pairs_opening(joined_names(parts, at), names_of(part))
        if opening is :empty { opening = part.opening() }
      }

      opening
    }
    :bracket(_, choices) => {
      var opening = Opening.sound
      for at, choice in choices {
        invariant opens_with(all_names(choices[..at]), opening)

        found = choice.opening()
        if found is :dash or opening is :sound { opening = found }
      }

      opening
    }
  }
}
