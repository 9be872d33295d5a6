// Words the errors, each of which shows a pattern and underlines a part of it.
import big { Nat }
import printf
import ./sizes { Limit, TooLarge }
import ./syntax { Mistake, Span }

// A pattern as the user wrote it. It has a line number if it came from standard input.
pub data Source {
  text: Text,
  line: Int? = none,
  offset: Size,  // How many bytes of its line come before it.
}

const context_width = 30  // How much of a long pattern is shown on each side of the underline.
const underline_width = 40
const most_exact_digits = 30

pub fn mistake(source: Source, found: Mistake) -> Text {
  "{place(source, found.span)}: {found.message}\n{underlined(source.text, found.span)}"
}

// Whether the message begins with the line and the column of this bracket, or else of the pattern.
pub spec fn points_to(message: [u8], source: Source, bracket: Span?) -> Bool {
  line = if source.line is some(number) {
    "line ".bytes + signed_decimal(number) + ", ".bytes
  } else {
    []
  }

  column = if bracket is some(span) {
    signed_decimal(source.offset + span.start + 1) + ": this bracket".bytes
  } else {
    signed_decimal(source.offset + 1) + ": this pattern".bytes
  }

  message.starts_with(line + "column ".bytes + column)
}

pub fn too_large(source: Source, excess: TooLarge, limit: Limit) -> Text {
  claim points_to(result, source, excess.bracket)

  span = excess.bracket else Span { start: 0, end: source.text.size }
  culprit = if excess.bracket is none { "pattern" } else { "bracket" }
  "{place(source, span)}: this {culprit} pushes the size over the limit of {limit.with_commas()}\n"
    + "{underlined(source.text, span)}\n"
    + "The full size is {amount(excess.total)} names, before exclusions. --limit sets the limit."
}

fn amount(count: Nat) -> Text {
  digits = count.decimal()
  if digits.size <= most_exact_digits { return digits.with_commas() }
  "at least {digits[..1]}.{digits[1..3]} x 10^{digits.size - 1}"
}

// A byte is a column here, since the parser stops at the first character that isn't ASCII.
fn place(source: Source, span: Span) -> Text {
  column = "column {source.offset + span.start + 1}"
  if source.line is some(line) { "line {line}, {column}" } else { column }
}

fn underlined(text: Str, span: Span) -> Text {
  before = excerpt(text[..span.start], head: 0, tail: context_width)
  marked = excerpt(text[span.start..span.end], underline_width / 2, underline_width / 2)
  after = excerpt(text[span.end..], head: context_width, tail: 0)
  shown = printf.replace_control_chars(before + marked + after)
  "  {shown}\n  {" ".repeat(before.size)}{"^".repeat(marked.char_count())}"
}

// Keeps a text's first and last bytes, with dots for what's between them.
fn excerpt(text: Str, head: Size, tail: Size) -> Text {
  if text.size <= head + "...".size + tail { return text }
  "{text.first_bytes(head)}...{text.last_bytes(tail)}"
}
