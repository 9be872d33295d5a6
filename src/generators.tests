// Turns the values that a test draws into patterns, names and input.
import ./model { closed, open_brackets }

// There are few pieces, so that generated patterns often stand for the same names.
pub table Piece | text: Str {
  letter        | "a"
  capital       | "A"
  zero          | "0"
  one           | "1"
  open          | "["
  comma         | ","
  close         | "]"
  small_range   | "[0-2]"
  wide_range    | "[9-11]"
  padded        | "[01-10/3]"
  range_first   | "[1-12/5,"
  two_choices   | "[1,"
}

pub table Label | text: Str {
  letter        | "a"
  capital       | "A"
  number        | "1"
  numbers       | "[1-2,01]"
  hosts         | "a[1-3]"
  inner_dot     | "[A1.a,a2]"
  outer_dots    | "[,.]a[,.]"
}

pub type Dotted = (Label, Label?, Label?)

// Makes a valid pattern.
fn pattern_from(pieces: [Piece]) -> Text { "h" + balanced(pieces.map(piece => piece.text)) }

// Joins the pieces, skipping those that can't come next and closing what's left open.
pub fn balanced(pieces: [Str]) -> Text {
  var pattern = ""
  for piece in pieces {
    if piece is "," | "]" and open_brackets(pattern).is_empty() { continue }
    pattern.add(piece)
  }

  closed(pattern).replace("[]", "[,]")
}

// The model expands everything, so this keeps to three patterns of a few hundred names.
pub fn patterns_from(drawn: [List<Piece>]) -> List<Text> {
  drawn.first_items(3).map(pieces => {
    var count = min(pieces.size, 16)
    while pieces[..count].count(piece => piece.text.has('-')) > 3 { count -= 1 }
    pattern_from(pieces[..count])
  })
}

// Makes patterns with dots. There are few labels, so that names often share a short name, and an
// exclusion often matches a full name or a short one.
pub fn dotted_from(drawn: [Dotted]) -> List<Text> {
  drawn.first_items(6).map(((first, second, third)) => {
    [first, second, third].filter_map(label => label?.text).join(".")
  })
}

// Standard input with a line for each pattern and each exclusion.
pub fn input_with(patterns: [Text], exclusions: [Text]) -> Text {
  (patterns + exclusions.map(exclusion => "!{exclusion}")).join("\n")
}

// There are few of these, so that generated names often merge. Each # is a number.
pub table Shape | text: Str {
  three_places  | "r#-n#.#"
  two_places    | "#.#"
  capital       | "R#-n#.#"
  one_place     | "n#.east"
  no_number     | "n.east"
}

const spellings: List<Text> = "8 9 10 09 11 08 12 0 00 99 099 100 14 010".words().map(word => word)

// A name for each way to choose one of the picks in each place.
pub data Block { shape: Shape, picks: [[u8; 2]; 3] }

// Makes names that differ in more than case. With a small `variety`, they have few numbers.
pub fn names_from(blocks: [Block], variety: u8) -> List<Text> {
  count = 2 + Int(variety) % (spellings.size - 1)
  var names = List<Text>()
  for block in blocks.first_items(30) {
    for corner in 0..8 {
      var name = ""
      for place, piece in block.shape.text.split('#').list() {
        if place > 0 {
          name.add(spellings[Int(block.picks[place - 1][(corner >> (place - 1)) & 1]) % count])
        }

        name.add(piece)
      }

      if not names.any(earlier => earlier.equals_no_case_ascii(name)) { names.push(name) }
    }
  }

  names
}

pub table LineEnd | text: Str {
  line_feed       | "\n"
  windows         | "\r\n"
  carriage_return | "\r"
}

// What stands between two words.
pub type Gap =
  | space
  | tab
  | new_line(LineEnd)
  | blank_line(LineEnd)
  | comment(LineEnd)
  | own_comment(LineEnd, LineEnd)

// Each comment has words that would change the output.
pub fn Gap.text(self) -> Text {
  match self {
    :space => " "
    :tab => "\t"
    :new_line(end) => end.text
    :blank_line(end) => end.text.repeat(2)
    :comment(end) => " # !h[,0-2,a] extra{end.text}"
    :own_comment(before, after) => "{before.text}#extra [ !h{after.text}"
  }
}
