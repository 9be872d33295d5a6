// Gathers the patterns of one run.
import ./messages { Source }
import ./sizes { Limit }
import ./syntax { Node }

// Each of these holds the message for the user.
pub type Refusal = malformed(Text) | too_large(Text)

pub type Request {
  pub readonly patterns: List<Node> = [],
  sources: List<Source> = [],  // Where each of the patterns came from.
}

pub fn Request.new() -> Request { Request {} }

// Adds the patterns in an argument, or in a line of standard input.
pub fn Request.add(edit self, text: Str, line: Int? = none) {
  for word in words_outside_comments(text) {
    source = Source { text: word, line }
    @patterns.push(parse(source))
    @sources.push(source)
  }
}

pub fn Request.check_size(self, limit: Limit) {
  sizes.check(@patterns, limit) catch excess {
    fail Refusal.too_large(messages.too_large(@sources[excess.pattern], excess, limit))
  }
}

// A comment runs from a word that starts with # to the end of its line.
fn words_outside_comments(text: Str) -> List<Str> {
  var words = List<Str>()
  for line in text.lines() {
    for word in line.words() {
      if word.starts_with("#") { break }
      words.push(word)
    }
  }

  words
}

fn parse(source: Source) -> Node {
  syntax.parse(source.text) catch found { fail Refusal.malformed(messages.mistake(source, found)) }
}
