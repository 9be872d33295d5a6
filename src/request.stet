// Gathers the patterns and exclusions of one run.
import ./messages { Source }
import ./sizes { Limit }
import ./syntax { Node }

// Each of these holds the message for the user.
pub type Refusal = malformed(Text) | too_large(Text)

pub type Request {
  pub readonly patterns: List<Node> = [],
  sources: List<Source> = [],  // Where each of the patterns came from.
  pub readonly exclusions: List<Node> = [],
}

pub fn Request.new() -> Request { Request {} }

// Adds the patterns in an argument, or in a line of standard input. One that starts with ! is an
// exclusion.
pub fn Request.add(edit self, text: Str, line: Int? = none) {
  for word in words_outside_comments(text) {
    source = Source { text: word, line }
    if word.starts_with("!") {
      @exclusions.push(parse(source))
    } else {
      @patterns.push(parse(source))
      @sources.push(source)
    }
  }
}

// Adds every pattern in the text as an exclusion, whether or not it starts with !.
pub fn Request.exclude(edit self, text: Str) {
  for word in words_outside_comments(text) { @exclusions.push(parse(Source { text: word })) }
}

pub fn Request.check_size(self, limit: Limit) {
  claim fails == (sizes.exact_total(@patterns) > limit)

  sizes.check(@patterns, limit) catch excess {
    fail Refusal.too_large(messages.too_large(@sources[excess.pattern], excess, limit))
  }
}

// Returns false if the text has only whitespace and comments.
pub fn has_words(text: Str) -> Bool { not words_outside_comments(text).is_empty() }

// A comment runs from a word that starts with # to the end of its line.
fn words_outside_comments(text: Str) -> List<Str> {
  var words = List<Str>()
  for line in text.lines() {
    for word in line.words() {
      if word.starts_with("#") { break }
      words.push(word)
    }
  }

  words
}

fn parse(source: Source) -> Node {
  syntax.parse(source.text) catch found { fail Refusal.malformed(messages.mistake(source, found)) }
}
