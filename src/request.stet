// Gathers the patterns and exclusions of one run.
import ./expansion { has_leading_dash, names_of }
import ./meaning { any_stands_for, stands_for }
import ./messages { Source }
import ./sizes { Limit, TooLarge }
import ./syntax { Node }
import ./words { exclusions_in, patterns_in, words_in }

// Each of these holds the message for the user.
pub type Refusal = malformed(Text) | too_large(Text)

// What the words of a text are for.
pub type Role =
  | patterns    // Only a word that starts with ! is an exclusion.
  | exclusions  // Every word is one, with or without !.

// Whether the parser accepts the word, and reads it as this node.
pub spec fn reads_as(word: [u8], node: Node) -> Bool {
  is_utf8(word)
    and word.size <= Size.max_items()
    and syntax.parse(word) returns parsed
    and parsed == node
    and syntax.is_whole_pattern(node, word)
}

spec fn is_mistaken(word: [u8]) -> Bool {
  is_utf8(word) and word.size <= Size.max_items() and syntax.parse(word) fails _
}

pub spec fn has_mistake(words: [List<u8>]) -> Bool {
  any word in words { is_mistaken(word) }
}

// Whether one of the words is a pattern that stands for the name.
pub spec fn any_word_stands_for(words: [List<u8>], name: [u8]) -> Bool {
  any word in words {
    any node: Node { reads_as(word, node) and stands_for(node, name) }
  }
}

pub spec fn all_read_as(words: [List<u8>], nodes: [Node]) -> Bool {
  words.size == nodes.size and every at, word in words { reads_as(word, nodes[at]) }
}

pub type Request {
  pub readonly patterns: List<Node> = [],
  sources: List<Source> = [],  // Where each of the patterns came from.
  pub readonly exclusions: List<Node> = [],
  pub readonly exclusion_words: ProofOnly<List<List<u8>>> = proof_only([]),
}
  claim all_read_as(@pattern_words(), @patterns) and all_read_as(@exclusion_words, @exclusions)
  claim every pattern in @patterns { not has_leading_dash(names_of(pattern)) }
  claim every pattern in @patterns { not names_of(pattern).has([]) }

pub spec fn Request.pattern_words(self) -> [List<u8>] { @sources.map(source => source.text.bytes) }

pub fn Request.new() -> Request {
  claim result.pattern_words() == [] and result.exclusion_words == []

  Request {}
}

// Whether this is the earlier request with the words of these texts added.
pub spec fn Request.follows(self, earlier: Request, texts: [List<u8>], role: Role) -> Bool {
  @pattern_words()
      == earlier.pattern_words()
        + (if role is :patterns { words.patterns_in_all(texts) } else { [] })
    and @exclusion_words
      == earlier.exclusion_words
        + (if role is :patterns {
          words.exclusions_in_all(texts)
        } else {
          words.words_in_all(texts)
        })
}

// Adds the words of an argument, or of a line of standard input.
pub fn Request.add(edit self, text: Str, role: Role, line: Int? = none) {
  claim fails == has_mistake(words_in(text))
  claim never fails :too_large(_)
  claim if succeeds { @follows(old self, [text.bytes], role) }

  match role {
    :patterns => @add_as_patterns(text, line)
    :exclusions => @add_as_exclusions(text, line)
  }
}

fn Request.add_as_patterns(edit self, text: Str, line: Int?) {
  claim fails == has_mistake(words_in(text))
  claim never fails :too_large(_)
  claim if succeeds {
    @pattern_words() == (old self).pattern_words() + patterns_in(text)
      and @exclusion_words == old @exclusion_words + exclusions_in(text)
  }

  for at, word in words.outside_comments(text) {
    invariant @pattern_words()
      == (old self).pattern_words() + words_in(text)[..at].filter(done => not done.starts_with("!"))
    invariant @exclusion_words
      == old @exclusion_words + words_in(text)[..at].filter(done => done.starts_with("!"))

    source = Source { text: word.text, line, offset: word.offset }
    if word.text.starts_with("!") {
      @add_exclusion(source)
    } else {
      @patterns.push(parse(source))
      @sources.push(source)
    }
  }
}

fn Request.add_as_exclusions(edit self, text: Str, line: Int?) {
  claim fails == has_mistake(words_in(text))
  claim never fails :too_large(_)
  claim @pattern_words() == (old self).pattern_words()
  claim if succeeds { @exclusion_words == old @exclusion_words + words_in(text) }

  for word in words.outside_comments(text) {
    @add_exclusion(Source { text: word.text, line, offset: word.offset })
  }
}

fn Request.add_exclusion(edit self, source: Source) {
  @exclusions.push(parse(source))
  @exclusion_words = proof_only(@exclusion_words + [source.text.bytes])
}

pub fn Request.check_size(self, limit: Limit) {
  claim fails == (sizes.exact_total(@patterns) > limit)
  claim if fails { fails :too_large(_) }
  claim if fails :too_large(message) {
    any excess: TooLarge {
      sizes.is_to_blame(excess, @patterns, limit)
        and messages.points_to(message, @sources[excess.pattern], excess.bracket)
        and if excess.bracket is some(span) {
          syntax.is_bracketed(@sources[excess.pattern].text, span)
        } else {
          sizes.exact_total(@patterns[..excess.pattern]) == limit
        }
    }
  }

  sizes.check(@patterns, limit) catch excess {
    source = @sources[excess.pattern]
    spec root = @patterns[excess.pattern]
    proof sizes.blame_is_in_pattern(root, source.text, excess.bracket)
    fail Refusal.too_large(messages.too_large(source, excess, limit))
  }
}

// Call this only after `check_size` has passed.
pub fn Request.name_count(self) -> Int {
  Int(sizes.sum_of_sizes(@patterns).to_u64() else panic("the size is within a limit"))
}

fn parse(source: Source) -> Node {
  claim fails == is_mistaken(source.text)
  claim if succeeds {
    reads_as(source.text, result)
      and not has_leading_dash(names_of(result))
      and not names_of(result).has([])
  }

  syntax.parse(source.text) catch found { fail Refusal.malformed(messages.mistake(source, found)) }
}

// Words stand for just what the patterns that they were read as do.
pub proof fn same_once_parsed(words: [List<u8>], nodes: [Node], name: [u8]) {
  require all_read_as(words, nodes)
  claim any_word_stands_for(words, name) == any_stands_for(nodes, name)
}
