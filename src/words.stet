// Splits an argument, or a line of standard input, into words.

// The words of a text. A comment runs from a word that starts with # to the next line feed or
// carriage return.
pub spec fn words_in(text: [u8]) -> [List<u8>] { words_of_lines(lines_in(text)) }

// A byte order mark at the start isn't part of the first line.
spec fn lines_in(text: [u8]) -> [List<u8>] {
  if text == "\u{feff}" { return [] }
  lines = text.line_list()
  if lines.size > 0 and lines[0].starts_with("\u{feff}") {
    [lines[0][3..]] + lines[1..]
  } else {
    lines
  }
}

spec fn words_of_lines(lines: [List<u8>]) -> [List<u8>] {
  lines.flat_map(line => words_of_parts(line.parts('\r')))
}

spec fn words_of_parts(parts: [List<u8>]) -> [List<u8>] {
  parts.flat_map(part => before_comment(part.word_list()))
}

spec fn before_comment(words: [List<u8>]) -> [List<u8>] {
  words[..words.find_where(word => word.starts_with("#")) else words.size]
}

pub spec fn patterns_in(text: [u8]) -> [List<u8>] {
  words_in(text).filter(word => not word.starts_with("!"))
}

pub spec fn exclusions_in(text: [u8]) -> [List<u8>] {
  words_in(text).filter(word => word.starts_with("!"))
}

pub spec fn words_in_all(texts: [List<u8>]) -> [List<u8>] { texts.flat_map(text => words_in(text)) }

pub spec fn patterns_in_all(texts: [List<u8>]) -> [List<u8>] {
  texts.flat_map(text => patterns_in(text))
}

pub spec fn exclusions_in_all(texts: [List<u8>]) -> [List<u8>] {
  texts.flat_map(text => exclusions_in(text))
}

pub data Word {
  text: Str,
  offset: Size,  // How many bytes of its line come before it.
}

pub spec fn texts_of(words: [Word]) -> [List<u8>] { words.map(word => word.text.bytes) }

pub fn outside_comments(text: Str) -> List<Word> {
  claim texts_of(result) == words_in(text)

  var words = List<Word>()
  for at, line in text.lines() {
    invariant texts_of(words) == words_of_lines(lines_in(text)[..at])

    var offset = 0
    for part in line.split('\r') {
      invariant texts_of(words) + words_of_parts(_rest.remaining())
        == words_of_lines(lines_in(text)[..at + 1])

      add_until_comment(part, offset, edit words)
      offset += part.size + 1
    }
  }

  words
}

// Whether the text has words, and they all start with !.
pub fn are_all_exclusions(text: Str) -> Bool {
  claim result == (words_in(text).size > 0 and patterns_in(text).size == 0)

  words = outside_comments(text)
  not words.is_empty() and words.all(word => word.text.starts_with("!"))
}

fn add_until_comment(part: Str, part_offset: Size, edit words: List<Word>) {
  from part

  claim texts_of(words) == texts_of(old words) + before_comment(part.bytes.word_list())

  var at = 0
  for word in part.words() {
    invariant texts_of(words) + before_comment(_rest.remaining())
      == texts_of(old words) + before_comment(part.bytes.word_list())

    if word.starts_with("#") { break }
    gap = part.bytes[at..].find_bytes(word) else panic("the word comes after the last one")
    words.push(Word { text: word, offset: part_offset + at + gap })
    at += gap + word.size
  }
}
