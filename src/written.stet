// Defines what the user wrote, in the arguments and on standard input, for claims to use. None of
// this is built, and reading.stet is proved to agree with it.
import io
import ./options { Options }
import ./request { Request, has_mistake }
import ./words { exclusions_in_all, patterns_in_all, words_in_all }

// The lines that have been read from standard input.
pub spec fn input_lines() -> [List<u8>] {
  io.Reader.read_line.calls.flat_map(call => {
    if call.result is some(some(line)) { [line.utf8_lossy()] } else { [] }
  })
}

// The arguments, with the lines of standard input in place of a dash.
pub spec fn with_input(arguments: [List<u8>], lines: [List<u8>]) -> [List<u8>] {
  claim arguments.has("-") or result == arguments

  arguments.flat_map(argument => if argument == "-" { lines } else { [argument] })
}

// The texts in which a word is a pattern unless it starts with !, in order.
spec fn pattern_texts(options: Options, lines: [List<u8>]) -> [List<u8>] {
  with_input(options.patterns, lines) + if has_only_exclusions(options) { lines } else { [] }
}

// The words that the user wrote as patterns, in order.
pub spec fn written_patterns(options: Options, lines: [List<u8>]) -> [List<u8>] {
  patterns_in_all(pattern_texts(options, lines))
}

// The words that the user wrote as exclusions, with -x or with !.
pub spec fn written_exclusions(options: Options, lines: [List<u8>]) -> [List<u8>] {
  words_in_all(with_input(options.exclude, lines))
    + exclusions_in_all(pattern_texts(options, lines))
}

// How many purposes the command line has for standard input.
pub spec fn input_uses(options: Options) -> Int {
  options.exclude.count(argument => argument == "-")
    + options.patterns.count(argument => argument == "-")
    + Int(has_only_exclusions(options))
}

pub spec fn has_only_exclusions(options: Options) -> Bool {
  every argument in options.patterns {
    words.words_in(argument).size > 0 and words.patterns_in(argument).size == 0
  }
}

pub spec fn is_as_written(wanted: Request, options: Options) -> Bool {
  wanted.pattern_words() == written_patterns(options, input_lines())
    and wanted.exclusion_words == written_exclusions(options, input_lines())
}

pub spec fn has_written_mistake(options: Options) -> Bool {
  input_uses(options) > 1
    or has_mistake(words_in_all(with_input(options.exclude, input_lines())))
    or has_mistake(words_in_all(pattern_texts(options, input_lines())))
}

pub spec fn is_input_unusable() -> Bool {
  Terminal.is_terminal returned true or io.Reader.read_line failed _
}
