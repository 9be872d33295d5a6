// Reads the arguments and standard input into a request. This is the only module that reads input.
part proofs/reading

import io
import ./options { Options }
import ./request { Refusal, Request, Role, has_mistake }
import ./words { exclusions_in_all, patterns_in_all, words_in_all }
import ./written {
  has_only_exclusions, has_written_mistake, input_lines, input_uses, is_as_written,
  is_input_unusable, with_input,
}

pub fn read_request(options: Options) -> Request {
  claim fails == (has_written_mistake(options) or is_input_unusable())
  claim if succeeds { is_as_written(result, options) }

  // Standard input is read to its end, or else not at all.
  claim if succeeds and input_uses(options) == 1 { last io.Reader.read_line returned none }
  claim if input_uses(options) != 1 { io.Reader.read_line never called }

  // An empty argument, as from an unset shell variable, means no names and not standard input.
  needs_patterns = options.patterns.all(argument => words.are_all_exclusions(argument))
  check_input_uses(dash_count(options.exclude) + dash_count(options.patterns), needs_patterns)

  var wanted = Request()
  read_arguments(options.exclude, :exclusions, edit wanted)
  spec excluded = with_input(options.exclude, input_lines())
  prove wanted.pattern_words() == [] and wanted.exclusion_words == words_in_all(excluded)
  prove options.exclude.has("-") or input_lines() == []
  read_arguments(options.patterns, :patterns, edit wanted)
  spec given = with_input(options.patterns, input_lines())
  prove wanted.pattern_words() == patterns_in_all(given)
  prove wanted.exclusion_words == words_in_all(excluded) + exclusions_in_all(given)
  prove needs_patterns == has_only_exclusions(options)
  prove not needs_patterns or input_lines() == []
  if needs_patterns {
    read_input(
      :patterns,
      edit wanted,
      if_terminal: "give a pattern, such as 'web[01-20]' (see --help)",
    )
  }

  // At most one of the three calls read standard input, so each saw all of its own lines.
  prove excluded == with_input(options.exclude, input_lines())
  prove given == with_input(options.patterns, input_lines())
  wanted
}

fn dash_count(arguments: [Text]) -> Int {
  claim result == arguments.count(argument => argument == "-")
  claim (result > 0) == arguments.has("-")

  arguments.count(argument => argument == "-")
}

fn check_input_uses(dashes: Int, needs_patterns: Bool) {
  claim fails == (dashes + Int(needs_patterns) > 1)
  claim never fails :too_large(_)

  if dashes > 1 {
    fail Refusal.malformed("standard input can be named with '-' only once")
  }

  if dashes == 1 and needs_patterns {
    fail Refusal.malformed(
      "standard input can't give both the patterns and -x; give a pattern as an argument"
    )
  }
}

// Adds the arguments in order, with standard input in the place of a dash.
fn read_arguments(arguments: [Text], role: Role, edit wanted: Request) {
  proved require dash_count(arguments) <= 1
  claim fails
      == (has_mistake(words_in_all(with_input(arguments, input_lines())))
        or is_input_unusable()) by {
    at_one_dash(arguments, input_lines())
  }

  claim if succeeds {
    wanted.follows(old wanted, with_input(arguments, input_lines()), role)
  }

  claim if succeeds and arguments.has("-") { last io.Reader.read_line returned none }
  claim if not arguments.has("-") {
    io.Reader.read_line never called and not is_input_unusable() and input_lines() == []
  }

  dash = arguments.find("-") else return add_all(arguments, role, edit wanted)
  add_all(arguments[..dash], role, edit wanted)
  read_input(role, edit wanted, if_terminal: "'-' reads standard input, which can't be a terminal")
  add_all(arguments[dash + 1..], role, edit wanted)
}

fn add_all(arguments: [Text], role: Role, edit wanted: Request) {
  claim fails == has_mistake(words_in_all(arguments))
  claim if succeeds { wanted.follows(old wanted, arguments, role) }

  for at, argument in arguments {
    invariant wanted.follows(old wanted, arguments[..at], role)

    wanted.add(argument, role)
  }
}

fn read_input(role: Role, edit wanted: Request, if_terminal: Str) {
  claim if succeeds { last io.Reader.read_line returned none }
  claim fails == (has_mistake(words_in_all(input_lines())) or is_input_unusable())
  claim if succeeds { wanted.follows(old wanted, input_lines(), role) }

  if Terminal.is_terminal(:input) { fail Refusal.malformed(if_terminal) }

  var input = io.stdin(), line_number = 0
  while input.read_line() is some(line) {
    invariant not has_mistake(words_in_all(input_lines())) and not is_input_unusable()
    invariant wanted.follows(old wanted, input_lines(), role)

    line_number += 1
    wanted.add(line.utf8_lossy(), role, line_number)
  }
}
