// The hostrange command. This is the only module that reads or prints.
import cli
import io
import ./expansion { all_names, has_in_any_case, has_leading_dash }
import ./meaning { any_stands_for }
import ./output { Output }
import ./readback { is_one_pattern, names_in, names_in_all }
import ./request { Refusal, Request, Role, any_word_stands_for, has_mistake }
import ./selection { is_wanted_short, names_to_print }
import ./sizes { Limit }
import ./words { exclusions_in_all, patterns_in_all, words_in_all }

// Prints the hostnames that patterns stand for, one per line.
//
//   [east,west]      choices, which can nest: [db,web[1,2]]
//   [1-20]           a range; [001-020] keeps its zeros
//   [1-20/2]         a range with a step
//   !PATTERN         an exclusion, which applies to all the other patterns; ! covers one word
//   -                standard input; after -x, every word of it is an exclusion
//
// Put patterns in single quotes, as in: hostrange 'web[01-20/2].[east,west]' '!web07.east'
data Options {
  patterns: List<Text>,      // with none but exclusions, they're read from standard input
  exclude: List<Text>,       // an exclusion; -x covers every word of the one argument after it
  limit: Limit = 1_000_000,  // print nothing if there are more than N names before exclusions
  short: Bool,               // print names without their domains, as in web07; addresses stay whole
  fold: Bool,                // print patterns that stand for the names, as in web[01-06,08]
  steps: Bool,               // with --fold, use steps too, as in web[01-19/2]
} where fold or not steps, "--steps needs --fold"

Options is cli.Cli {
  patterns as "PATTERN",
  exclude as "-x --exclude PATTERN",
  limit as "-l --limit N",
  short as "-s --short",
  fold as "-f --fold"
}

// The lines that have been read from standard input.
spec fn input_lines() -> [List<u8>] {
  io.Reader.read_line.calls.flat_map(call => {
    if call.result is some(some(line)) { [line.utf8_lossy()] } else { [] }
  })
}

// The arguments, with the lines of standard input in place of a dash.
spec fn with_input(arguments: [List<u8>], lines: [List<u8>]) -> [List<u8>] {
  claim arguments.has("-") or result == arguments

  arguments.flat_map(argument => if argument == "-" { lines } else { [argument] })
}

// The texts in which a word is a pattern unless it starts with !, in order.
spec fn pattern_texts(options: Options, lines: [List<u8>]) -> [List<u8>] {
  with_input(options.patterns, lines) + if has_only_exclusions(options) { lines } else { [] }
}

// The words that the user wrote as patterns, in order.
spec fn written_patterns(options: Options, lines: [List<u8>]) -> [List<u8>] {
  patterns_in_all(pattern_texts(options, lines))
}

// The words that the user wrote as exclusions, with -x or with !.
spec fn written_exclusions(options: Options, lines: [List<u8>]) -> [List<u8>] {
  words_in_all(with_input(options.exclude, lines))
    + exclusions_in_all(pattern_texts(options, lines))
}

// How many purposes the command line has for standard input.
spec fn input_uses(options: Options) -> Int {
  options.exclude.count(argument => argument == "-")
    + options.patterns.count(argument => argument == "-")
    + Int(has_only_exclusions(options))
}

spec fn has_only_exclusions(options: Options) -> Bool {
  every argument in options.patterns {
    words.words_in(argument).size > 0 and words.patterns_in(argument).size == 0
  }
}

spec fn is_as_written(wanted: Request, options: Options) -> Bool {
  wanted.pattern_words() == written_patterns(options, input_lines())
    and wanted.exclusion_words == written_exclusions(options, input_lines())
}

spec fn has_written_mistake(options: Options) -> Bool {
  input_uses(options) > 1
    or has_mistake(words_in_all(with_input(options.exclude, input_lines())))
    or has_mistake(words_in_all(pattern_texts(options, input_lines())))
}

spec fn is_input_unusable() -> Bool {
  Terminal.is_terminal returned true or io.Reader.read_line failed _
}

fn read_request(options: Options) -> Request {
  claim fails == (has_written_mistake(options) or is_input_unusable())
  claim if succeeds { is_as_written(result, options) }

  // Standard input is read to its end, or else not at all.
  claim if succeeds and input_uses(options) == 1 { last io.Reader.read_line returned none }
  claim if input_uses(options) != 1 { io.Reader.read_line never called }

  // An empty argument, as from an unset shell variable, means no names and not standard input.
  needs_patterns = options.patterns.all(argument => words.are_all_exclusions(argument))
  check_input_uses(dash_count(options.exclude) + dash_count(options.patterns), needs_patterns)

  var wanted = Request()
  read_arguments(options.exclude, :exclusions, edit wanted)
  spec excluded = with_input(options.exclude, input_lines())
  prove wanted.pattern_words() == [] and wanted.exclusion_words == words_in_all(excluded)
  prove options.exclude.has("-") or input_lines() == []
  read_arguments(options.patterns, :patterns, edit wanted)
  spec given = with_input(options.patterns, input_lines())
  prove wanted.pattern_words() == patterns_in_all(given)
  prove wanted.exclusion_words == words_in_all(excluded) + exclusions_in_all(given)
  prove needs_patterns == has_only_exclusions(options)
  prove not needs_patterns or input_lines() == []
  if needs_patterns {
    read_input(
      :patterns,
      edit wanted,
      if_terminal: "give a pattern, such as 'web[01-20]' (see --help)",
    )
  }

  // At most one of the three calls read standard input, so each saw all of its own lines.
  prove excluded == with_input(options.exclude, input_lines())
  prove given == with_input(options.patterns, input_lines())
  wanted
}

fn dash_count(arguments: [Text]) -> Int {
  claim result == arguments.count(argument => argument == "-")
  claim (result > 0) == arguments.has("-")

  arguments.count(argument => argument == "-")
}

fn check_input_uses(dashes: Int, needs_patterns: Bool) {
  claim fails == (dashes + Int(needs_patterns) > 1)
  claim never fails :too_large(_)

  if dashes > 1 {
    fail Refusal.malformed("standard input can be named with '-' only once")
  }

  if dashes == 1 and needs_patterns {
    fail Refusal.malformed(
      "standard input can't give both the patterns and -x; give a pattern as an argument"
    )
  }
}

// Adds the arguments in order, with standard input in the place of a dash.
fn read_arguments(arguments: [Text], role: Role, edit wanted: Request) {
  proved require dash_count(arguments) <= 1
  claim fails
      == (has_mistake(words_in_all(with_input(arguments, input_lines())))
        or is_input_unusable()) by {
    at_one_dash(arguments, input_lines())
  }

  claim if succeeds {
    wanted.follows(old wanted, with_input(arguments, input_lines()), role)
  }

  claim if succeeds and arguments.has("-") { last io.Reader.read_line returned none }
  claim if not arguments.has("-") {
    io.Reader.read_line never called and not is_input_unusable() and input_lines() == []
  }

  dash = arguments.find("-") else return add_all(arguments, role, edit wanted)
  add_all(arguments[..dash], role, edit wanted)
  read_input(role, edit wanted, if_terminal: "'-' reads standard input, which can't be a terminal")
  add_all(arguments[dash + 1..], role, edit wanted)
}

fn add_all(arguments: [Text], role: Role, edit wanted: Request) {
  claim fails == has_mistake(words_in_all(arguments))
  claim if succeeds { wanted.follows(old wanted, arguments, role) }

  for at, argument in arguments {
    invariant wanted.follows(old wanted, arguments[..at], role)

    wanted.add(argument, role)
  }
}

fn read_input(role: Role, edit wanted: Request, if_terminal: Str) {
  claim if succeeds { last io.Reader.read_line returned none }
  claim fails == (has_mistake(words_in_all(input_lines())) or is_input_unusable())
  claim if succeeds { wanted.follows(old wanted, input_lines(), role) }

  if Terminal.is_terminal(:input) { fail Refusal.malformed(if_terminal) }

  var input = io.stdin(), line_number = 0
  while input.read_line() is some(line) {
    invariant not has_mistake(words_in_all(input_lines())) and not is_input_unusable()
    invariant wanted.follows(old wanted, input_lines(), role)

    line_number += 1
    wanted.add(line.utf8_lossy(), role, line_number)
  }
}

spec fn printed_lines() -> [List<u8>] { Console.print.calls.map(call => call.args.t.bytes) }

fn print_names(wanted: Request, is_short: Bool) {
  claim printed_lines() == names_to_print(all_names(wanted.patterns), wanted.exclusions, is_short)
  claim before Console.print(line) { not any_stands_for(wanted.exclusions, line) }
  claim before Console.print(line) { not line.starts_with("-") and not line.is_empty() }
  claim before Console.print(line) {
    not any Console.print(earlier) returned _ { earlier.lower_ascii() == line.lower_ascii() }
  }

  spec kept = names_to_print(all_names(wanted.patterns), wanted.exclusions, is_short)
  proof selection.has_no_unwanted_name(all_names(wanted.patterns), wanted.exclusions, is_short)
  prove not has_leading_dash(kept) and not kept.has([])
  for name in Output(wanted, is_short) {
    invariant printed_lines() + _rest.remaining() == kept
    invariant every Console.print(earlier) returned _ { printed_lines().has(earlier.bytes) }

    Console.print(name)
  }
}

// Whether the folded line stands for no name that these exclusions cover.
spec fn spares(line: [u8], exclusion_words: [List<u8>]) -> Bool {
  opaque

  every name in names_in(line) { not any_word_stands_for(exclusion_words, name) }
}

fn print_folded(wanted: Request, is_short: Bool, has_steps: Bool) {
  spec kept = names_to_print(all_names(wanted.patterns), wanted.exclusions, is_short)
  claim is_permutation(names_in_all(printed_lines()), kept)
  claim before Console.print(line) {
    is_one_pattern(line) and spares(line, wanted.exclusion_words)
  }

  proof selection.has_no_unwanted_name(all_names(wanted.patterns), wanted.exclusions, is_short)
  prove every name in kept { not any_word_stands_for(wanted.exclusion_words, name) } by {
    request.same_once_parsed(wanted.exclusion_words, wanted.exclusions, name)
  }

  lines = readback.checked_fold(output.as_list(wanted, is_short), has_steps)
  prove every line in lines { spares(line, wanted.exclusion_words) }
  for line in lines { Console.print(line) }
}

// The names that have been printed, or that the folded lines stand for.
spec fn printed_names(options: Options) -> [List<u8>] {
  if options.fold { names_in_all(printed_lines()) } else { printed_lines() }
}

fn run(options: Options) {
  claim never uses Stdout except [Console.print]

  // Nothing is printed until all of the input has been read, and is known to be within the limit.
  claim before Console.print(_) {
    any read_request(_) returned request { sizes.exact_total(request.patterns) <= options.limit }
  }

  // Standard input isn't left unread, with whatever exclusions it has, if the user meant it to
  // count.
  claim before Console.print(_) {
    input_uses(options) == 0 or last io.Reader.read_line returned none
  }

  // Nothing is printed if any word has a mistake, or standard input has two purposes.
  claim before Console.print(_) { not has_written_mistake(options) }

  // No name is printed that the user excluded, however the exclusion was given.
  claim before Console.print(name) {
    options.fold or not any_word_stands_for(written_exclusions(options, input_lines()), name)
  }

  // A folded line can be given back to the command, and stands for no name that the user excluded.
  claim before Console.print(line) {
    if options.fold {
      is_one_pattern(line) and spares(line, written_exclusions(options, input_lines()))
    }
  }

  // The next tool can't take a name for an option.
  claim before Console.print(name) { not name.starts_with("-") }

  claim before Console.print(line) { not line.is_empty() }

  // The names come out in order, or folded lines stand for those same names in some order. Only
  // their number can get them refused.
  claim every read_request(_) returned wanted {
    is_as_written(wanted, options)
      and if all_names(wanted.patterns).size <= options.limit {
        kept = names_to_print(all_names(wanted.patterns), wanted.exclusions, options.short)
        succeeds
          and if options.fold {
            is_permutation(printed_names(options), kept)
          } else {
            printed_names(options) == kept
          }
      } else {
        fails Refusal(:too_large(_))
      }
  }

  // No machine that the user asked for is missed, and no other is named.
  claim if succeeds and not options.short {
    every name: Text {
      has_in_any_case(printed_names(options), name)
        == (any_word_stands_for(written_patterns(options, input_lines()), name)
          and not any_word_stands_for(written_exclusions(options, input_lines()), name))
    }
  }

  // The same goes for short names, where an exclusion can name a machine in either way.
  claim every read_request(_) returned wanted {
    if succeeds and options.short {
      every name: Text {
        has_in_any_case(printed_names(options), name)
          == is_wanted_short(name, all_names(wanted.patterns), wanted.exclusions)
      }
    }
  }

  // No machine is named twice, even in another case.
  claim printed_names(options).all_distinct(name => name.lower_ascii())

  claim printed_names(options).size <= options.limit

  wanted = read_request(options)
  proof expansion.total_counts_names(wanted.patterns, wanted.patterns.size)
  wanted.check_size(options.limit)

  spec kept = names_to_print(all_names(wanted.patterns), wanted.exclusions, options.short)
  proof selection.has_no_unwanted_name(all_names(wanted.patterns), wanted.exclusions, options.short)

  if options.fold {
    print_folded(wanted, options.short, options.steps)
  } else {
    print_names(wanted, options.short)
  }

  prove is_permutation(printed_names(options), kept)
  prove printed_names(options).all_distinct(name => name.lower_ascii())

  prove every name: Text {
    has_in_any_case(printed_names(options), name)
      == if options.short {
        is_wanted_short(name, all_names(wanted.patterns), wanted.exclusions)
      } else {
        any_word_stands_for(wanted.pattern_words(), name)
          and not any_word_stands_for(wanted.exclusion_words, name)
      }
  } by {
    selection.has_wanted_short_names(all_names(wanted.patterns), wanted.exclusions, name)
    selection.has_wanted_names(wanted.patterns, wanted.exclusions, name)
    request.same_once_parsed(wanted.pattern_words(), wanted.patterns, name)
    request.same_once_parsed(wanted.exclusion_words, wanted.exclusions, name)
  }
}

fn report(exit_code: u8, message: Str) -> u8 {
  io.print_error("hostrange: {message}")
  exit_code
}

fn main() -> u8 {
  // The claims on `run` cover all that's printed, apart from the help.
  claim never uses Stdout except [run, cli.read, cli.report]
  claim before run(given) {
    not run called and any cli.read<Options>(_, _, _, _, _) returned options { given == options }
  }

  claim cli.read<Options>(_, _, _, _, _) failed _
    or (run called and (result == 0) == (run returned _))

  options = cli.read<Options>("hostrange") catch e { return cli.report(e) }
  run(options) catch e {
    return match e {
      Refusal(:too_large(message)) => report(1, message)
      Refusal(:malformed(message)) => report(2, message)
      io.Error(reason) => report(2, reason.unquoted())
    }
  }

  0
}

// The words of standard input come between those of the arguments on each side of the dash.
proof fn at_one_dash(arguments: [List<u8>], lines: [List<u8>]) {
  require arguments.count(argument => argument == "-") <= 1

  spec dash = arguments.find("-") else 0
  spec whole = with_input(arguments, lines)
  spec left = arguments[..dash]
  spec right = arguments[min(dash + 1, arguments.size)..]
  claim if arguments.has("-") {
    words_in_all(whole) == words_in_all(left) + words_in_all(lines) + words_in_all(right)
      and patterns_in_all(whole)
        == patterns_in_all(left) + patterns_in_all(lines) + patterns_in_all(right)
      and exclusions_in_all(whole)
        == exclusions_in_all(left) + exclusions_in_all(lines) + exclusions_in_all(right)
  }

  if arguments.has("-") {
    prove arguments == left + [arguments[dash]] + right
    prove with_input(left, lines) == left and with_input(right, lines) == right
    prove whole == left + lines + right
  }
}
