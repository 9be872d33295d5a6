// The hostrange command. The claims on `run` are what it promises about all that it prints.
import cli
import io
import ./expansion { all_names, has_in_any_case }
import ./options { Options }
import ./printing { print_folded, print_names, printed_names, spares }
import ./readback { is_one_pattern }
import ./reading { read_request }
import ./request { Refusal, any_word_stands_for }
import ./selection { is_wanted_short, names_to_print }
import ./sizes
import ./written {
  has_written_mistake, input_lines, input_uses, is_as_written, written_exclusions, written_patterns,
}

fn run(options: Options) {
  claim never uses Stdout except [Console.print]

  // Nothing is printed until all of the input has been read, and is known to be within the limit.
  claim before Console.print(_) {
    any read_request(_) returned request { sizes.exact_total(request.patterns) <= options.limit }
  }

  // Standard input isn't left unread, with whatever exclusions it has, if the user meant it to
  // count.
  claim before Console.print(_) {
    input_uses(options) == 0 or last io.Reader.read_line returned none
  }

  // Nothing is printed if any word has a mistake, or standard input has two purposes.
  claim before Console.print(_) { not has_written_mistake(options) }

  // No name is printed that the user excluded, however the exclusion was given.
  claim before Console.print(name) {
    options.fold or not any_word_stands_for(written_exclusions(options, input_lines()), name)
  }

  // A folded line can be given back to the command, and stands for no name that the user excluded.
  claim before Console.print(line) {
    if options.fold {
      is_one_pattern(line) and spares(line, written_exclusions(options, input_lines()))
    }
  }

  // The next tool can't take a name for an option.
  claim before Console.print(name) { not name.starts_with("-") }

  claim before Console.print(line) { not line.is_empty() }

  // The names come out in order, or folded lines stand for those same names in some order. Only
  // their number can get them refused.
  claim every read_request(_) returned wanted {
    is_as_written(wanted, options)
      and if all_names(wanted.patterns).size <= options.limit {
        kept = names_to_print(all_names(wanted.patterns), wanted.exclusions, options.short)
        succeeds
          and if options.fold {
            is_permutation(printed_names(options), kept)
          } else {
            printed_names(options) == kept
          }
      } else {
        fails Refusal(:too_large(_))
      }
  }

  // No machine that the user asked for is missed, and no other is named.
  claim if succeeds and not options.short {
    every name: Text {
      has_in_any_case(printed_names(options), name)
        == (any_word_stands_for(written_patterns(options, input_lines()), name)
          and not any_word_stands_for(written_exclusions(options, input_lines()), name))
    }
  }

  // The same goes for short names, where an exclusion can name a machine in either way.
  claim every read_request(_) returned wanted {
    if succeeds and options.short {
      every name: Text {
        has_in_any_case(printed_names(options), name)
          == is_wanted_short(name, all_names(wanted.patterns), wanted.exclusions)
      }
    }
  }

  // No machine is named twice, even in another case.
  claim printed_names(options).all_distinct(name => name.lower_ascii())

  claim printed_names(options).size <= options.limit

  wanted = read_request(options)
  proof expansion.total_counts_names(wanted.patterns, wanted.patterns.size)
  wanted.check_size(options.limit)

  spec kept = names_to_print(all_names(wanted.patterns), wanted.exclusions, options.short)
  proof selection.has_no_unwanted_name(all_names(wanted.patterns), wanted.exclusions, options.short)

  if options.fold {
    print_folded(wanted, options.short, options.steps)
  } else {
    print_names(wanted, options.short)
  }

  prove is_permutation(printed_names(options), kept)
  prove printed_names(options).all_distinct(name => name.lower_ascii())

  prove every name: Text {
    has_in_any_case(printed_names(options), name)
      == if options.short {
        is_wanted_short(name, all_names(wanted.patterns), wanted.exclusions)
      } else {
        any_word_stands_for(wanted.pattern_words(), name)
          and not any_word_stands_for(wanted.exclusion_words, name)
      }
  } by {
    selection.has_wanted_short_names(all_names(wanted.patterns), wanted.exclusions, name)
    selection.has_wanted_names(wanted.patterns, wanted.exclusions, name)
    request.same_once_parsed(wanted.pattern_words(), wanted.patterns, name)
    request.same_once_parsed(wanted.exclusion_words, wanted.exclusions, name)
  }
}

fn report(exit_code: u8, message: Str) -> u8 {
  io.print_error("hostrange: {message}")
  exit_code
}

fn main() -> u8 {
  // The claims on `run` cover all that's printed, apart from the help.
  claim never uses Stdout except [run, cli.read, cli.report]
  claim before run(given) {
    not run called and any cli.read<Options>(_, _, _, _, _) returned options { given == options }
  }

  claim cli.read<Options>(_, _, _, _, _) failed _
    or (run called and (result == 0) == (run returned _))

  options = cli.read<Options>("hostrange") catch e { return cli.report(e) }
  run(options) catch e {
    return match e {
      Refusal(:too_large(message)) => report(1, message)
      Refusal(:malformed(message)) => report(2, message)
      io.Error(reason) => report(2, reason.unquoted())
    }
  }

  0
}
