// Prints the names, or the lines that they fold into. No other module prints either.
import ./expansion { all_names, has_leading_dash }
import ./meaning { any_stands_for }
import ./options { Options }
import ./output { Output }
import ./readback { is_one_pattern, names_in, names_in_all }
import ./request { Request, any_word_stands_for }
import ./selection { names_to_print }

spec fn printed_lines() -> [List<u8>] { Console.print.calls.map(call => call.args.t.bytes) }

// The names that have been printed, or that the folded lines stand for.
pub spec fn printed_names(options: Options) -> [List<u8>] {
  if options.fold { names_in_all(printed_lines()) } else { printed_lines() }
}

// Prints each name as soon as it's made.
pub fn print_names(wanted: Request, is_short: Bool) {
  claim printed_lines() == names_to_print(all_names(wanted.patterns), wanted.exclusions, is_short)
  claim before Console.print(line) { not any_stands_for(wanted.exclusions, line) }
  claim before Console.print(line) { not line.starts_with("-") and not line.is_empty() }
  claim before Console.print(line) {
    not any Console.print(earlier) returned _ { earlier.lower_ascii() == line.lower_ascii() }
  }

  spec kept = names_to_print(all_names(wanted.patterns), wanted.exclusions, is_short)
  proof selection.has_no_unwanted_name(all_names(wanted.patterns), wanted.exclusions, is_short)
  prove not has_leading_dash(kept) and not kept.has([])
  for name in Output(wanted, is_short) {
    invariant printed_lines() + _rest.remaining() == kept
    invariant every Console.print(earlier) returned _ { printed_lines().has(earlier.bytes) }

    Console.print(name)
  }
}

// Whether the folded line stands for no name that these exclusions cover.
pub spec fn spares(line: [u8], exclusion_words: [List<u8>]) -> Bool {
  opaque

  every name in names_in(line) { not any_word_stands_for(exclusion_words, name) }
}

// Prints nothing until all of the names have been folded, and the lines have been checked.
pub fn print_folded(wanted: Request, is_short: Bool, has_steps: Bool) {
  spec kept = names_to_print(all_names(wanted.patterns), wanted.exclusions, is_short)
  claim is_permutation(names_in_all(printed_lines()), kept)
  claim before Console.print(line) {
    is_one_pattern(line) and spares(line, wanted.exclusion_words)
  }

  proof selection.has_no_unwanted_name(all_names(wanted.patterns), wanted.exclusions, is_short)
  prove every name in kept { not any_word_stands_for(wanted.exclusion_words, name) } by {
    request.same_once_parsed(wanted.exclusion_words, wanted.exclusions, name)
  }

  lines = readback.checked_fold(output.as_list(wanted, is_short), has_steps)
  prove every line in lines { spares(line, wanted.exclusion_words) }
  for line in lines { Console.print(line) }
}
