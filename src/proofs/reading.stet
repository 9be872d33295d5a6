// Proves that reading the arguments on each side of a dash, and standard input between them, gives
// the words in order.
part of reading

// The words of standard input come between those of the arguments on each side of the dash.
proof fn at_one_dash(arguments: [List<u8>], lines: [List<u8>]) {
  require arguments.count(argument => argument == "-") <= 1

  spec dash = arguments.find("-") else 0
  spec whole = with_input(arguments, lines)
  spec left = arguments[..dash]
  spec right = arguments[min(dash + 1, arguments.size)..]
  claim if arguments.has("-") {
    words_in_all(whole) == words_in_all(left) + words_in_all(lines) + words_in_all(right)
      and patterns_in_all(whole)
        == patterns_in_all(left) + patterns_in_all(lines) + patterns_in_all(right)
      and exclusions_in_all(whole)
        == exclusions_in_all(left) + exclusions_in_all(lines) + exclusions_in_all(right)
  }

  if arguments.has("-") {
    prove arguments == left + [arguments[dash]] + right
    prove with_input(left, lines) == left and with_input(right, lines) == right
    prove whole == left + lines + right
  }
}
