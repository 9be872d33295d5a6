// The hostrange command. This is the only module that reads or prints.
import cli
import io
import ./odometer { Odometer }
import ./request { Refusal, Request }
import ./sieve { Sieve, is_excluded }
import ./sizes { Limit }

// Prints the hostnames that patterns stand for, one per line.
//
//   [east,west]      choices, which can nest: [db,web[1,2]]
//   [1-20]           a range; [001-020] keeps its zeros
//   [1-20/2]         a range with a step
//   !PATTERN         an exclusion, which applies to all the other patterns
//
// Put patterns in single quotes, as in: hostrange 'web[01-20/2].[east,west]' '!web07.east'
data Options {
  patterns: List<Text>,      // with none but exclusions, they're read from standard input
  exclude: List<Text>,       // leave out these names, as !PATTERN does
  limit: Limit = 1_000_000,  // print nothing if there are more than N names before exclusions
}

Options is cli.Cli {
  patterns as "PATTERN", exclude as "-x --exclude PATTERN", limit as "-l --limit N"
}

fn read_request(options: Options) -> Request {
  var wanted = Request()
  for argument in options.exclude { wanted.exclude(argument) }
  for argument in options.patterns { wanted.add(argument) }

  // An empty argument, as from an unset shell variable, means no names and not standard input.
  has_only_exclusions =
    wanted.patterns.is_empty() and options.patterns.all(argument => request.has_words(argument))
  if not has_only_exclusions { return wanted }
  if Terminal.is_terminal(:input) {
    fail Refusal.malformed("give a pattern, such as 'web[01-20]' (see --help)")
  }

  var line_number = 0
  io.each_stdin_line(line => {
    line_number += 1
    wanted.add(line.utf8_lossy(), line_number)
  })

  wanted
}

fn print_names(wanted: Request) {
  claim before Console.print(line) { not is_excluded(line, wanted.exclusions) }
  claim before Console.print(line) {
    not any Console.print(earlier) returned _ { earlier.lower_ascii() == line.lower_ascii() }
  }

  var sieve = Sieve(wanted.exclusions)
  for pattern in wanted.patterns {
    invariant every other: Text {
      if is_excluded(other, wanted.exclusions) { sieve.blocks(other) }
    }

    for name in Odometer(pattern) {
      invariant every other: Text {
        if is_excluded(other, wanted.exclusions) { sieve.blocks(other) }
      }

      invariant every Console.print(earlier) returned _ { sieve.blocks(earlier) }

      if sieve.admit(name) { Console.print(name) }
    }
  }
}

fn run(options: Options) {
  // Nothing is printed until all of the input has been read, and is known to be within the limit.
  claim before Console.print(_) {
    any read_request(_) returned request { sizes.exact_total(request.patterns) <= options.limit }
  }

  wanted = read_request(options)
  wanted.check_size(options.limit)
  print_names(wanted)
}

fn report(exit_code: u8, message: Str) -> u8 {
  io.print_error("hostrange: {message}")
  exit_code
}

fn main() -> u8 {
  options = cli.read<Options>("hostrange") catch e { return cli.report(e) }
  run(options) catch e {
    return match e {
      Refusal(:too_large(message)) => report(1, message)
      Refusal(:malformed(message)) => report(2, message)
      io.Error(reason) => report(2, reason.unquoted())
    }
  }

  0
}
