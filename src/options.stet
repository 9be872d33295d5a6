// The command line. The comments on Options and on its fields are the text of --help.
import cli
import ./sizes { Limit }

// Prints the hostnames that patterns stand for, one per line.
//
//   [east,west]      choices, which can nest: [db,web[1,2]]
//   [1-20]           a range; [001-020] keeps its zeros
//   [1-20/2]         a range with a step
//   !PATTERN         an exclusion, which applies to all the other patterns; ! covers one word
//   -                standard input; after -x, every word of it is an exclusion
//
// Put patterns in single quotes, as in: hostrange 'web[01-20/2].[east,west]' '!web07.east'
pub data Options {
  patterns: List<Text>,      // with none but exclusions, they're read from standard input
  exclude: List<Text>,       // an exclusion; -x covers every word of the one argument after it
  limit: Limit = 1_000_000,  // print nothing if there are more than N names before exclusions
  short: Bool,               // print names without their domains, as in web07; addresses stay whole
  fold: Bool,                // print patterns that stand for the names, as in web[01-06,08]
  steps: Bool,               // with --fold, use steps too, as in web[01-19/2]
} where fold or not steps, "--steps needs --fold"

Options is cli.Cli {
  patterns as "PATTERN",
  exclude as "-x --exclude PATTERN",
  limit as "-l --limit N",
  short as "-s --short",
  fold as "-f --fold"
}
