// These tests run the real main on a simulated machine.
import big { Nat }
import server/scenarios { CommandResult, run_command, start_command }
import ./folding_model
import ./generators { Block, Dotted, Piece }
import ./model

fn with_tool(scene: fn()) { scenarios.run(main, autostart: false, scene) }

fn prints(names: Str) -> CommandResult {
  CommandResult { stdout: names.words().map(name => "{name}\n").join("") }
}

fn refuses(exit_code: u8, lines: [Str]) -> CommandResult {
  CommandResult { exit_code, stderr: "hostrange: {lines.join("\n")}\n" }
}

test "patterns come from the arguments, or else from standard input" with scenarios {
  with_tool(() => {
    expect run_command("'web[01-03/2].[east,west]' 'db lb'", input: "unread")
      == prints("web01.east web01.west web03.east web03.west db lb")
    expect run_command("", input: "# all\r\na[1-2]\tb # not c\r\n\nd") == prints("a1 a2 b d")
    expect run_command("") == prints("")
    expect run_command("''", input: "unread") == prints("")
  })
}

test "a name comes out once, where it first comes up" with scenarios {
  with_tool(() => {
    expect run_command("'n[3-4,1-5]' n2 n6") == prints("n3 n4 n1 n2 n5 n6")
    expect run_command("'[1,11][1,11]'") == prints("11 111 1111")
    expect run_command("Web1 'web[1-2]'") == prints("Web1 web2")
    expect run_command("'web[7,07,007-007]'") == prints("web7 web07 web007")
  })
}

test "an exclusion applies to every pattern, before it or after it" with scenarios {
  with_tool(() => {
    expect run_command("'!n2' 'n[1-9]' '!n[4-8/2]' n2 n4") == prints("n1 n3 n5 n7 n9")
    expect run_command("-x 'n1 n[3-4]' --exclude '!n6'", input: "n[1-7] !n7") == prints("n2 n5")
    expect run_command("-x 'n1 # was n2\nn3' 'n[1-4]'") == prints("n2 n4")
    expect run_command("a '!a' '!absent'") == prints("")
  })
}

test "! covers one word, and -x every word of one argument" with scenarios {
  with_tool(() => {
    expect run_command("'web[1-3]' -x 'web1 web2 db9'") == prints("web3")
    expect run_command("'web[1-3]' '!web1 web2 db9'") == prints("web2 web3 db9")
    expect run_command("'web[1-3]' -x web1 web2 db9") == prints("web2 web3 db9")
    expect run_command("'web[1-4]' '!web1 web2 db9' -x 'web3 web4 db8'") == prints("web2 db9")

    help = run_command("--help").stdout
    expect help.contains("! covers one word")
    expect help.contains("-x covers every word of the one argument after it")
  })
}

test "standard input is read if the arguments are all exclusions" with scenarios {
  with_tool(() => {
    expect run_command("'!n2'", input: "n[1-3]") == prints("n1 n3")
    expect run_command("'!n2 m'", input: "n[1-3]") == prints("m")
    expect run_command("'!n2' ''", input: "n[1-3]") == prints("")
    expect run_command(each("' !n2'", "'# down\n!n2'", "'\n!n2\n'"), input: "n[1-3]")
      == prints("n1 n3")
    expect run_command("'!n2' '# none today'", input: "n[1-3]") == prints("")
  })
}

test "a dash stands for standard input, in its place among the arguments" with scenarios {
  with_tool(() => {
    expect run_command("'web[1-3]' -", input: "!web2\n") == prints("web1 web3")
    expect run_command("'a[1-2]' - 'c[1-2]'", input: "b1 !a2 # b2\nA1 C2 !c1\n")
      == prints("a1 b1 C2")
    expect run_command("'!n2' -", input: "n[1-3]") == prints("n1 n3")
    expect run_command("a - b") == prints("a b")
  })
}

test "-x - takes every word of standard input as an exclusion" with scenarios {
  option = each("-x -", "--exclude -")
  with_tool(() => {
    expect run_command("'web[1-3]' {option}", input: "web2\n") == prints("web1 web3")
    expect run_command("'web[1-4]' {option}", input: "web2 # web3\n!WEB4\n") == prints("web1 web3")
    expect run_command("{option} a") == prints("a")
    expect run_command("{option} ''", input: "a") == prints("")
  })
}

test "patterns from a dash count toward the limit in its place" with scenarios {
  with_tool(() => {
    expect run_command("-l 5 - 'node[1-3]'", input: "a[1-3]\n") == refuses(1, [
      "column 5: this bracket pushes the size over the limit of 5",
      "  node[1-3]",
      "      ^^^^^",
      "The full size is 6 names, before exclusions. --limit sets the limit.",
    ])
    expect run_command("-l 5 'node[1-3]' -", input: "\na[1-3]\n").stderr
      .starts_with("hostrange: line 2, column 2: this bracket")
  })
}

test "standard input serves one purpose in a run" with scenarios {
  arguments = each("- -", "a - b -", "- -x -", "a -x - --exclude -", "-x -", "-x - '!a'")
  with_tool(() => {
    refused = run_command(arguments, input: "web[1-3]\n")
    expect refused.exit_code == 2 and refused.stdout == ""
    expect refused.stderr.contains("standard input")
  })
}

test "a dash doesn't wait for a terminal" with scenarios {
  with_tool(() => {
    process = start_command(each("a -", "a -x -"), has_piped_output: true, has_terminal: true)
    expect process.wait_for_exit(1m) == 2
    expect process.stdout() == ""
  })
}

test "a comment ends at a carriage return" with scenarios {
  with_tool(() => {
    expect run_command("", input: "web[1-3] # all\r!web2\r") == prints("web1 web3")
    expect run_command("'web[1-3]' -x '# down\rweb2\r'") == prints("web1 web3")
  })
}

test "an exclusion ignores case, and doesn't ignore padding" with scenarios {
  with_tool(() => {
    expect run_command("'[web,DB][1-3]' '!WEB1' '!db1' '![Web,db]2'") == prints("web3 DB3")
    expect run_command("'web[7,07,007]' '!web7' '!web[01-99]'") == prints("web007")
  })
}

test "a wide exclusion has its own padding and steps, and may end among digits" with scenarios {
  with_tool(() => {
    expect run_command("'rack[7,07,007]-node[1-2]' '!RACK[1-99999]-node1' '!rack[001-99999]-NODE2'")
      == prints("rack7-node2 rack07-node1 rack07-node2 rack007-node1")
    expect run_command(
      "'r[1-12]-n1' '!r[1-99999999/3]-n1 !r[2-99999999/4]-n[1-99999] !r[1-99999999]-n[10-99999]'"
    ) == prints("r3-n1 r5-n1 r8-n1 r9-n1 r11-n1 r12-n1")
    expect run_command("'n[5,15,20,105,205,300,301,3001]' '!n[1-99999999]5' '!n3[01-99999999]'")
      == prints("n5 n20 n300 n3001")
    expect run_command(
      "-s 'n[1-3].[east,west]' '!n[1-99999999/2].east' '!n[2-99999999/2]' '!n[3-99999999].west'"
    ) == prints("n1")
  })
}

test "a final dot makes another name" with scenarios {
  with_tool(() => {
    expect run_command("web1 web1.") == prints("web1 web1.")
    expect run_command("web1. web2 '!web1' '!web2.'") == prints("web1. web2")
  })
}

test "exclusions neither add to the size nor take from it" with scenarios {
  with_tool(() => {
    expect run_command("-l 3 'n[1-3]' '!n[2-{"9".repeat(40)}]'") == prints("n1")
    expect run_command("-l 3 'n[1-4]' '!n[2-4]'").exit_code == 1
  })
}

test "a mistake in an exclusion prints no names" with scenarios {
  with_tool(() => {
    expect run_command("n1 '!n[9-1]'")
      == refuses(2, ["column 4: this range ends before it starts", "  !n[9-1]", "     ^^^"])
    refused =
      run_command(each("n1 -x 'n[1'", "n1 ! n1", "'n[1-3,!2]'", "'n[1-3]!n2'", "n1 -x n1,n2"))
    expect refused.exit_code == 2 and refused.stdout == ""
  })
}

test "a range that's written with whole names is a mistake" with scenarios {
  with_tool(() => {
    expect run_command("'web[1-5]' '![web2-web4]'") == refuses(2, [
      "column 3: a range is two numbers and an optional step, as in 1-9 or 01-20/2",
      "  ![web2-web4]",
      "    ^^^^^^^^^",
    ])

    choice = each("DC1-web2-dc1-web10", "10.0.0.1-10.0.0.9", "dc1-web2-dc1-web4")
    refused = run_command("'[db,{choice}].east'")
    expect refused.exit_code == 2 and refused.stdout == "" and refused.stderr.contains("range")
    expect underlined_in(refused.stderr) == choice
  })
}

test "other names with a dash in them stay names" with scenarios {
  with_tool(() => {
    expect run_command("'[rack01-03,sw1-fw2,sw1[-]sw2]' web2-web4 'db[,-old]'")
      == prints("rack01-03 sw1-fw2 sw1-sw2 web2-web4 db db-old")
  })
}

test "a name that starts with a dash is a mistake" with scenarios {
  with_tool(() => {
    expect run_command("'web[1-3] -web2'") == refuses(2, [
      "column 10: a name can't start with a dash; an exclusion is written with '!', as in !web2",
      "  -web2",
      "  ^^^^^",
    ])

    (arguments, input) = each(
      ("'web[1-3]' '[a,]-web2'", ""),
      ("'[,a]-b'", ""),
      ("'[,-a]'", ""),
      ("a '!-'", ""),
      ("a -x 'b [c,-d]'", ""),
      ("'a - b'", "c"),
      ("a -x ' -'", "c"),
      ("-- -web2", ""),
      ("", "a\n-\n"),
      ("a -", "-"),
      ("a -x -", "-"),
      ("'[n,-][1-{"9".repeat(40)}]'", ""),
      ("a '![n[1-{"9".repeat(40)}],]-'", ""),
    )

    refused = run_command(arguments, input)
    expect refused.exit_code == 2 and refused.stdout == ""
    expect refused.stderr.contains("start with a dash; an exclusion is written with '!'")
  })
}

test "a pattern that's over the limit prints no names, and shows its bracket" with scenarios {
  with_tool(() => {
    expect run_command("-l 4 'a[1-2][x,y]'") == prints("a1x a1y a2x a2y")
    expect run_command("-l 3 'a[1-2][x,y]'") == refuses(1, [
      "column 7: this bracket pushes the size over the limit of 3",
      "  a[1-2][x,y]",
      "        ^^^^^",
      "The full size is 4 names, before exclusions. --limit sets the limit.",
    ])
    expect run_command("--limit 2", input: "a[1-2]\nspare\n") == refuses(1, [
      "line 2, column 1: this pattern pushes the size over the limit of 2",
      "  spare",
      "  ^^^^^",
      "The full size is 3 names, before exclusions. --limit sets the limit.",
    ])
  })
}

test "the column is counted along the line, and not along the pattern" with scenarios {
  with_tool(() => {
    expect run_command("-l 9", input: "a[1-2] b[1-20]\n") == refuses(1, [
      "line 1, column 9: this bracket pushes the size over the limit of 9",
      "  b[1-20]",
      "   ^^^^^^",
      "The full size is 22 names, before exclusions. --limit sets the limit.",
    ])
  })
}

test "a long pattern and an astronomical size are shortened" with scenarios {
  with_tool(() => {
    expect run_command("'{"x".repeat(50)}[1-{"9".repeat(100)}]{"y".repeat(50)}'") == refuses(1, [
      "column 51: this bracket pushes the size over the limit of 1,000,000",
      "  ...{"x".repeat(30)}[1-{"9".repeat(17)}...{"9".repeat(19)}]{"y".repeat(30)}...",
      "  {" ".repeat(33)}{"^".repeat(43)}",
      "The full size is at least 9.99 x 10^99 names, before exclusions. --limit sets the limit.",
    ])
  })
}

test "a size is shown exactly up to 30 digits, and is never overstated" (drawn: [[(u8, u8)]])
    with scenarios {
  // A range's end is a digit and up to 1,016 zeros, so sizes run to thousands of digits.
  var input = "a b", size = Nat.from_u64(2)
  for brackets in drawn.first_items(3) {
    var product = Nat.from_u64(1)
    input.add(" h")
    for (digit, zeros) in brackets.first_items(4) {
      end = Nat.from_u64(10).pow(Int(zeros).pow(2) / 64).mul(Nat.from_u64(1 + digit % 9))
      input.add("[1-{end},x]")
      product = product.mul(end.add(Nat.from_u64(1)))
    }

    size = size.add(product)
  }

  with_tool(() => {
    (_, some(rest)) =
      run_command("-l 1", input).stderr.cut_text("The full size is ") else panic("it's too large")
    shown = rest.cut_text(" names").0
    if size.decimal().size <= 30 {
      expect shown == size.decimal().with_commas()
    } else {
      ["at", "least", leading, "x", power] = shown.words().list() else panic("it's a lower bound")
      exponent = power.trim_prefix("10^").to_int() else panic("it's a power of 10")
      bound = Nat.parse_decimal(leading.replace(".", "")) else panic("it has three digits")
      expect exponent >= 30 and bound.mul(Nat.from_u64(10).pow(exponent - 2)).compare(size) <= 0
    }
  })
}

test "a mistake in a later pattern prints no names" with scenarios {
  with_tool(() => {
    expect run_command("", input: "a\nb c[9-1]\n")
      == refuses(2, ["line 2, column 5: this range ends before it starts", "  c[9-1]", "    ^^^"])
  })
}

test "bytes that aren't text are refused, and don't reach the terminal" with scenarios {
  with_tool(() => {
    refused = run_command("", input: ['a', 0xff, 0x1b, '[', '3', '1', 'm'])
    expect refused.exit_code == 2 and refused.stdout == ""
    expect refused.stderr.starts_with("hostrange: line 1, column 2: a name can only have")
    expect not refused.stderr.has(0x1b)
  })
}

test "a wrong command line exits with 2" with scenarios {
  with_tool(() => {
    refused = run_command(each("-l 0 a", "-l many a", "--what a"))
    expect refused.exit_code == 2 and refused.stdout == ""
    expect run_command("", has_terminal: true).exit_code == 2
    expect run_command("--help").stdout.contains("a range with a step")
  })
}

test "a reader that goes away ends the tool with 141" with scenarios {
  with_tool(() => {
    process = start_command("a")
    process.close_output()
    expect process.wait_for_exit(1m) == 141
  })
}

test "the output matches the model's" (wanted: [List<Piece>], unwanted: [List<Piece>])
    with scenarios {
  patterns = generators.patterns_from(wanted)
  exclusions = generators.patterns_from(unwanted)
  input = generators.input_with(patterns, exclusions)
  with_tool(() => {
    expect run_command("", input) == CommandResult { stdout: model.output(patterns, exclusions) }
  })
}

// The ways to give an exclusion.
type Route = bang_argument | short_option | long_option | option_with_bang | among_patterns

table LineEnd     | text: Str {
  line_feed       | "\n"
  windows         | "\r\n"
  carriage_return | "\r"
}

// What stands between two words.
type Gap =
  | space
  | tab
  | new_line(LineEnd)
  | blank_line(LineEnd)
  | comment(LineEnd)
  | own_comment(LineEnd, LineEnd)

// Each comment has words that would change the output.
fn Gap.text(self) -> Text {
  match self {
    :space => " "
    :tab => "\t"
    :new_line(end) => end.text
    :blank_line(end) => end.text.repeat(2)
    :comment(end) => " # !h[,0-2,a] extra{end.text}"
    :own_comment(before, after) => "{before.text}#extra [ !h{after.text}"
  }
}

// What standard input is for.
type Piped = nothing | patterns | patterns_at_dash | exclusions_at_dash

data Written { pieces: List<Piece>, gap: Gap, route: Route }

test "an exclusion counts however it's given, and a comment never does" (
  wanted: [Written],
  unwanted: [Written],
  piped: Piped,
) with scenarios {
  // The last pattern has every name of the exclusions, so that losing any of them would show.
  exclusions = generators.patterns_from(unwanted.map(written => written.pieces))
  patterns = generators.patterns_from(wanted.map(written => written.pieces))
    + ["[kept,{(exclusions + ["h"]).join(",")}]"]

  var arguments = "", listed = "", input = ""
  for at, exclusion in exclusions {
    gap = unwanted[at].gap.text()
    match unwanted[at].route {
      :short_option if piped is :exclusions_at_dash => input.add("{exclusion}{gap}")
      :option_with_bang if piped is :exclusions_at_dash => input.add("{gap}!{exclusion}{gap}")
      :bang_argument => arguments.add(" '{gap}!{exclusion}'")
      :short_option => arguments.add(" -x '{exclusion}{gap}'")
      :long_option => arguments.add(" --exclude '{gap}{exclusion}{gap}{exclusion}'")
      :option_with_bang => arguments.add(" -x '!{exclusion}'")
      :among_patterns => listed.add("!{exclusion}{gap}")
    }
  }

  for at, pattern in patterns { listed.add("{pattern}{wanted.get(at)?.gap.text() else " "}") }
  if piped is :patterns | :patterns_at_dash { input = listed } else { arguments.add(" '{listed}'") }
  if piped is :patterns_at_dash { arguments.add(" -") }
  if piped is :exclusions_at_dash { arguments.add(" -x -") }

  with_tool(() => {
    expect run_command(arguments, input)
      == CommandResult { stdout: model.output(patterns, exclusions) }
  })
}

test "any run of arguments can be piped in at a dash instead" (
  drawn: [(List<Piece>, Bool)],
  cuts: (u8, u8),
  pick: u8,
) with scenarios {
  words = drawn.first_items(5).map(((pieces, is_exclusion)) => {
    "{if is_exclusion { "!" } else { "" }}{generators.patterns_from([pieces])[0]}"
  })

  from = Int(cuts.0) % (words.size + 1)
  to = from + Int(cuts.1) % (words.size - from + 1)
  quoted = words.map(word => "'{word}'")
  limit = "-l {Int(pick) + 1}"
  with_tool(() => {
    plain = run_command("{limit} {quoted.join(" ")}")
    piped = run_command(
      "{limit} {quoted[..from].join(" ")} - {quoted[to..].join(" ")}",
      input: words[from..to].join("\n"),
    )

    // An error differs only in its line number.
    expect piped.exit_code == plain.exit_code and piped.stdout == plain.stdout
    expect piped.stderr.cut_text("column").1 == plain.stderr.cut_text("column").1
  })
}

test "a pattern excludes all of its own names" (pieces: List<Piece>) with scenarios {
  pattern = generators.patterns_from([pieces])[0]
  with_tool(() => { expect run_command("'{pattern}' '!{pattern}'") == prints("") })
}

// Returns the part of an error's pattern that has ^ under it.
fn underlined_in(error: Str) -> Text {
  [_, excerpt, marks, ..] = error.lines() else panic("the error shows a pattern")
  excerpt[marks.size - marks.count("^")..marks.size]
}

test "the limit and the blame match the model's" (drawn: [List<Piece>], pick: u16) with scenarios {
  patterns = generators.patterns_from(drawn)
  size = patterns.sum(pattern => model.expanded(pattern).size)
  limit = 1 + Int(pick) % (size + 1)
  with_tool(() => {
    actual = run_command("-l {limit}", patterns.join("\n"))
    if size <= limit {
      expect actual == CommandResult { stdout: model.output(patterns, []) }
    } else {
      (line, column, kind) = model.blame(patterns, limit) else panic("the size is over the limit")
      expect actual.exit_code == 1 and actual.stdout == ""
      expect actual.stderr.starts_with("hostrange: line {line}, column {column}: this {kind} ")
      expect actual.stderr.contains("The full size is {size.with_commas()} names")

      pattern = patterns[line - 1]
      blamed = if kind == "bracket" { model.bracket_at(pattern, column - 1) } else { pattern }
      shown = if blamed.size <= 43 {
        blamed
      } else {
        "{blamed.first_bytes(20)}...{blamed.last_bytes(20)}"
      }

      expect underlined_in(actual.stderr) == shown
    }
  })
}

// A word that's refused at a limit of 9, and how far into it the error points.
table Fault   | word: Str     | offset: Int {
  too_large   | "h[1-2][1-9]" | 6
  backward    | "h[2-1]"      | 2
  unclosed    | "!h[1-2]h["   | 8
  stray_comma | "h,"          | 1
}

test "an error's line and column lead to its place in the input" (
  earlier: [(Gap, Bool)],
  fault: Fault,
) with scenarios {
  // The exclusion and the comments have text that's also in the faulty word.
  var before = ""
  for (gap, has_word) in earlier {
    before.add("{if has_word { "!h[1-2][1-9]" } else { "" }}{gap.text()}")
  }

  line = before.count("\n") + 1
  line_start = (before.find_last('\n') else -1) + 1
  column = before.size - line_start + fault.offset + 1
  text = before + fault.word
  with_tool(() => {
    expect run_command("-l 9", text).stderr.starts_with("hostrange: line {line}, column {column}: ")
    expect run_command("-l 9 '{text}'").stderr.starts_with("hostrange: column {column}: ")
    expect run_command("-l 9 -", text).stderr
      .starts_with("hostrange: line {line}, column {column}: ")
    if fault is not :too_large {
      expect run_command("h -x -", text).stderr
        .starts_with("hostrange: line {line}, column {column}: ")
      expect run_command("h -x '{text}'").stderr.starts_with("hostrange: column {column}: ")
    }
  })
}

test "the column of a pattern that has no room is where that pattern starts" with scenarios {
  with_tool(() => {
    expect run_command("-l 2", input: "web1 web  web").stderr
      .starts_with("hostrange: line 1, column 11: this pattern")
  })
}

test "damaged input gets names or an error, and never both" (damage: [(u8, u8?)]) with scenarios {
  var input = copy "a[01-12/2,b[c,],7].d-e !a[03-09].d-e # f\ng".bytes
  for (position, new_byte) in damage.first_items(4) {
    at = Int(position) % input.size
    if new_byte is some(byte) { input[at] = byte } else { _ = input.remove(at) }
  }

  with_tool(() => {
    actual = run_command("-l 100", input)
    expect actual.exit_code <= 2
    expect if actual.exit_code == 0 { actual.stderr == "" } else { actual.stdout == "" }
  })
}

test "--fold prints patterns for the names" with scenarios {
  with_tool(() => {
    expect run_command("-f 'rack[1-4]-node[01-40]' '!rack[2,4]-node07'")
      == prints("rack[1,3]-node[01-40] rack[2,4]-node[01-06,08-40]")
    expect run_command(
      "--fold 'rack[10,1-4]-node[01-40]' '!rack[2,4]-node07' '!rack3-node[02-40]' '!rack10-node40'"
    ) == prints("rack1-node[01-40] rack[2,4]-node[01-06,08-40] rack3-node01 rack10-node[01-39]")
    expect run_command("-f 'n[08-11]' 'n[9,8]' n007 n0 'n[099-100]' 'r[1-2]s[1-2]' 'r3s[01-02]'")
      == prints("n[0,8-11,08-09,007,099-100] r[1-2]s[1-2] r3s[01-02]")
    expect run_command(
      "-f 'n[99999999999999999998-100000000000000000003]' '!n100000000000000000002'"
    ) == prints("n[99999999999999999998-100000000000000000001,100000000000000000003]")
  })
}

test "--fold takes the names that are left after standard input, repeats and exclusions"
    with scenarios {
  with_tool(() => {
    list = "web3\ndb\nweb1 WEB4 # web9\nweb2\nWeb1\nweb5.east\nweb7\nweb4\nweb9\nweb11\n"
    expect run_command("-f", input: list) == prints("web[1-3,7,9,11] db WEB4 web5.east")
    expect run_command("-f '10.[10,9,2].[0-1].[1-3]' -x -", input: "10.9.1.3\n")
      == prints("10.[2,10].[0-1].[1-3] 10.9.0.[1-3] 10.9.1.[1-2]")
    expect run_command("-f a1 b1 a2 '!a1'") == prints("b1 a2")
    expect run_command(each("-f", "-f a1 '!A1'")) == prints("")
  })
}

test "--fold changes nothing about a refusal" with scenarios {
  (arguments, exit_code) =
    each(("-l 10 'n[1-11]' '!n1'", u8(1)), ("n1 'n[2-1]'", 2), ("n1 -", 2), ("- -", 2))
  with_tool(() => {
    refused = run_command("-f {arguments}", input: "n2\nn[3")
    expect refused.exit_code == exit_code and refused.stdout == ""
    expect refused == run_command(arguments, input: "n2\nn[3")
    if exit_code == 1 { expect refused.stderr.contains("n[1-11]") }
  })
}

test "there are steps only with --steps, which needs --fold" with scenarios {
  with_tool(() => {
    expect run_command("-f 'n[1-9/2]'") == prints("n[1,3,5,7,9]")
    expect run_command(
      "--fold --steps 'web[01-20/2].[east,west]' '!web07.west' 'n[5,07,09,11,20,21,30,40]'"
    ) == prints("web[01-19/2].east web[01-05/2,09-19/2].west n[5,07-11/2,20-21,30,40]")

    refused = run_command(each("--steps 'n[1-9/2]'", "--steps", "--steps -l 1 a b", "--steps 'n['"))
    expect refused.exit_code == 2 and refused.stdout == "" and refused.stderr.contains("--fold")

    help = run_command("--help").stdout
    expect help.contains("-f, --fold") and help.contains("--steps")
  })
}

test "folded lines match the model's, and give back the same names" (
  wanted: [List<Piece>],
  unwanted: [List<Piece>],
  blocks: [Block],
  variety: u8,
  has_steps: Bool,
) with scenarios {
  // A dot keeps each number short enough for the model.
  patterns = generators.patterns_from(wanted).map(pattern => pattern.replace("[", ".["))
    + generators.names_from(blocks, variety)
  exclusions = generators.patterns_from(unwanted).map(pattern => pattern.replace("[", ".["))
  input = generators.input_with(patterns, exclusions)
  names = model.output(patterns, exclusions).lines().map(name => "{name}")
  with_tool(() => {
    folded = run_command(if has_steps { "-f --steps" } else { "-f" }, input)
    expect folded == prints(folding_model.folded(names, has_steps).join(" "))
    expect run_command("", input: folded.stdout).stdout.lines().sorted().join(" ")
      == names.sorted().join(" ")
  })
}

test "--short prints names without their domains, and addresses whole" with scenarios {
  with_tool(() => {
    expect run_command("--short 'node[007-010].dc1.example.com' '!NODE008.dc1.example.com'")
      == prints("node007 node009 node010")
    expect run_command("-s '[Web2.east,db,gw[1.a,2].b]' mail.") == prints("Web2 db gw1 gw2 mail")
    expect run_command("-s '10.0.0.[7-8]' .hidden.example 3.pool.example 10-1.2")
      == prints("10.0.0.7 10.0.0.8 .hidden.example 3 10-1")
    expect run_command("-s z1.east - -x b2.west", input: "b[1-3].west # c1.west\na1.east\n")
      == prints("z1 b1 b3 a1")
    expect run_command("--help").stdout.contains("-s, --short")
  })
}

test "a short name comes out once, for the first of its names that isn't excluded" with scenarios {
  with_tool(() => {
    expect run_command("-s N2.north 'n[1-2].[east,west]' n1 n01.east") == prints("N2 n1 n01")
    expect run_command("-s n1.east n2.east N1.west '!n1.east'") == prints("n2 N1")
    expect run_command("-s n1 n2.east '!n[1-2].west'") == prints("n1 n2")
  })
}

test "a short name that's excluded isn't printed" with scenarios {
  exclusion = each("'!n2'", "-x N2", "-", "-x -", "'!n[2-{"8".repeat(40)}/2]'")
  with_tool(() => {
    expect run_command("-s 'n[1-3].east' n2 {exclusion}", input: "!n2") == prints("n1 n3")
    expect run_command("-sf 'n[1-3].east' {exclusion}", input: "!n2") == prints("n[1,3]")
    expect run_command("n2.east {exclusion}", input: "!n2") == prints("n2.east")
  })
}

test "with --fold, it's the short names that are folded" with scenarios {
  with_tool(() => {
    expect run_command("-s -f 'n[1-2].east' 'n[3-4].west'") == prints("n[1-4]")
    expect run_command("-s -f 'n[1-3].east' 'n[2-4].west' N1") == prints("n[1-4]")
    expect run_command("-s -f 'n[1-2].dc1' '10.0.0.[1-3]' 'n[3-5].west' -x -", input: "n5.west\n")
      == prints("n[1-4] 10.0.0.[1-3]")
    expect run_command("--fold --steps --short 'web[01-05/2].east' 'web[07,09].west'")
      == prints("web[01-09/2]")
  })
}

test "--short changes nothing about a refusal" with scenarios {
  (pattern, exit_code) =
    each(("n[1-11].example.com", u8(1)), ("n.dc[1-11]", 1), ("web1.dc[3-1]", 2))
  with_tool(() => {
    refused = run_command("-s -l 10 '{pattern}'")
    expect refused.exit_code == exit_code and refused.stdout == ""
    expect refused.stderr.contains(pattern)
    expect refused == run_command("-l 10 '{pattern}'")
  })
}

test "short names match the model's, folded or not" (
  wanted: [Dotted],
  unwanted: [Dotted],
  has_steps: Bool,
) with scenarios {
  patterns = generators.dotted_from(wanted)
  exclusions = generators.dotted_from(unwanted)
  input = generators.input_with(patterns, exclusions)
  names = model.output(patterns, exclusions, is_short: true).lines().map(name => "{name}")
  with_tool(() => {
    expect run_command("-s", input) == prints(names.join(" "))
    expect run_command(if has_steps { "-sf --steps" } else { "-sf" }, input)
      == prints(folding_model.folded(names, has_steps).join(" "))
  })
}
