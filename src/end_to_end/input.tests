// Where patterns come from: the arguments and standard input, less their comments.
import server/scenarios { run_command, start_command }
import ../generators { Piece }
import ../main { prints, with_tool }

test "patterns come from the arguments, or else from standard input" with scenarios {
  with_tool(() => {
    expect run_command("'web[01-03/2].[east,west]' 'db lb'", input: "unread")
      == prints("web01.east web01.west web03.east web03.west db lb")
    expect run_command("", input: "# all\r\na[1-2]\tb # not c\r\n\nd") == prints("a1 a2 b d")
    expect run_command("") == prints("")
    expect run_command("''", input: "unread") == prints("")
  })
}

test "standard input is read if the arguments are all exclusions" with scenarios {
  with_tool(() => {
    expect run_command("'!n2'", input: "n[1-3]") == prints("n1 n3")
    expect run_command("'!n2 m'", input: "n[1-3]") == prints("m")
    expect run_command("'!n2' ''", input: "n[1-3]") == prints("")
    expect run_command(each("' !n2'", "'# down\n!n2'", "'\n!n2\n'"), input: "n[1-3]")
      == prints("n1 n3")
    expect run_command("'!n2' '# none today'", input: "n[1-3]") == prints("")
    expect run_command("'!b' '# none today'", input: "a\n") == prints("")
  })
}

test "a dash stands for standard input, in its place among the arguments" with scenarios {
  with_tool(() => {
    expect run_command("'web[1-3]' -", input: "!web2\n") == prints("web1 web3")
    expect run_command("'a[1-2]' - 'c[1-2]'", input: "b1 !a2 # b2\nA1 C2 !c1\n")
      == prints("a1 b1 C2")
    expect run_command("'!n2' -", input: "n[1-3]") == prints("n1 n3")
    expect run_command("a - b") == prints("a b")
  })
}

test "-x - takes every word of standard input as an exclusion" with scenarios {
  option = each("-x -", "--exclude -")
  with_tool(() => {
    expect run_command("'web[1-3]' {option}", input: "web2\n") == prints("web1 web3")
    expect run_command("'web[1-4]' {option}", input: "web2 # web3\n!WEB4\n") == prints("web1 web3")
    expect run_command("{option} a") == prints("a")
    expect run_command("{option} ''", input: "a") == prints("")
  })
}

test "standard input serves one purpose in a run" with scenarios {
  arguments = each("- -", "a - b -", "- -x -", "a -x - --exclude -", "-x -", "-x - '!a'")
  with_tool(() => {
    refused = run_command(arguments, input: "web[1-3]\n")
    expect refused.exit_code == 2 and refused.stdout == ""
    expect refused.stderr.contains("standard input")
  })
}

test "a dash doesn't wait for a terminal" with scenarios {
  with_tool(() => {
    process = start_command(each("a -", "a -x -"), has_piped_output: true, has_terminal: true)
    expect process.wait_for_exit(1m) == 2
    expect process.stdout() == ""
  })
}

test "a comment ends at a carriage return" with scenarios {
  with_tool(() => {
    expect run_command("", input: "web[1-3] # all\r!web2\r") == prints("web1 web3")
    expect run_command("'web[1-3]' -x '# down\rweb2\r'") == prints("web1 web3")
  })
}

test "standard input may have a byte order mark, tabs and mixed line ends" with scenarios {
  with_tool(() => {
    expect run_command("'!web4'", input: "\u{feff}web[1-4] # all\r!web2\r\nweb1.\toss[0a-0f]\n")
      == prints("web1 web3 web1. oss0a-0f")
  })
}

test "any run of arguments can be piped in at a dash instead" (
  drawn: [(List<Piece>, Bool)],
  cuts: (u8, u8),
  pick: u8,
) with scenarios {
  words = drawn.first_items(5).map(((pieces, is_exclusion)) => {
    "{if is_exclusion { "!" } else { "" }}{generators.patterns_from([pieces])[0]}"
  })

  from = Int(cuts.0) % (words.size + 1)
  to = from + Int(cuts.1) % (words.size - from + 1)
  quoted = words.map(word => "'{word}'")
  limit = "-l {Int(pick) + 1}"
  with_tool(() => {
    plain = run_command("{limit} {quoted.join(" ")}")
    piped = run_command(
      "{limit} {quoted[..from].join(" ")} - {quoted[to..].join(" ")}",
      input: words[from..to].join("\n"),
    )

    // An error differs only in its line number.
    expect piped.exit_code == plain.exit_code and piped.stdout == plain.stdout
    expect piped.stderr.cut_text("column").1 == plain.stderr.cut_text("column").1
  })
}
