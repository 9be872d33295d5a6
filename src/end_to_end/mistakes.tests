// Mistakes in patterns and options, and what all refusals have in common.
import server/scenarios { run_command }
import ../generators { Gap }
import ../main { refuses, underlined_in, with_tool }

// A word that's refused at a limit of 9, and how far into it the error points.
table Fault   | word: Str     | offset: Int {
  too_large   | "h[1-2][1-9]" | 6
  backward    | "h[2-1]"      | 2
  unclosed    | "!h[1-2]h["   | 8
  stray_comma | "h,"          | 1
}

test "a mistake in a later pattern prints no names" with scenarios {
  with_tool(() => {
    expect run_command("", input: "a\nb c[9-1]\n")
      == refuses(2, ["line 2, column 5: this range ends before it starts", "  c[9-1]", "    ^^^"])
  })
}

test "a mistake in standard input is reported ahead of the size" with scenarios {
  with_tool(() => {
    refused = run_command("-l 1 'n[1-5]' -", input: "# spares\nb c[001-10]\n")
    expect refused.exit_code == 2 and refused.stdout == ""
    expect refused.stderr.contains("line 2, column 5")
  })
}

test "a mistake in an exclusion prints no names" with scenarios {
  with_tool(() => {
    expect run_command("n1 '!n[9-1]'")
      == refuses(2, ["column 4: this range ends before it starts", "  !n[9-1]", "     ^^^"])
    refused =
      run_command(each("n1 -x 'n[1'", "n1 ! n1", "'n[1-3,!2]'", "'n[1-3]!n2'", "n1 -x n1,n2"))
    expect refused.exit_code == 2 and refused.stdout == ""
  })
}

test "a range that's written with whole names is a mistake" with scenarios {
  with_tool(() => {
    expect run_command("'web[1-5]' '![web2-web4]'") == refuses(2, [
      "column 3: a range is two numbers and an optional step, as in 1-9 or 01-20/2",
      "  ![web2-web4]",
      "    ^^^^^^^^^",
    ])

    choice = each("DC1-web2-dc1-web10", "10.0.0.1-10.0.0.9", "dc1-web2-dc1-web4")
    refused = run_command("'[db,{choice}].east'")
    expect refused.exit_code == 2 and refused.stdout == "" and refused.stderr.contains("range")
    expect underlined_in(refused.stderr) == choice
  })
}

test "a name that starts with a dash is a mistake" with scenarios {
  with_tool(() => {
    expect run_command("'web[1-3] -web2'") == refuses(2, [
      "column 10: a name can't start with a dash; an exclusion is written with '!', as in !web2",
      "  -web2",
      "  ^^^^^",
    ])

    (arguments, input) = each(
      ("'web[1-3]' '[a,]-web2'", ""),
      ("'[,a]-b'", ""),
      ("'[,-a]'", ""),
      ("a '!-'", ""),
      ("a -x 'b [c,-d]'", ""),
      ("'a - b'", "c"),
      ("a -x ' -'", "c"),
      ("-- -web2", ""),
      ("", "a\n-\n"),
      ("a -", "-"),
      ("a -x -", "-"),
      ("'[n,-][1-{"9".repeat(40)}]'", ""),
      ("a '![n[1-{"9".repeat(40)}],]-'", ""),
    )

    refused = run_command(arguments, input)
    expect refused.exit_code == 2 and refused.stdout == ""
    expect refused.stderr.contains("start with a dash; an exclusion is written with '!'")
  })
}

test "bytes that aren't text are refused, and don't reach the terminal" with scenarios {
  with_tool(() => {
    refused = run_command("", input: ['a', 0xff, 0x1b, '[', '3', '1', 'm'])
    expect refused.exit_code == 2 and refused.stdout == ""
    expect refused.stderr.starts_with("hostrange: line 1, column 2: a name can only have")
    expect not refused.stderr.has(0x1b)
  })
}

test "a wrong command line exits with 2" with scenarios {
  with_tool(() => {
    refused = run_command(each("-l 0 a", "-l many a", "--what a"))
    expect refused.exit_code == 2 and refused.stdout == ""
    expect run_command("", has_terminal: true).exit_code == 2
    expect run_command("--help").stdout.contains("a range with a step")
  })
}

test "--fold and --short change nothing about a refusal" with scenarios {
  options = each("-f", "-s", "-s -f")
  (arguments, exit_code, shown) = each(
    ("-l 10 'n[1-11]' '!n1'", u8(1), "n[1-11]"),
    ("-l 10 'n[1-11].example.com'", 1, "n[1-11].example.com"),
    ("-l 10 'n.dc[1-11]'", 1, "n.dc[1-11]"),
    ("-l 10 'web1.dc[3-1]'", 2, "web1.dc[3-1]"),
    ("n1 'n[2-1]'", 2, "n[2-1]"),
    ("n1 -", 2, "n[3"),
    ("- -", 2, "standard input"),
  )

  with_tool(() => {
    refused = run_command("{options} {arguments}", input: "n2\nn[3")
    expect refused.exit_code == exit_code and refused.stdout == ""
    expect refused.stderr.contains(shown)
    expect refused == run_command(arguments, input: "n2\nn[3")
  })
}

test "an error's line and column lead to its place in the input" (
  earlier: [(Gap, Bool)],
  fault: Fault,
) with scenarios {
  // The exclusion and the comments have text that's also in the faulty word.
  var before = ""
  for (gap, has_word) in earlier {
    before.add("{if has_word { "!h[1-2][1-9]" } else { "" }}{gap.text()}")
  }

  line = before.count("\n") + 1
  line_start = (before.find_last('\n') else -1) + 1
  column = before.size - line_start + fault.offset + 1
  text = before + fault.word
  with_tool(() => {
    expect run_command("-l 9", text).stderr.starts_with("hostrange: line {line}, column {column}: ")
    expect run_command("-l 9 '{text}'").stderr.starts_with("hostrange: column {column}: ")
    expect run_command("-l 9 -", text).stderr
      .starts_with("hostrange: line {line}, column {column}: ")
    if fault is not :too_large {
      expect run_command("h -x -", text).stderr
        .starts_with("hostrange: line {line}, column {column}: ")
      expect run_command("h -x '{text}'").stderr.starts_with("hostrange: column {column}: ")
    }
  })
}

test "damaged input gets names or an error, and never both" (damage: [(u8, u8?)]) with scenarios {
  var input = copy "a[01-12/2,b[c,],7].d-e !a[03-09].d-e # f\ng".bytes
  for (position, new_byte) in damage.first_items(4) {
    at = Int(position) % input.size
    if new_byte is some(byte) { input[at] = byte } else { _ = input.remove(at) }
  }

  with_tool(() => {
    actual = run_command("-l 100", input)
    expect actual.exit_code <= 2
    expect if actual.exit_code == 0 { actual.stderr == "" } else { actual.stdout == "" }
  })
}
