// What counts toward the limit, and the error for a run that's over it.
import big { Nat }
import server/scenarios { CommandResult, run_command }
import ../generators { Piece }
import ../main { prints, refuses, underlined_in, with_tool }
import ../model

test "a pattern that's over the limit prints no names, and shows its bracket" with scenarios {
  with_tool(() => {
    expect run_command("-l 4 'a[1-2][x,y]'") == prints("a1x a1y a2x a2y")
    expect run_command("-l 3 'a[1-2][x,y]'") == refuses(1, [
      "column 7: this bracket pushes the size over the limit of 3",
      "  a[1-2][x,y]",
      "        ^^^^^",
      "The full size is 4 names, before exclusions. --limit sets the limit.",
    ])
    expect run_command("--limit 2", input: "a[1-2]\nspare\n") == refuses(1, [
      "line 2, column 1: this pattern pushes the size over the limit of 2",
      "  spare",
      "  ^^^^^",
      "The full size is 3 names, before exclusions. --limit sets the limit.",
    ])
  })
}

test "the error names the innermost open bracket, or a pattern that has no room" with scenarios {
  (arguments, input, shown) = each(
    ("-l 9 '[x,y][a[1-5],b[1-5],c]'", "", "column 8: this bracket"),
    ("--limit 2", "a[1-2]\n# none\n  spare\n", "line 3, column 3: this pattern"),
  )

  with_tool(() => {
    refused = run_command(arguments, input)
    expect refused.exit_code == 1 and refused.stdout == "" and refused.stderr.contains(shown)
  })
}

test "exclusions neither add to the size nor take from it" with scenarios {
  with_tool(() => {
    expect run_command("-l 3 'n[1-3]' '!n[2-{"9".repeat(40)}]'") == prints("n1")
    expect run_command("-l 3 'n[1-4]' '!n[2-4]'").exit_code == 1
  })
}

test "patterns from a dash count toward the limit in its place" with scenarios {
  with_tool(() => {
    expect run_command("-l 5 - 'node[1-3]'", input: "a[1-3]\n") == refuses(1, [
      "column 5: this bracket pushes the size over the limit of 5",
      "  node[1-3]",
      "      ^^^^^",
      "The full size is 6 names, before exclusions. --limit sets the limit.",
    ])
    expect run_command("-l 5 'node[1-3]' -", input: "\na[1-3]\n").stderr
      .starts_with("hostrange: line 2, column 2: this bracket")
  })
}

test "the column is counted along the line, and not along the pattern" with scenarios {
  with_tool(() => {
    expect run_command("-l 9", input: "a[1-2] b[1-20]\n") == refuses(1, [
      "line 1, column 9: this bracket pushes the size over the limit of 9",
      "  b[1-20]",
      "   ^^^^^^",
      "The full size is 22 names, before exclusions. --limit sets the limit.",
    ])
  })
}

test "the column of a pattern that has no room is where that pattern starts" with scenarios {
  with_tool(() => {
    expect run_command("-l 2", input: "web1 web  web").stderr
      .starts_with("hostrange: line 1, column 11: this pattern")
  })
}

test "a long pattern and an astronomical size are shortened" with scenarios {
  with_tool(() => {
    expect run_command("'{"x".repeat(50)}[1-{"9".repeat(100)}]{"y".repeat(50)}'") == refuses(1, [
      "column 51: this bracket pushes the size over the limit of 1,000,000",
      "  ...{"x".repeat(30)}[1-{"9".repeat(17)}...{"9".repeat(19)}]{"y".repeat(30)}...",
      "  {" ".repeat(33)}{"^".repeat(43)}",
      "The full size is at least 9.99 x 10^99 names, before exclusions. --limit sets the limit.",
    ])
  })
}

test "an astronomical size is rounded down" with scenarios {
  with_tool(() => {
    refused = run_command("'n[1-2]x[1-{"9".repeat(40)}]'")
    expect refused.exit_code == 1 and refused.stdout == ""
    expect refused.stderr.contains("at least 1.99 x 10^40")
  })
}

test "a size is shown exactly up to 30 digits, and is never overstated" (drawn: [[(u8, u8)]])
    with scenarios {
  // A range's end is a digit and up to 1,016 zeros, so sizes run to thousands of digits.
  var input = "a b", size = Nat.from_u64(2)
  for brackets in drawn.first_items(3) {
    var product = Nat.from_u64(1)
    input.add(" h")
    for (digit, zeros) in brackets.first_items(4) {
      end = Nat.from_u64(10).pow(Int(zeros).pow(2) / 64).mul(Nat.from_u64(1 + digit % 9))
      input.add("[1-{end},x]")
      product = product.mul(end.add(Nat.from_u64(1)))
    }

    size = size.add(product)
  }

  with_tool(() => {
    (_, some(rest)) =
      run_command("-l 1", input).stderr.cut_text("The full size is ") else panic("it's too large")
    shown = rest.cut_text(" names").0
    if size.decimal().size <= 30 {
      expect shown == size.decimal().with_commas()
    } else {
      ["at", "least", leading, "x", power] = shown.words().list() else panic("it's a lower bound")
      exponent = power.trim_prefix("10^").to_int() else panic("it's a power of 10")
      bound = Nat.parse_decimal(leading.replace(".", "")) else panic("it has three digits")
      expect exponent >= 30 and bound.mul(Nat.from_u64(10).pow(exponent - 2)).compare(size) <= 0
    }
  })
}

test "the limit and the blame match the model's" (drawn: [List<Piece>], pick: u16) with scenarios {
  patterns = generators.patterns_from(drawn)
  size = patterns.sum(pattern => model.expanded(pattern).size)
  limit = 1 + Int(pick) % (size + 1)
  with_tool(() => {
    actual = run_command("-l {limit}", patterns.join("\n"))
    if size <= limit {
      expect actual == CommandResult { stdout: model.output(patterns, []) }
    } else {
      (line, column, kind) = model.blame(patterns, limit) else panic("the size is over the limit")
      expect actual.exit_code == 1 and actual.stdout == ""
      expect actual.stderr.starts_with("hostrange: line {line}, column {column}: this {kind} ")
      expect actual.stderr.contains("The full size is {size.with_commas()} names")

      pattern = patterns[line - 1]
      blamed = if kind == "bracket" { model.bracket_at(pattern, column - 1) } else { pattern }
      shown = if blamed.size <= 43 {
        blamed
      } else {
        "{blamed.first_bytes(20)}...{blamed.last_bytes(20)}"
      }

      expect underlined_in(actual.stderr) == shown
    }
  })
}
