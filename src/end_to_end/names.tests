// Which names are printed, and in what order.
import server/scenarios { CommandResult, run_command, start_command }
import ../generators { Piece }
import ../main { prints, with_tool }
import ../model

test "nested choices, steps and exclusions work together" with scenarios {
  with_tool(() => {
    expect run_command(
      "'[web[01-05/2],db[,-old]].[east,west]' '!WEB03.east' DB.west web1.east",
      input: "unread\n",
    )
      == prints(
        "web01.east web01.west web03.west web05.east web05.west "
          + "db.east db.west db-old.east db-old.west web1.east"
      )
  })
}

test "a name comes out once, where it first comes up" with scenarios {
  with_tool(() => {
    expect run_command("'n[3-4,1-5]' n2 n6") == prints("n3 n4 n1 n2 n5 n6")
    expect run_command("'[1,11][1,11]'") == prints("11 111 1111")
    expect run_command("Web1 'web[1-2]'") == prints("Web1 web2")
    expect run_command("'web[7,07,007-007]'") == prints("web7 web07 web007")
  })
}

test "a final dot makes another name" with scenarios {
  with_tool(() => {
    expect run_command("web1 web1.") == prints("web1 web1.")
    expect run_command("web1. web2 '!web1' '!web2.'") == prints("web1. web2")
  })
}

test "other names with a dash in them stay names" with scenarios {
  with_tool(() => {
    expect run_command("'[rack01-03,sw1-fw2,sw1[-]sw2]' web2-web4 'db[,-old]'")
      == prints("rack01-03 sw1-fw2 sw1-sw2 web2-web4 db db-old")
  })
}

test "a reader that goes away ends the tool with 141" with scenarios {
  with_tool(() => {
    process = start_command("a")
    process.close_output()
    expect process.wait_for_exit(1m) == 141
  })
}

test "the output matches the model's" (wanted: [List<Piece>], unwanted: [List<Piece>])
    with scenarios {
  patterns = generators.patterns_from(wanted)
  exclusions = generators.patterns_from(unwanted)
  input = generators.input_with(patterns, exclusions)
  with_tool(() => {
    expect run_command("", input) == CommandResult { stdout: model.output(patterns, exclusions) }
  })
}
