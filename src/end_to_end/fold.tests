// --fold and --steps.
import server/scenarios { run_command }
import ../folding_model
import ../generators { Block, Piece }
import ../main { prints, with_tool }
import ../model

test "--fold prints patterns for the names" with scenarios {
  with_tool(() => {
    expect run_command("-f 'rack[1-4]-node[01-40]' '!rack[2,4]-node07'")
      == prints("rack[1,3]-node[01-40] rack[2,4]-node[01-06,08-40]")
    expect run_command(
      "--fold 'rack[10,1-4]-node[01-40]' '!rack[2,4]-node07' '!rack3-node[02-40]' '!rack10-node40'"
    ) == prints("rack1-node[01-40] rack[2,4]-node[01-06,08-40] rack3-node01 rack10-node[01-39]")
    expect run_command("-f 'n[08-11]' 'n[9,8]' n007 n0 'n[099-100]' 'r[1-2]s[1-2]' 'r3s[01-02]'")
      == prints("n[0,8-11,08-09,007,099-100] r[1-2]s[1-2] r3s[01-02]")
    expect run_command(
      "-f 'n[99999999999999999998-100000000000000000003]' '!n100000000000000000002'"
    ) == prints("n[99999999999999999998-100000000000000000001,100000000000000000003]")
  })
}

test "--fold takes the names that are left after standard input, repeats and exclusions"
    with scenarios {
  with_tool(() => {
    list = "web3\ndb\nweb1 WEB4 # web9\nweb2\nWeb1\nweb5.east\nweb7\nweb4\nweb9\nweb11\n"
    expect run_command("-f", input: list) == prints("web[1-3,7,9,11] db WEB4 web5.east")
    expect run_command("-f '10.[10,9,2].[0-1].[1-3]' -x -", input: "10.9.1.3\n")
      == prints("10.[2,10].[0-1].[1-3] 10.9.0.[1-3] 10.9.1.[1-2]")
    expect run_command("-f a1 b1 a2 '!a1'") == prints("b1 a2")
    expect run_command(each("-f", "-f a1 '!A1'")) == prints("")
  })
}

test "there are steps only with --steps, which needs --fold" with scenarios {
  with_tool(() => {
    expect run_command("-f 'n[1-9/2]'") == prints("n[1,3,5,7,9]")
    expect run_command(
      "--fold --steps 'web[01-20/2].[east,west]' '!web07.west' 'n[5,07,09,11,20,21,30,40]'"
    ) == prints("web[01-19/2].east web[01-05/2,09-19/2].west n[5,07-11/2,20-21,30,40]")

    refused = run_command(each("--steps 'n[1-9/2]'", "--steps", "--steps -l 1 a b", "--steps 'n['"))
    expect refused.exit_code == 2 and refused.stdout == "" and refused.stderr.contains("--fold")

    help = run_command("--help").stdout
    expect help.contains("-f, --fold") and help.contains("--steps")
  })
}

test "folded lines match the model's, and give back the same names" (
  wanted: [List<Piece>],
  unwanted: [List<Piece>],
  blocks: [Block],
  variety: u8,
  has_steps: Bool,
) with scenarios {
  // A dot keeps each number short enough for the model.
  patterns = generators.patterns_from(wanted).map(pattern => pattern.replace("[", ".["))
    + generators.names_from(blocks, variety)
  exclusions = generators.patterns_from(unwanted).map(pattern => pattern.replace("[", ".["))
  input = generators.input_with(patterns, exclusions)
  names = model.output(patterns, exclusions).lines().map(name => "{name}")
  with_tool(() => {
    folded = run_command(if has_steps { "-f --steps" } else { "-f" }, input)
    expect folded == prints(folding_model.folded(names, has_steps).join(" "))
    expect run_command("", input: folded.stdout).stdout.lines().sorted().join(" ")
      == names.sorted().join(" ")
  })
}
