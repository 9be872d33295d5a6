// --short, by itself and with --fold.
import server/scenarios { run_command }
import ../folding_model
import ../generators { Dotted }
import ../main { prints, with_tool }
import ../model

test "--short prints names without their domains, and addresses whole" with scenarios {
  with_tool(() => {
    expect run_command("--short 'node[007-010].dc1.example.com' '!NODE008.dc1.example.com'")
      == prints("node007 node009 node010")
    expect run_command("-s '[Web2.east,db,gw[1.a,2].b]' mail.") == prints("Web2 db gw1 gw2 mail")
    expect run_command("-s '10.0.0.[7-8]' .hidden.example 3.pool.example 10-1.2")
      == prints("10.0.0.7 10.0.0.8 .hidden.example 3 10-1")
    expect run_command("-s z1.east - -x b2.west", input: "b[1-3].west # c1.west\na1.east\n")
      == prints("z1 b1 b3 a1")
    expect run_command("--help").stdout.contains("-s, --short")
  })
}

test "a short name comes out once, for the first of its names that isn't excluded" with scenarios {
  with_tool(() => {
    expect run_command("-s N2.north 'n[1-2].[east,west]' n1 n01.east") == prints("N2 n1 n01")
    expect run_command("-s n1.east n2.east N1.west '!n1.east'") == prints("n2 N1")
    expect run_command("-s n1 n2.east '!n[1-2].west'") == prints("n1 n2")
    expect run_command(
      "-s N2.north 'n[1-3].[east,west]' '10.0.0.[7-8].example' n01 '!n2.north' '!n1.east' '!n3'"
    ) == prints("n1 n2 10 n01")
  })
}

test "a short name that's excluded isn't printed" with scenarios {
  exclusion = each("'!n2'", "-x N2", "-", "-x -", "'!n[2-{"8".repeat(40)}/2]'")
  with_tool(() => {
    expect run_command("-s 'n[1-3].east' n2 {exclusion}", input: "!n2") == prints("n1 n3")
    expect run_command("-sf 'n[1-3].east' {exclusion}", input: "!n2") == prints("n[1,3]")
    expect run_command("n2.east {exclusion}", input: "!n2") == prints("n2.east")
  })
}

test "with --fold, it's the short names that are folded" with scenarios {
  with_tool(() => {
    expect run_command("-s -f 'n[1-2].east' 'n[3-4].west'") == prints("n[1-4]")
    expect run_command("-s -f 'n[1-3].east' 'n[2-4].west' N1") == prints("n[1-4]")
    expect run_command("-s -f 'n[1-2].dc1' '10.0.0.[1-3]' 'n[3-5].west' -x -", input: "n5.west\n")
      == prints("n[1-4] 10.0.0.[1-3]")
    expect run_command("--fold --steps --short 'web[01-05/2].east' 'web[07,09].west'")
      == prints("web[01-09/2]")
  })
}

test "short names match the model's, folded or not" (
  wanted: [Dotted],
  unwanted: [Dotted],
  has_steps: Bool,
) with scenarios {
  patterns = generators.dotted_from(wanted)
  exclusions = generators.dotted_from(unwanted)
  input = generators.input_with(patterns, exclusions)
  names = model.output(patterns, exclusions, is_short: true).lines().map(name => "{name}")
  with_tool(() => {
    expect run_command("-s", input) == prints(names.join(" "))
    expect run_command(if has_steps { "-sf --steps" } else { "-sf" }, input)
      == prints(folding_model.folded(names, has_steps).join(" "))
  })
}
