// What an exclusion removes, and the ways to give one.
import server/scenarios { CommandResult, run_command }
import ../generators { Gap, Piece }
import ../main { prints, with_tool }
import ../model

// The ways to give an exclusion.
type Route = bang_argument | short_option | long_option | option_with_bang | among_patterns

// What standard input is for.
type Piped = nothing | patterns | patterns_at_dash | exclusions_at_dash

data Written { pieces: List<Piece>, gap: Gap, route: Route }

test "an exclusion applies to every pattern, before it or after it" with scenarios {
  with_tool(() => {
    expect run_command("'!n2' 'n[1-9]' '!n[4-8/2]' n2 n4") == prints("n1 n3 n5 n7 n9")
    expect run_command("-x 'n1 n[3-4]' --exclude '!n6'", input: "n[1-7] !n7") == prints("n2 n5")
    expect run_command("-x 'n1 # was n2\nn3' 'n[1-4]'") == prints("n2 n4")
    expect run_command("a '!a' '!absent'") == prints("")
  })
}

test "! covers one word, and -x every word of one argument" with scenarios {
  with_tool(() => {
    expect run_command("'web[1-3]' -x 'web1 web2 db9'") == prints("web3")
    expect run_command("'web[1-3]' '!web1 web2 db9'") == prints("web2 web3 db9")
    expect run_command("'web[1-3]' -x web1 web2 db9") == prints("web2 web3 db9")
    expect run_command("'web[1-4]' '!web1 web2 db9' -x 'web3 web4 db8'") == prints("web2 db9")

    help = run_command("--help").stdout
    expect help.contains("! covers one word")
    expect help.contains("-x covers every word of the one argument after it")
  })
}

test "an exclusion ignores case, and doesn't ignore padding" with scenarios {
  with_tool(() => {
    expect run_command("'[web,DB][1-3]' '!WEB1' '!db1' '![Web,db]2'") == prints("web3 DB3")
    expect run_command("'web[7,07,007]' '!web7' '!web[01-99]'") == prints("web007")
  })
}

test "a wide exclusion has its own padding and steps, and may end among digits" with scenarios {
  with_tool(() => {
    expect run_command("'rack[7,07,007]-node[1-2]' '!RACK[1-99999]-node1' '!rack[001-99999]-NODE2'")
      == prints("rack7-node2 rack07-node1 rack07-node2 rack007-node1")
    expect run_command(
      "'r[1-12]-n1' '!r[1-99999999/3]-n1 !r[2-99999999/4]-n[1-99999] !r[1-99999999]-n[10-99999]'"
    ) == prints("r3-n1 r5-n1 r8-n1 r9-n1 r11-n1 r12-n1")
    expect run_command("'n[5,15,20,105,205,300,301,3001]' '!n[1-99999999]5' '!n3[01-99999999]'")
      == prints("n5 n20 n300 n3001")
    expect run_command(
      "-s 'n[1-3].[east,west]' '!n[1-99999999/2].east' '!n[2-99999999/2]' '!n[3-99999999].west'"
    ) == prints("n1")
  })
}

test "a pattern excludes all of its own names" (pieces: List<Piece>) with scenarios {
  pattern = generators.patterns_from([pieces])[0]
  with_tool(() => { expect run_command("'{pattern}' '!{pattern}'") == prints("") })
}

test "an exclusion counts however it's given, and a comment never does" (
  wanted: [Written],
  unwanted: [Written],
  piped: Piped,
) with scenarios {
  // The last pattern has every name of the exclusions, so that losing any of them would show.
  exclusions = generators.patterns_from(unwanted.map(written => written.pieces))
  patterns = generators.patterns_from(wanted.map(written => written.pieces))
    + ["[kept,{(exclusions + ["h"]).join(",")}]"]

  var arguments = "", listed = "", input = ""
  for at, exclusion in exclusions {
    gap = unwanted[at].gap.text()
    match unwanted[at].route {
      :short_option if piped is :exclusions_at_dash => input.add("{exclusion}{gap}")
      :option_with_bang if piped is :exclusions_at_dash => input.add("{gap}!{exclusion}{gap}")
      :bang_argument => arguments.add(" '{gap}!{exclusion}'")
      :short_option => arguments.add(" -x '{exclusion}{gap}'")
      :long_option => arguments.add(" --exclude '{gap}{exclusion}{gap}{exclusion}'")
      :option_with_bang => arguments.add(" -x '!{exclusion}'")
      :among_patterns => listed.add("!{exclusion}{gap}")
    }
  }

  for at, pattern in patterns { listed.add("{pattern}{wanted.get(at)?.gap.text() else " "}") }
  if piped is :patterns | :patterns_at_dash { input = listed } else { arguments.add(" '{listed}'") }
  if piped is :patterns_at_dash { arguments.add(" -") }
  if piped is :exclusions_at_dash { arguments.add(" -x -") }

  with_tool(() => {
    expect run_command(arguments, input)
      == CommandResult { stdout: model.output(patterns, exclusions) }
  })
}
