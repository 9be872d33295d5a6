// Helpers for the tests in end_to_end/, which run the real main on a simulated machine.
import server/scenarios { CommandResult }

pub fn with_tool(scene: fn()) { scenarios.run(main, autostart: false, scene) }

pub fn prints(names: Str) -> CommandResult {
  CommandResult { stdout: names.words().map(name => "{name}\n").join("") }
}

pub fn refuses(exit_code: u8, lines: [Str]) -> CommandResult {
  CommandResult { exit_code, stderr: "hostrange: {lines.join("\n")}\n" }
}

// Returns the part of an error's pattern that has ^ under it.
pub fn underlined_in(error: Str) -> Text {
  [_, excerpt, marks, ..] = error.lines() else panic("the error shows a pattern")
  excerpt[marks.size - marks.count("^")..marks.size]
}
