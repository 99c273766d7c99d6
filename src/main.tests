// Helpers for the tests in command/, which run the real main on a simulated machine.
//
// A test of a whole report shows the lines that it's about, for `has_lines`, and keeps the report
// itself in a file, for `saved_report`.
import server/scenarios { CommandResult }

pub fn with_tool(scene: fn()) { scenarios.run(main, autostart: false, scene) }

pub const small = "--witnesses 3 --dishonest 1 --lagging 0 --loss 0 --readers 1 --entries 2"

pub fn refused(reason: Str) -> CommandResult {
  CommandResult { exit_code: 2, stderr: "witnesses: {reason}\n" }
}

const reports = embed "command/reports/"

// A run that prints exactly what's in command/reports/NAME.txt.
pub fn saved_report(name: Str, exit_code: Int = 0) -> CommandResult {
  (_, contents) = reports.first_where(it => it.0 == "{name}.txt") else panic("no such report")
  CommandResult { exit_code, stdout: contents.utf8() else panic("the report isn't UTF-8") }
}

// The run printed each of these whole lines, in this order, perhaps with others between them.
pub fn has_lines(result: CommandResult, key_lines: Str) -> Bool {
  wanted = key_lines.lines()
  var found = 0
  for line in result.stdout.lines() {
    if wanted.get(found) == line { found += 1 }
  }

  found == wanted.size
}
