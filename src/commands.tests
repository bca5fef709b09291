// Runs the real main on a simulated machine, for the tests of whole commands.
import server/scenarios { CommandResult, run_command }
import ./main

// Plays the scene on a machine that has this script in the file `talk`.
pub fn with_talk(source: Str, scene: fn()) {
  scenarios.run(main.main, autostart: false, files: [("talk", "{source}")], scene)
}

// What a command prints about the steps on these lines of the script, which change nothing.
pub fn warnings_for(script_name: Str, lines: [Int]) -> Text {
  warning = "warning: this step changes nothing on the screen, so it has no cue"
  lines.map(line => "{script_name}:{line}: {warning}\n").join("")
}

// The command has to print just this, whether the script is in a file or on standard input.
pub fn expect_printed(command: Str, source: Str, expected: Str, warned_lines: [Int] = []) {
  with_talk(source, () => {
    expect run_command("{command} talk")
      == CommandResult { stdout: expected, stderr: warnings_for("talk", warned_lines) }
    expect run_command("{command} -", input: source)
      == CommandResult { stdout: expected, stderr: warnings_for("-", warned_lines) }
  })
}

// Every command has to refuse the script at this line, print nothing, and give the same message,
// which has each of the `hints` in it.
pub fn expect_refused(source: Str, line: Int, hints: [Str]) {
  with_talk(source, () => {
    ran = run_command("read talk")
    expect ran.exit_code == 1 and ran.stdout == "" and ran.stderr.starts_with("talk:{line}: ")
    expect run_command("deck talk") == ran and run_command("present talk") == ran
    for hint in hints { expect ran.stderr.contains(hint) }
  })
}
