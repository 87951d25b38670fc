// Helpers for the tests that run the real main on a simulated machine.
import server/scenarios { CommandResult, run_command, write_file }
import ./main

pub const example_requirements: Str = embed "../example/requirements.json"
pub const example_log: Str = embed "../example/log.csv"
pub const header = "id,hours,areas,signed,prior\n"

// The machine starts with the example in the files "rules" and "log".
pub fn with_tool(scene: fn()) {
  files = [("rules", example_requirements), ("log", example_log)]
  scenarios.run(main.main, autostart: false, files: files.map(x => (x.0, x.1.bytes)), scene)
}

pub fn refusal(exit_code: u8, message: Str) -> CommandResult {
  CommandResult { exit_code, stderr: "audit: {message}\n" }
}

pub fn expect_output(command: Str, requirements: Str, entries: [Str], expected: Str) {
  with_tool(() => {
    write_file("rules", requirements)
    write_file("log", header + entries.join("\n"))
    expect run_command(command) == CommandResult { stdout: expected }
  })
}

// The report and the plan both have to refuse the log.
pub fn expect_refusal(log: Str, message: Str) {
  with_tool(() => {
    write_file("rules", `[{"name": "Wiring", "hours": 16}]`)
    write_file("log", log)
    expect run_command("rules log") == refusal(1, "log: {message}")
    expect run_command("--plan rules log") == refusal(1, "log: {message}")
  })
}
