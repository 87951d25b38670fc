// These tests run the real main on a simulated machine.
import server/scenarios { CommandResult, run_command, start_command, write_file }

const example_requirements: Str = embed "../example/requirements.json"
const example_log: Str = embed "../example/log.csv"
const example_report: Str = embed "../example/report.txt"
const header = "id,hours,areas,signed,prior\n"

fn with_tool(scene: fn()) {
  files = [("rules", example_requirements), ("log", example_log)]
  scenarios.run(main, autostart: false, files: files.map(x => (x.0, x.1.bytes)), scene)
}

fn refusal(exit_code: u8, message: Str) -> CommandResult {
  CommandResult { exit_code, stderr: "audit: {message}\n" }
}

test "the example" with scenarios {
  with_tool(() => {
    expect run_command("rules log") == CommandResult { stdout: example_report }
  })
}

test "a trainee who qualifies, with an empty entry and hours to spare" with scenarios {
  with_tool(() => {
    write_file("rules", `[{"name": "a", "hours": 8}]`)
    write_file("log", header + "2,10,a,yes,no\n1,0,a,yes,no\n")
    expect run_command("rules log").stdout == """
      Entry  Hours  Counts toward
      1          0  (not used)
      2          8  a
      2          2  (not used)

      Requirement  Required  Counted  Short  Prior cap used
      a                   8        8      0

      Filled 8 of 8 required hours. Every requirement is met.

      """
  })
}

test "a mistake is reported with its file, and nothing is printed" with scenarios {
  with_tool(() => {
    write_file("bad", `[{"name": "a"}]`)
    expect run_command("bad log") == refusal(1, `bad: "[0].hours": is needed`)

    write_file("bad", header + "1,-8,Wiring,yes,no\n")
    expect run_command("rules bad") == refusal(1, "bad: hours: can't be negative, on line 2")

    write_file("bad", header + "1,8,Welding,yes,no\n")
    expect run_command("rules bad")
      == refusal(1, `bad: entry "1" names "Welding", which isn't a requirement`)

    expect run_command("rules x") == refusal(2, `"x": no such file or folder`)
    expect run_command("rules").exit_code == 2
  })
}

test "a name that a log would take for other requirements is refused" with scenarios {
  (name, taken_for) =
    each(("Safety ", `"Safety"`), ("Health; Safety", `"Health" and "Safety"`), (";", "no area"))
  with_tool(() => {
    written = ["Health", "Safety", name].map(it => "\{\"name\": \"{it}\", \"hours\": 5}")
    write_file("rules", "[{written.join(", ")}]")
    write_file("log", header + "1,5,\"{name}\",yes,no\n")
    expect run_command("rules log")
      == refusal(1, "rules: a log would read the name \"{name}\" as {taken_for}, so rename it")
  })
}

test "lost output is reported" with scenarios {
  with_tool(() => {
    process = start_command("rules log")
    process.close_output()
    expect process.wait_for_exit(1m) == 3
  })
}

// Changes one byte of a file, or cuts the file off there.
fn damaged(text: Str, position: u16, new_byte: u8?) -> List<u8> {
  var bytes = copy text.bytes
  at = Int(position) % bytes.size
  if new_byte is some(byte) { bytes[at] = byte } else { bytes.truncate(at) }
  bytes
}

test "damaged input gives a report or a message" (position: u16, new_byte: u8?) with scenarios {
  (name, text) = each(("rules", example_requirements), ("log", example_log))
  with_tool(() => {
    write_file(name, damaged(text, position, new_byte))
    result = run_command("rules log")
    if result.exit_code == 0 {
      expect result.stdout.contains("required hours") and result.stderr.is_empty()
    } else {
      expect result.exit_code <= 2 and result.stdout.is_empty()
      expect result.stderr.starts_with("audit: ")
    }
  })
}
